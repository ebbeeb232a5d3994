// Steps that the page tests share.
import test_tabs { BrowserTab, open_tab, wait }

// This is tax week number 1, in which disk 8 is the dead one.
pub fn begin_week() -> BrowserTab {
  tab = open_tab("/")
  tab.click("Start the week")
  tab
}

// Runs the clock past every alarm, replacing dead disks on the way, until the report appears.
pub fn play_to_the_end(tab: BrowserTab) {
  while not tab.is_visible("Same week again") {
    for disk in 1..=8 {
      if tab.is_visible("Replace disk {disk}") { tab.click("Replace disk {disk}") }
    }

    tab.click("10×")
    wait(5s)
  }
}
