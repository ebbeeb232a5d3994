// Steps that the page tests share.
import json
import test_tabs { BrowserTab, open_blank_tab, open_tab, wait }
import ./rules/calendar { Shift }
import ./rules/plan { Job, Shares }
import ./rules/record { Record, TimedMove }

// This is tax week number 1, in which disk 8 is the dead one.
pub fn begin_week() -> BrowserTab {
  tab = open_tab("/")
  tab.click("Start the week")
  tab
}

// Opens the page on a week that's already under way.
pub fn resume(saved: Record) -> BrowserTab {
  tab = open_blank_tab()
  tab.store(:local, "week", json.encode(saved))
  tab.visit("/")
  tab
}

// Runs the clock past every alarm, replacing dead disks on the way, until the report appears.
pub fn play_to_the_end(tab: BrowserTab) {
  while not tab.is_visible("Same week again") {
    for disk in 1..=8 {
      if tab.is_visible("Replace disk {disk}") { tab.click("Replace disk {disk}") }
    }

    tab.click("10×")
    wait(5s)
  }
}

// The moves that set a shift's three sliders on Monday at 08:00. They're in tenths.
pub fn sliders(shift: Shift, shares: [Shares; 3]) -> List<TimedMove> {
  Job.all.map(job => TimedMove { tick: 0, move: :give(shift, job, shares[Int(job)]) })
}
