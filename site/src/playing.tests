// Steps that the page tests share. To describe a week for one to resume, see weeks.tests.
import json
import test_tabs { BrowserTab, css, open_blank_tab, open_tab, wait }
import ./rules/catalog
import ./rules/record { Record }
import ./weeks { WeekSoFar }

// This is tax week number 1, in which disk 8 is the dead one.
pub fn begin_week() -> BrowserTab {
  tab = open_tab("/")
  tab.click("Start the week")
  tab
}

// Opens the page on a week that's already under way. Another browser has storage of its own.
pub fn resume(so_far: WeekSoFar, browser: Str = "tab") -> BrowserTab {
  load(open_blank_tab(browser: browser), json.encode(so_far.saved))
}

pub fn resume_on_phone(so_far: WeekSoFar) -> BrowserTab {
  tab = open_blank_tab()
  tab.add_touch_screen()
  tab.resize(390, 800)
  load(tab, json.encode(so_far.saved))
}

// This is for a test of the saved text itself.
pub fn open_save(text: Str) -> BrowserTab { load(open_blank_tab(), text) }

fn load(tab: BrowserTab, text: Str) -> BrowserTab {
  tab.store(:local, "week", text)
  tab.visit("/")
  tab
}

pub fn saved_week(tab: BrowserTab) -> Record {
  json.decode<Record>(tab.stored(:local, "week") else panic("a week is saved"))
}

// Runs the clock past every alarm, replacing dead disks on the way, until the report appears.
pub fn play_to_the_end(tab: BrowserTab) {
  while not tab.is_visible("Same week again") {
    for disk in 1..=8 {
      if tab.is_visible("Replace disk {disk}") { tab.click("Replace disk {disk}") }
    }

    tab.click("10×")
    wait(5s)
  }
}

// Runs the clock past every alarm, and makes no move.
pub fn run_to_the_end(tab: BrowserTab) {
  while not tab.is_visible("Same week again") {
    tab.click("10×")
    wait(5s)
  }
}

// Such as "Deeds 1".
pub fn stripe_named(at: Int) -> Text {
  file = catalog.file_of(at)
  "{file.name} {at - file.start + 1}"
}

// The stripe that a job's marker is under.
pub fn marker(tab: BrowserTab, job: Str) -> Text? {
  column = css(".column:has(.job-{job})")
  if tab.count(column) == 0 { return none }
  stripe_named(try (try tab.attribute(column, "data-stripe")).to_int())
}

pub fn inspect(tab: BrowserTab, name: Str) {
  tab.click("All (24)")
  tab.click(css(".file-name", text: name))
}

pub fn go_back_to(tab: BrowserTab, moment: Int) {
  tab.click(css(if tab.count(css(".report")) > 0 { ".report .go-back" } else { ".clock .go-back" }))
  tab.type("Moment to go back to", "{moment}")
  tab.click("Confirm and go back")
}

// Scrolls the page until the target is this far down the window, or as near as it can get.
pub fn scroll_to(tab: BrowserTab, target: Str, y: F64) {
  tab.scroll_by(css("main"), 0.0, tab.bounding_box(target).y - y)
}
