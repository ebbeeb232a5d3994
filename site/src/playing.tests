// Steps that the page tests share.
import json
import test_tabs { BrowserTab, css, open_blank_tab, open_tab, wait }
import ./rules/calendar { Day, Shift }
import ./rules/plan { Job, Shares }
import ./rules/record { Record, TimedMove }
import ./rules/scenario { Scenario, WeekNumber }

// This is tax week number 1, in which disk 8 is the dead one.
pub fn begin_week() -> BrowserTab {
  tab = open_tab("/")
  tab.click("Start the week")
  tab
}

// Opens the page on a week that's already under way.
pub fn resume(saved: Record) -> BrowserTab { load(open_blank_tab(), saved) }

pub fn resume_on_phone(saved: Record) -> BrowserTab {
  tab = open_blank_tab()
  tab.add_touch_screen()
  tab.resize(390, 800)
  load(tab, saved)
}

fn load(tab: BrowserTab, saved: Record) -> BrowserTab {
  tab.store(:local, "week", json.encode(saved))
  tab.visit("/")
  tab
}

// Runs the clock past every alarm, replacing dead disks on the way, until the report appears.
pub fn play_to_the_end(tab: BrowserTab) {
  while not tab.is_visible("Same week again") {
    for disk in 1..=8 {
      if tab.is_visible("Replace disk {disk}") { tab.click("Replace disk {disk}") }
    }

    tab.click("10×")
    wait(5s)
  }
}

// The moves that set a shift's three sliders on Monday at 08:00. They're in tenths.
pub fn sliders(shift: Shift, shares: [Shares; 3]) -> List<TimedMove> {
  Job.all.map(job => TimedMove { tick: 0, move: :give(shift, job, shares[Int(job)]) })
}

pub fn time(day: Day, hour: Int, minute: Int) -> Int { calendar.tick_at(day, hour) + minute / 10 }

// A week in which the sliders are left alone, and each disk is replaced at the moment that it dies.
pub fn by_default(chosen: Scenario, number: WeekNumber, now: Int) -> Record {
  var saved = Record { scenario: chosen, number }, played = saved.replay()
  loop {
    if played.array.disks.find(:dead) is some(bay) and played.can_replace_disk() {
      played.make(:replace_disk(bay))
      saved.moves.push(TimedMove { tick: played.now, move: :replace_disk(bay) })
    }

    if played.now == now { return Record { ..saved, now } }
    played.advance()
  }
}

pub fn inspect(tab: BrowserTab, name: Str) {
  tab.click("All (24)")
  tab.click(css(".file-name", text: name))
}

pub fn go_back_to(tab: BrowserTab, moment: Int) {
  tab.click(css(if tab.count(css(".report")) > 0 { ".report .go-back" } else { ".clock .go-back" }))
  tab.type("Moment to go back to", "{moment}")
  tab.click("Confirm and go back")
}

// Scrolls the page until the target is this far down the window, or as near as it can get.
pub fn scroll_to(tab: BrowserTab, target: Str, y: F64) {
  tab.scroll_by(css("main"), 0.0, tab.bounding_box(target).y - y)
}
