import random
import test_tabs { BrowserTab, css, open_tab, role, wait }
import ./playing { begin_week, resume }
import ./rules/calendar { deadline }
import ./weeks { tax_week, time }

with test_tabs

test "the clock stands until it's run, and then goes at the chosen speed" {
  tab = begin_week()
  wait(5s)
  expect tab.texts(role(:timer)) == ["Monday 08:00"]
  tab.click("Run")
  wait(3100ms)
  tab.click("Pause")
  wait(5s)
  expect tab.texts(role(:timer)) == ["Monday 09:00"]
  tab.click("10×")
  wait(620ms)
  expect tab.texts(role(:timer)) == ["Monday 11:00"]
}

test "the clock stops when the tab is hidden" {
  tab = begin_week()
  tab.click("Run")
  tab.hide()
  wait(1m)
  tab.show()
  expect tab.texts(role(:timer)) == ["Monday 08:00"] and tab.is_visible("Run")
}

test "a reload comes back to the same moment, paused" {
  tab = begin_week()
  tab.click("Replace disk 8")
  tab.type("Check, office hours", "5")
  tab.click("Back up Deeds first")
  tab.click("10×")
  wait(2s)
  tab.click("Pause")
  tab.click("1×")
  before = tab.texts(css(".tally, .time, .rack, .desk"))
  tab.reload()
  wait(1s)
  expect tab.texts(css(".tally, .time, .rack, .desk")) == before
  expect tab.is_checked("Back up Deeds first") and tab.count(css("dialog")) == 0
}

test "a save that's damaged gives a new week" {
  tab = begin_week()
  tab.store(
    :local,
    "week",
    each("not JSON", `{"now": 9999}`, `{"moves": [{"tick": 0, "move": {"pin": [99, true]}}]}`),
  )
  tab.reload()
  expect tab.is_visible("Start the week")
}

test "when two tabs are both run, one clock stops, and the other tab follows" {
  first = resume(tax_week().until(time(:monday, 8, 10)))
  second = open_tab("/")
  first.click("Run")
  wait(200ms)
  second.click("Run")
  wait(2s)
  expect first.is_visible("Pause") and second.is_visible("Run")
  expect first.texts(role(:timer)) == ["Monday 08:50"]
    and second.texts(role(:timer)) == ["Monday 08:50"]
}

test "a tab doesn't go on reporting a week that another has started over" {
  first = resume(tax_week().until(deadline))
  second = open_tab("/")
  for tab in [first, second] { tab.click("See the report") }
  second.click("Same week again")
  expect first.count(css("dialog")) == 0 and first.texts(role(:timer)) == ["Monday 08:00"]
}

test "a save that's damaged from outside doesn't end the week that's on the screen" {
  tab = resume(tax_week().until(time(:monday, 9, 0)))
  tab.store(:local, "week", "not JSON")
  tab.click("Replace disk 8")
  tab.reload()
  expect tab.texts(role(:timer)) == ["Monday 09:00"] and tab.is_visible("Next spare: Tue 11:00")
}

test "a tab that was left open doesn't undo what has been played in another" {
  forgotten = begin_week()
  played = open_tab("/")
  played.click("Start the week")
  played.click("Replace disk 8")
  played.click("10×")
  wait(620ms)
  played.close()

  forgotten.click("Back up Deeds first")
  forgotten.reload()
  expect forgotten.texts(role(:timer)) == ["Monday 10:00"]
  expect forgotten.is_visible("Next spare: Tue 10:00")
  expect forgotten.is_checked("Back up Deeds first")
}

type Deed = run | replace | tick_file | hurry_file | slide | reload | go_back

fn carry_out(tab: BrowserTab, deed: Deed) {
  match deed {
    :run => {
      tab.click("Run")
      wait(1100ms)
      tab.click("Pause")
    }
    :replace => if tab.is_visible("Replace disk 8") { tab.click("Replace disk 8") }
    :tick_file => tab.click("Back up Deeds first")
    :hurry_file => tab.click("Rebuild Deeds sooner")
    :slide =>
      tab.type("Check, overnight", if tab.value("Check, overnight") == "4" { "2" } else { "4" })
    :reload => tab.reload()
    :go_back => {
      tab.click("Go back")
      if not tab.is_disabled("Ten minutes earlier") { tab.click("Ten minutes earlier") }
      tab.click(
        if tab.is_disabled("Confirm and go back") { "Cancel" } else { "Confirm and go back" }
      )
    }
  }
}

test "a week that's played from two tabs comes out as it would have from one" {
  set_time_limit(2m)
  var rng = random.new(each(1..=8))
  begun = tax_week().until(time(:monday, 8, 10))
  tabs = [resume(begun), open_tab("/")]
  alone = resume(begun, browser: "another")
  for _ in 0..8 {
    deed = Deed.all[rng.below(Deed.all.size)]
    carry_out(tabs[rng.below(2)], deed)
    carry_out(alone, deed)
    for tab in tabs {
      expect tab.stored(:local, "week") == alone.stored(:local, "week")
      shown = css("hgroup, .time, .bays, .desk")
      expect tab.texts(shown) == alone.texts(shown)
    }
  }
}
