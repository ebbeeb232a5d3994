import test_tabs { css, open_tab, role, wait }
import ../playing { begin_week, play_to_the_end, resume }
import ../rules/calendar { deadline }
import ../rules/scenario { Scenario }
import ../weeks { tax_week, time }

with test_tabs

test "the week that starts is the one that was chosen" {
  tab = open_tab("/")
  tab.click("A kind week")
  tab.type("Week number", "42")
  tab.click("Start the week")
  expect tab.texts(css("hgroup p"))[0].ends_with("A kind week, no. 42")
}

test "where a number is picked, the page says that it may not be winnable" {
  tab = open_tab("/")
  expect tab.is_visible("Each week number brings its own mishaps, and some may not be winnable.")
}

test "a week number that's out of range starts nothing, and Shuffle mends it" {
  tab = open_tab("/")
  tab.type("Week number", each("", "0", "10000", "soon"))
  expect tab.is_disabled("Start the week") and tab.is_visible("A week's number is from 1 to 9999.")
  tab.click("Shuffle")
  expect not tab.is_disabled("Start the week")
}

test "looking at the other weeks doesn't end this one, and starting over does" {
  tab = begin_week()
  tab.click("Replace disk 8")
  tab.click("Run")
  wait(1100ms)
  tab.click("New week")
  tab.click("The week from hell")
  tab.click("Keep playing")
  expect tab.texts(role(:timer)) == ["Monday 08:20"]
  expect tab.texts(css("hgroup p"))[0].ends_with("Tax week, no. 1")

  tab.click("New week")
  tab.click("Give up and start over")
  wait(2s)
  expect tab.texts(role(:timer)) == ["Monday 08:00"] and tab.is_visible("Disk 8: Dead")
}

test "a plan that was made before the clock ran isn't thrown away unannounced" {
  tab = begin_week()
  tab.type("Check, overnight", "4")
  tab.click("New week")
  expect tab.texts(css("dialog button")) == ["Shuffle", "Keep playing", "Give up and start over"]
}

test "pressing Enter twice on New week doesn't end this one" {
  tab = begin_week()
  tab.click("Run")
  wait(1100ms)
  tab.click("Pause")
  tab.press_in("New week", "enter")
  tab.press("enter")
  expect tab.texts(role(:timer)) == ["Monday 08:20"]
}

test "whatever has been done in an unfinished week, ending it takes a choice that says so" {
  set_time_limit(2m)
  fresh = tax_week()
  begun = each(
    fresh,
    fresh.replace_disk(8),
    fresh.slider(:night, :check, 4),
    fresh.back_up_first("Payroll"),
  )
  now = each(time(:monday, 8, 0), time(:monday, 8, 10), time(:friday, 16, 50), deadline)
  has_work_to_lose = now < deadline and (now > time(:monday, 8, 0) or begun != fresh)
  tab = resume(begun.until(now))
  if tab.count(css("dialog")) == 0 { tab.click("New week") }
  expect tab.is_visible("Give up and start over") == has_work_to_lose
  expect tab.is_visible("Start the week") != has_work_to_lose

  before = tab.stored(:local, "week")
  tab.press("enter")
  expect tab.count(css("dialog")) == 0
  if has_work_to_lose { expect tab.stored(:local, "week") == before }
}

test "Enter on a scenario or in the number keeps the week, and on Give up it doesn't" {
  tab = resume(tax_week().replacing_disks_until(time(:monday, 12, 0)))
  tab.click("New week")
  for field in ["A kind week", "Week number"] {
    tab.click(field)
    tab.press("enter")
    expect tab.count(css("dialog")) == 1
  }

  if each(true, false) { tab.click("Keep playing") } else { tab.reload() }
  expect tab.texts(css("hgroup p"))[0].ends_with("Tax week, no. 1")
  expect tab.texts(role(:timer)) == ["Monday 12:00"] and tab.count(css(".disk-replacement")) == 1

  tab.click("New week")
  tab.click("A kind week")
  for _ in 0..4 { tab.press("tab") }
  expect tab.is_focused("Give up and start over")
  tab.press("enter")
  expect tab.texts(css("hgroup p"))[0].ends_with("A kind week, no. 1")
  expect tab.texts(role(:timer)) == ["Monday 08:00"] and tab.count(css("dialog")) == 0
}

test "Enter on the week from hell leaves the dialog open over the week that's paused" {
  tab = resume(tax_week().replace_disk(8))
  tab.press("2")
  wait(1s)
  tab.click("Pause")
  tab.click("New week")
  tab.click("The week from hell")
  tab.press("enter")
  expect tab.count(css("dialog")) == 1
    and tab.texts(css("hgroup p"))[0].ends_with("Tax week, no. 1")
}

test "Enter in the number starts a week on a first visit, and once a week is over" {
  set_time_limit(2m)
  tab = open_tab("/")
  tab.type("Week number", "7")
  tab.press("enter")
  expect tab.texts(css("hgroup p"))[0].ends_with("Tax week, no. 7")

  play_to_the_end(tab)
  tab.click("Look at the array")
  tab.click("New week")
  tab.type("Week number", "8")
  tab.press("enter")
  expect tab.texts(css("hgroup p"))[0].ends_with("Tax week, no. 8")
  expect tab.texts(role(:timer)) == ["Monday 08:00"] and tab.count(css("dialog")) == 0
}

test "of all the ways to press anything in New week, only those on Give up end a week under way" {
  set_time_limit(2m)
  under_way = each(
    tax_week().replace_disk(8),
    tax_week().until(time(:friday, 16, 50)),
    tax_week().having_gone_back(1),
  )
  way = each("click", "enter", "space", "shift+enter", "ctrl+enter")
  tab = resume(under_way)
  before = tab.stored(:local, "week")
  controls = Scenario.all.map(choice => choice.title[..])
    + ["Week number", "Shuffle", "Keep playing", "Give up and start over"]
  tab.click("New week")
  expect tab.count(css("dialog :is(button, input, select, textarea, a)")) == controls.size

  for control in controls {
    if tab.count(css("dialog")) == 0 { tab.click("New week") }
    if way == "click" { tab.click(control) } else { tab.press_in(control, way) }
    if control != "Give up and start over" {
      expect tab.stored(:local, "week") == before
      expect control == "Keep playing" or tab.count(css("dialog")) == 1
    } else if way is "click" | "enter" | "space" {
      expect tab.stored(:local, "week") != before and tab.texts(role(:timer)) == ["Monday 08:00"]
    }
  }
}

test "a week that another tab gets under way isn't ended by Enter in a dialog that was open" {
  waiting = open_tab("/")
  playing = begin_week()
  playing.click("Replace disk 8")
  before = playing.stored(:local, "week")
  waiting.press_in(each("A kind week", "Week number"), "enter")
  expect waiting.stored(:local, "week") == before
}
