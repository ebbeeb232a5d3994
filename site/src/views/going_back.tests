import test_tabs { BrowserTab, css, open_tab, role, wait }
import ../playing { begin_week, go_back_to, open_save, play_to_the_end, resume, saved_week }
import ../rules/calendar { deadline }
import ../weeks { tax_week, time }

with test_tabs

fn console(tab: BrowserTab) -> List<Text> {
  tab.texts(css(".tally, .clock, .banner, .rack, .desk"))
}

test "going back to the moment of a pull undoes it, and keeps the earlier moves" {
  tab = begin_week()
  tab.type("Back up, office hours", "10")
  tab.click("Run")
  wait(1600ms)
  tab.click("Disk 1: Aging")
  tab.click("Pull it")
  expect tab.texts(css(".tally dd"))[..2] == ["21", "2"]

  tab.click("Go back")
  expect tab.texts(css(".moment")) == ["Monday 08:30"]
  expect tab.texts(css("dialog dd"))[..2] == ["6", "0"] and tab.is_disabled("Ten minutes later")
  tab.click("Confirm and go back")
  expect tab.texts(role(:timer)) == ["Monday 08:30"]
    and tab.texts(css(".tally dd"))[..2] == ["6", "0"]
  expect tab.is_visible("Disk 1: Aging") and tab.is_visible("One spare on the shelf")
  expect tab.value("Back up, office hours") == "10"
  expect tab.texts(css(".log .what")) == ["Disk 8 has failed."] and tab.count(css(".banner b")) == 0

  before = tab.stored(:local, "week")
  tab.click("Go back")
  expect tab.is_disabled("Confirm and go back")
  expect tab.is_visible("That's how the week stands now, so there's nothing to undo.")
  tab.click("Ten minutes earlier")
  expect tab.texts(css(".moment")) == ["Monday 08:20"]
    and not tab.is_disabled("Confirm and go back")
  tab.click("Cancel")
  expect tab.stored(:local, "week") == before
  expect tab.texts(css(".practice")) == ["Practice, went back once"]
}

test "the clock waits for the choice, goes on if it's canceled, and stops if it's confirmed" {
  tab = resume(tax_week().until(time(:monday, 9, 0)))
  tab.click("Run")
  tab.click("Go back")
  tab.type("Moment to go back to", "0")
  wait(1m)
  expect tab.texts(role(:timer)) == ["Monday 09:00"] and tab.is_disabled("Ten minutes earlier")
  tab.press("escape")
  wait(600ms)
  expect tab.texts(role(:timer)) == ["Monday 09:10"]

  go_back_to(tab, time(:monday, 8, 20))
  wait(1m)
  expect tab.texts(role(:timer)) == ["Monday 08:20"] and tab.is_visible("Run")
}

test "after going back from Friday, the console is as if the week had been played only that far" {
  set_time_limit(2m)

  // Disk 4 starts to click, disk 4 fails, and the rebuild finds Holt Farms lost.
  moment = each(time(:tuesday, 16, 40), time(:wednesday, 6, 20), time(:thursday, 6, 40))
  played = resume(tax_week().replacing_disks_until(moment - 1), browser: "another")
  played.click("Run")
  wait(600ms)
  expect played.count(css(".banner b")) == 1

  tab = resume(tax_week().replacing_disks_until(deadline))
  tab.click("See the report")
  tab.click(css(".report button", text: "Go back"))
  tab.type("Moment to go back to", "{moment}")
  expect tab.texts(css("dialog dd")) == played.texts(css(".tally dd"))
  tab.click("Confirm and go back")
  expect console(tab) == console(played) and tab.count(css("dialog")) == 0
  for path in [".done", ".expected", ".at-risk"] {
    expect tab.attribute(css("path{path}"), "d") == played.attribute(css("path{path}"), "d")
  }
}

test "another tab follows, and drops a choice that was about the old week" {
  first = resume(tax_week().until(time(:monday, 8, 40)).replace_disk(8).until(time(:monday, 9, 30)))
  second = open_tab("/")
  second.click("Go back")
  go_back_to(first, time(:monday, 8, 40))
  expect second.count(css("dialog")) == 0 and console(second) == console(first)
  expect second.is_visible("Disk 8: Dead")

  go_back_to(second, time(:monday, 8, 30))
  expect saved_week(first) == tax_week().until(time(:monday, 8, 30)).having_gone_back(2).saved
  expect first.texts(css("hgroup p")) == ["Practice, went back twice · Tax week, no. 1"]
}

fn best_stars() -> List<Text> {
  other = open_tab("/")
  if other.count(css("dialog")) == 0 { other.click("New week") }
  stars = other.texts(css(".best"))
  other.close()
  stars
}

test "a practice week earns its stars but not a best, and starting afresh ends the practice" {
  set_time_limit(2m)
  tab = open_tab("/")
  tab.click("A kind week")
  tab.click("Start the week")
  tab.click("Run")
  wait(3100ms)
  expect tab.texts(role(:timer)) == ["Monday 09:00"]
  go_back_to(tab, time(:monday, 8, 0))
  tab.reload()
  expect tab.is_visible("Disk 8: Dead") and tab.count(css("dialog")) == 0
  expect tab.texts(css(".practice")) == ["Practice, went back once"]

  play_to_the_end(tab)
  expect tab.count(css(".met")) == 2 and best_stars().is_empty()
  expect tab.texts(css(".report .practice"))
    == ["You went back once, so this week was practice and doesn't change your best stars."]

  tab.click("Same week again")
  play_to_the_end(tab)
  expect tab.count(css(".practice")) == 0 and best_stars() == ["★★☆"]
  go_back_to(tab, time(:monday, 8, 0))
  expect best_stars() == ["★★☆"]
}

test "a practice week that's back at Monday is under way, and any new week isn't practice" {
  tab = resume(tax_week().having_gone_back(3))
  tab.click("New week")
  tab.click(each("Tax week", "A kind week"))
  tab.click("Give up and start over")
  expect tab.count(css(".practice")) == 0
}

test "a week that was saved before there was any going back isn't practice" {
  tab = open_save(`{"scenario":"busy","number":1,"now":6,"moves":[]}`)
  expect tab.texts(role(:timer)) == ["Monday 09:00"]
  expect tab.texts(css("hgroup p")) == ["Hartley & Voss · Tax week, no. 1"]
}
