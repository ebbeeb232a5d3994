import test_tabs { css, open_tab, role, wait }
import ../playing { begin_week, play_to_the_end, resume, run_to_the_end }
import ../weeks { kind_week, tax_week, time }

with test_tabs

test "a kind week that's well planned earns three stars" {
  set_time_limit(2m)
  tab = open_tab("/")
  tab.click("A kind week")
  tab.click("Start the week")
  tab.type("Rebuild, office hours", "2")
  tab.type("Rebuild, overnight", "5")
  tab.type("Check, overnight", "5")
  play_to_the_end(tab)
  expect tab.is_visible("Friday, 17:00. Nobody noticed a thing.") and tab.count(css(".met")) == 3
  expect tab.texts(css(".detail"))[..2]
    == ["Every file is still there.", "The staff filed 200 of 200."]

  // A worse week afterward leaves the best result alone.
  tab.click("Same week again")
  tab.type("Check, office hours", "10")
  play_to_the_end(tab)
  expect tab.is_visible("The staff filed 0 of 200.")
  tab.reload()
  tab.click("New week")
  expect tab.texts(css(".best")) == ["★★★"]
}

test "with the dead disk replaced and no other move, tax week earns one star and a kind week two" {
  set_time_limit(2m)
  (chosen, stars, verdict) = each(
    (tax_week(), 1, "Mr. Voss would like a word."),
    (kind_week(), 2, "You got through it, mostly."),
  )

  tab = resume(chosen.replace_disk(8))
  run_to_the_end(tab)
  expect tab.count(css(".met")) == stars and tab.is_visible("Friday, 17:00. {verdict}")
}

test "a neglected week's report names the files that the list does" {
  set_time_limit(2m)
  tab = begin_week()
  play_to_the_end(tab)
  details = tab.texts(css(".detail"))
  tab.click("Look at the array")
  expect tab.texts(role(:timer)) == ["Friday 17:00"] and tab.is_disabled("Run")

  tab.click("All (24)")
  badges = tab.texts(css("td .badge"))
  expect badges.has("Lost for good") and badges.has("At risk")
  for row, name in tab.texts(css(".file-name")) {
    expect details[0].contains(name) == (badges[row] == "Lost for good")
    expect details[2].contains(name) == (badges[row] is "At risk" | "Needs the tape")
  }

  tab.click("See the report")
  tab.click("Same week again")
  expect tab.texts(role(:timer)) == ["Monday 08:00"] and tab.is_visible("At risk (6)")
}

test "the report counts apart the bad spots that only the audit found" {
  tab = resume(kind_week().until(time(:friday, 16, 50)))
  known = tab.count(css(".map .piece-bad_spot"))
  logged = tab.texts(css(".log .what")).count(text => text.contains("found a bad spot"))
  tab.click("Run")
  wait(1s)
  late = tab.count(css(".map .piece-bad_spot")) - known
  expect late > 0 and logged > 1
  expect tab.texts(css(".audit")) == [
    "{logged} bad spots came to light during the week. The closing audit read every stripe, and found {late} more.",
  ]
}
