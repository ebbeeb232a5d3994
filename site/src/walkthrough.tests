// The week that README.md walks through. If this has to change, so does that.
import test_tabs { BrowserTab, css, open_tab, role, wait }
import ./playing { saved_week }
import ./rules/calendar { deadline }
import ./weeks { time }

with test_tabs

// It presses 10× just once, so it falls short if the clock stops by itself.
fn run_until(tab: BrowserTab, moment: Int) {
  tab.click("10×")
  wait(50ms * (moment - saved_week(tab).now) + 20ms)
  if moment < deadline { tab.click("Pause") }
  expect saved_week(tab).now == moment
}

fn newest_in_log(tab: BrowserTab) -> Text { tab.texts(css(".log .what"))[0] }

test "the README's week runs as it's shown" {
  set_time_limit(2m)
  tab = open_tab("/")
  tab.click("A kind week")
  expect tab.value("Week number") == "1"
  tab.click("Start the week")
  expect tab.texts(role(:timer)) == ["Monday 08:00"] and tab.is_visible("Disk 8: Dead")
  expect tab.is_visible("At risk (6)") and tab.texts(css(".file-name")).has("Payroll")

  tab.click("Replace disk 8")
  expect tab.is_visible("Disk 8: New, 0 of 72") and tab.is_visible("At risk (6)")

  tab.type("Rebuild, office hours", "2")
  for job in ["Rebuild", "Check"] { tab.type("{job}, overnight", "5") }
  expect tab.is_visible("80% left for the staff")
    and tab.is_visible("72 stripes, done by Wed 17:00")
  expect tab.is_visible("On course for all 200 returns")
  expect tab.has_text(css(".advice"), "Give Back up some time.")

  run_until(tab, time(:monday, 9, 10))
  expect newest_in_log(tab) == "Someone in the office found a bad spot in Holt Farms, on disk 5."
  expect tab.is_visible("At risk (7)") and tab.texts(css(".file-name")).has("Holt Farms")

  run_until(tab, time(:monday, 23, 0))
  expect tab.is_visible("At risk (0)") and tab.is_visible("Disk 8: New, 14 of 72")
  run_until(tab, time(:monday, 23, 20))
  expect newest_in_log(tab) == "The check found a bad spot in Returns 2019, on disk 4."
  expect tab.texts(css(".file-name")) == ["Returns 2019"]
  run_until(tab, time(:monday, 23, 30))
  expect tab.is_visible("At risk (0)")

  run_until(tab, time(:wednesday, 19, 20))
  expect newest_in_log(tab) == "Disk 8 holds all that can be rebuilt onto it."

  run_until(tab, deadline)
  expect tab.is_visible("Friday, 17:00. Nobody noticed a thing.") and tab.count(css(".met")) == 3
  expect tab.texts(css(".audit")) == [
    "16 bad spots came to light during the week. The closing audit read every stripe, and found 0 more.",
  ]
}
