import test_tabs { css, wait }
import ../playing { begin_week }

with test_tabs

test "the forecast and the staff's mood follow the sliders" {
  tab = begin_week()
  expect tab.is_visible("On course for all 200 returns")
  expect tab.is_visible("Whatever you're doing, carry on.")

  // A tenth of the array, less 11% of drag, is 8 a tick. There are 414 ticks of office hours, and a
  // return takes 125.
  tab.type("Check, office hours", "9")
  expect tab.is_visible("On course for 26 of 200 returns")
  expect tab.is_visible("Nobody can work. Explain.")
}

test "the chart draws the work that was done, what's expected, and the files at risk" {
  tab = begin_week()
  tab.click("Run")
  wait(1100ms)
  tab.click("Pause")
  tab.type("Check, office hours", "10")

  // Early on Monday the staff want 60%, and six files are at risk.
  expect tab.attribute(css("path.done"), "d") == "M0 100H0V40H2V100Z"
  expect tab.attribute(css("path.expected"), "d") == "M2 100H630V100Z"
  expect tab.attribute(css("path.at-risk"), "d") == "M0 100H0V76H2V100Z"
}

test "the log has the newest entry first" {
  tab = begin_week()
  tab.click("Disk 8: Dead")
  expect tab.texts(css(".log .what"))
    == ["You put a blank disk in bay 8, and ordered another.", "Disk 8 has failed."]
}
