import test_tabs { css, role, wait }
import ./playing { begin_week }

with test_tabs

test "the clock stands until it's run, and then goes at the chosen speed" {
  tab = begin_week()
  wait(5s)
  expect tab.texts(role(:timer)) == ["Monday 08:00"]
  tab.click("Run")
  wait(3100ms)
  tab.click("Pause")
  wait(5s)
  expect tab.texts(role(:timer)) == ["Monday 09:00"]
  tab.click("10×")
  wait(620ms)
  expect tab.texts(role(:timer)) == ["Monday 11:00"]
}

test "the clock stops when the tab is hidden" {
  tab = begin_week()
  tab.click("Run")
  tab.hide()
  wait(1m)
  tab.show()
  expect tab.texts(role(:timer)) == ["Monday 08:00"] and tab.is_visible("Run")
}

test "a replacement turns the missing pieces into blank ones" {
  tab = begin_week()
  missing = tab.count(css(".map .piece-missing"))
  tab.click(css(".disk-dead"))
  expect missing > 0 and tab.count(css(".map .piece-blank")) == missing
  expect tab.texts(css(".disk-replacement .condition")) == ["New, 0 of {missing}"]
}
