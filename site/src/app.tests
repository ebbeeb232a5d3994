import test_tabs { css, open_tab, role, wait }

with test_tabs

test "the clock stands until it's run, and then goes at the chosen speed" {
  tab = open_tab("/")
  wait(5s)
  expect tab.texts(role(:timer)) == ["Monday 08:00"]
  tab.click("Run")
  wait(3100ms)
  tab.click("Pause")
  wait(5s)
  expect tab.texts(role(:timer)) == ["Monday 09:00"]
  tab.click("10×")
  wait(620ms)
  expect tab.texts(role(:timer)) == ["Monday 11:00"]
}

test "the clock stops when the tab is hidden" {
  tab = open_tab("/")
  tab.click("Run")
  tab.hide()
  wait(1m)
  tab.show()
  expect tab.texts(role(:timer)) == ["Monday 08:00"] and tab.is_visible("Run")
}

test "a replacement turns the missing pieces into blank ones" {
  tab = open_tab("/")
  missing = tab.count(css(".map .piece-missing"))
  tab.click(css(".disk-dead"))
  expect missing > 0 and tab.count(css(".map .piece-blank")) == missing
  expect tab.texts(css(".disk-replacement .condition")) == ["New, 0 of {missing}"]
}
