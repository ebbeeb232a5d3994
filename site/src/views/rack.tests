import test_tabs { css }
import ../playing { begin_week }

with test_tabs

test "a replacement turns the missing pieces into blank ones" {
  tab = begin_week()
  missing = tab.count(css(".map .piece-missing"))
  tab.click(css(".disk-dead"))
  expect missing > 0 and tab.count(css(".map .piece-blank")) == missing
  expect tab.texts(css(".disk-replacement .condition")) == ["New, 0 of {missing}"]
}

test "a new disk doesn't count as rebuilt the stripes that never can be" {
  tab = begin_week()
  held = tab.count(css(".column .piece-sound:nth-child(5)"))
  tab.click("Disk 4: Aging")
  tab.click("Pull it")
  expect tab.count(css(".column.unreadable")) > 0 and tab.is_visible("Disk 4: New, 0 of {held}")
}
