import test_tabs { css }
import ../playing { begin_week, resume }
import ../weeks { kind_week, time }

with test_tabs

test "a replacement turns the missing pieces into blank ones" {
  tab = begin_week()
  missing = tab.count(css(".map .piece-missing"))
  tab.click(css(".disk-dead"))
  expect missing > 0 and tab.count(css(".map .piece-blank")) == missing
  expect tab.texts(css(".disk-replacement .condition")) == ["New, 0 of {missing}"]
}

test "a new disk doesn't count as rebuilt the stripes that never can be" {
  tab = begin_week()
  held = tab.count(css(".column .piece-sound:nth-child(5)"))
  tab.click("Disk 4: Aging")
  tab.click("Pull it")
  expect tab.count(css(".column.unreadable")) > 0 and tab.is_visible("Disk 4: New, 0 of {held}")
}

test "a spare that can't come before the deadline is due next week" {
  (moment, due) =
    each((time(:thursday, 14, 50), "Fri 16:50"), (time(:thursday, 15, 0), "next week"))
  tab = resume(kind_week().until(moment))
  tab.click("Replace disk 8")
  expect tab.is_visible("Next spare: {due}")
  tab.click("Disk 1: Aging")
  expect tab.is_visible("One is on order, and is due {due}.")
}
