import test_tabs { css, role, wait }
import ../playing { begin_week }

with test_tabs

test "pointing at a disk names the files that it would take, and pulling it takes just those" {
  tab = begin_week()
  tab.hover("Disk 4: Aging")
  foretold = "Returns 2019, Payroll, Templates and Deeds"
  expect tab.texts(css(".explanation")) == ["If disk 4 failed now, it would take {foretold}."]
  doomed = tab.count(css(".doomed"))

  held = tab.count(css(".column .piece-sound:nth-child(5)"))
  tab.click("Disk 4: Aging")
  expect tab.has_text(css("dialog"), "The {held} pieces on it")
  expect tab.is_visible("This would leave {foretold} unreadable.")
  tab.click("Pull it")
  expect doomed >= 4 and tab.count(css(".column.unreadable")) == doomed
  tab.click("Unreadable (4)")
  expect tab.texts(css(".file-name")) == ["Deeds", "Payroll", "Templates", "Returns 2019"]
  expect tab.texts(css("td .badge"))[2..] == ["Lost for good", "Needs the tape"]
}

test "the clock waits for the answer, and a disk that's left in is unharmed" {
  tab = begin_week()
  tab.click("Run")
  tab.click("Disk 1: Aging")
  wait(1m)
  tab.press("escape")
  expect tab.texts(role(:timer)) == ["Monday 08:00"]
  expect tab.is_visible("Disk 1: Aging") and tab.is_visible("One spare on the shelf")
  wait(600ms)
  expect tab.texts(role(:timer)) == ["Monday 08:10"]
}

test "a second press on a replaced disk says when the next spare is due" {
  tab = begin_week()
  tab.click("Disk 8: Dead")
  expect tab.is_visible("Next spare: Tue 10:00")
  tab.click("Disk 8: New, 0 of 72")
  expect tab.is_visible("One is on order, and is due Tue 10:00.") and not tab.is_visible("Pull it")
}

test "pointing at a stripe counts its pieces" {
  tab = begin_week()
  tab.hover(css("[data-stripe='56']"))
  expect tab.texts(css(".explanation"))[0].starts_with(
    "Templates, stripe 1 of 2: 4 of its 5 pieces are left, so it can't lose another. It hasn't been read"
  )
}
