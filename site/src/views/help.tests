import test_tabs { css, role, wait }
import ../playing { begin_week, resume }
import ../weeks { tax_week }

with test_tabs

test "the keys run and pause the clock, even from a slider" {
  tab = begin_week()
  tab.press("3")
  wait(320ms)
  tab.press_in("Check, overnight", "p")
  wait(1s)
  expect tab.texts(role(:timer)) == ["Monday 09:00"]
}

test "2 runs the clock at 3×, even from a disk" {
  tab = resume(tax_week().replace_disk(8))
  tab.press_in("Disk 4: Aging", "2")
  wait(1100ms)
  expect tab.texts(css(".clock [aria-pressed=true]")) == ["3×"]
  expect tab.texts(role(:timer)) == ["Monday 09:00"] and tab.is_visible("Pause")
}

test "the help holds the clock, and the keys do nothing behind it" {
  tab = begin_week()
  tab.press("1")
  tab.press("?")
  tab.press("p")
  wait(5s)
  expect tab.is_visible("How it works") and tab.texts(role(:timer)) == ["Monday 08:00"]
  tab.click("Close")
  expect tab.is_visible("Pause")
}

test "the help explains Rebuild sooner, the post-mortem and going back" {
  tab = begin_week()
  tab.click("Help")
  expect tab.texts(css("dialog li b"))[5..] == ["Rebuild sooner", "A post-mortem", "Go back"]
}

test "the help opens at its title, with its button in view, on a laptop and on a phone" {
  (width, height) = each((1366, 768), (360, 740))
  tab = begin_week()
  tab.resize(width, height)
  tab.click("Help")
  (title, button) = (tab.bounding_box(css("#help-title")), tab.bounding_box("Close"))
  expect title.y >= tab.bounding_box(css("dialog")).y and button.y + button.height <= F64(height)
}
