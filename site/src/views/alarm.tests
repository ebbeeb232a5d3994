import test_tabs { BrowserTab, css, role, wait }
import ../playing { by_default, resume_on_phone, scroll_to, time }

with test_tabs

// Whether the words are in a paragraph that's wholly in the window, and clear of the clock's bar.
fn can_read(tab: BrowserTab, words: Str, window_height: F64 = 800.0) -> Bool {
  if tab.count(css("p"), showing: words) == 0 { return false }
  buttons = tab.bounding_boxes(css(".clock button"))
  tab.bounding_boxes(css("p", showing: words)).any(box => {
    box.y >= 0.0 and box.y + box.height <= window_height and not buttons.any(it => it.overlaps(box))
  })
}

fn expect_stop(tab: BrowserTab, moment: Str, words: Str) {
  expect not can_read(tab, words)
  tab.tap("10×")
  wait(5s)
  expect tab.texts(role(:timer)) == [moment] and can_read(tab, words)
  tab.tap("Go back")
  tab.tap("Cancel")
  expect can_read(tab, words)
  tab.tap("Run")
  expect tab.is_visible("Pause") and not can_read(tab, words)
}

test "a phone shows why the clock stopped, at the sliders and at the foot of the page" {
  set_time_limit(2m)
  tab = resume_on_phone(by_default(:busy, 1, time(:tuesday, 16, 0)))
  scroll_to(tab, css(".planner"), 100.0)
  expect_stop(tab, "Tuesday 16:40", "Disk 4 has started clicking.")
  expect_stop(tab, "Wednesday 06:20", "Disk 4 has failed.")
  scroll_to(tab, css(".log"), 0.0)
  expect_stop(tab, "Wednesday 17:20", "Lost for good: Finch Florist.")
}
