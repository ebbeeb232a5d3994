import test_tabs { BrowserTab, css, role, wait }
import ../playing { resume_on_phone, scroll_to }
import ../weeks { WeekSoFar, tax_week, time }

with test_tabs

// Whether the words are in a paragraph that's wholly in the window, and clear of the clock's bar.
fn can_read(tab: BrowserTab, words: Str, window_height: F64 = 800.0) -> Bool {
  if tab.count(css("p"), showing: words) == 0 { return false }
  buttons = tab.bounding_boxes(css(".clock button"))
  tab.bounding_boxes(css("p", showing: words)).any(box => {
    box.y >= 0.0 and box.y + box.height <= window_height and not buttons.any(it => it.overlaps(box))
  })
}

fn expect_stop(tab: BrowserTab, moment: Str, words: Str) {
  expect not can_read(tab, words)
  tab.tap("10×")
  wait(5s)
  expect tab.texts(role(:timer)) == [moment] and can_read(tab, words)
  tab.tap("Go back")
  tab.tap("Cancel")
  expect can_read(tab, words)
  tab.tap("Run")
  expect tab.is_visible("Pause") and not can_read(tab, words)
}

test "a phone shows why the clock stopped, at the sliders and at the foot of the page" {
  set_time_limit(2m)
  tab = resume_on_phone(tax_week().replacing_disks_until(time(:tuesday, 16, 0)))
  scroll_to(tab, css(".planner"), 100.0)
  expect_stop(tab, "Tuesday 16:40", "Disk 4 has started clicking.")
  expect_stop(tab, "Wednesday 06:20", "Disk 4 has failed.")
  scroll_to(tab, css(".log"), 0.0)
  expect_stop(tab, "Wednesday 17:20", "Lost for good: Finch Florist.")
}

// A week that's a tick short of each kind of alarm, with the words that mustn't be left out.
fn brinks() -> List<(WeekSoFar, List<Text>)> {
  clicking = tax_week().replace_disk(8).until(time(:tuesday, 16, 30))
  delivery = tax_week().replace_disk(1).until(time(:tuesday, 9, 50))
  bad_spot = tax_week(number: 2).replace_disk(2).until(time(:tuesday, 4, 10))
  [
    (clicking, ["Disk 4 has started clicking."]),
    (delivery, ["The courier has brought a spare disk."]),
    (bad_spot, ["but on tape: Party photos."]),
    (brink_of_everything(), ["Disk 4 has failed.", "Lost for good"]),
  ]
}

// In the next tick, disk 4 fails and takes files, and the second spare comes.
fn brink_of_everything() -> WeekSoFar {
  idle = tax_week().sliders(:day, [0, 0, 0]).sliders(:night, [0, 0, 0])
  idle.until(time(:tuesday, 4, 20)).replace_disk(8).until(time(:wednesday, 6, 10))
}

test "on any phone, each kind of alarm is in view all down the page, and moves and hides nothing" {
  set_time_limit(2m)
  (width, height) = each((390, 800), (320, 568), (844, 390))
  (brink, musts) = brinks()[each(0..4)]
  tab = resume_on_phone(brink)
  tab.resize(width, height)
  tab.press("p")
  scroll_to(tab, css(".log"), -1000.0)
  foot = tab.bounding_box(css(".log"))
  wait(600ms)
  expect tab.is_visible("Run") and (tab.bounding_box(css(".log")).y - foot.y).abs() < 1.0
  expect not tab.bounding_boxes(css("p", showing: musts[0])).any(box => box.overlaps(foot))

  for part in ["h1", ".rack", ".planner", ".files", ".log"] {
    scroll_to(tab, css(part), 20.0)
    expect musts.all(words => can_read(tab, words, window_height: F64(height)))
  }

  scroll_to(tab, css(".log"), -1000.0)
  alarmed_foot = tab.bounding_box(css(".log"))
  tab.press("p")
  expect not musts.any(words => can_read(tab, words, window_height: F64(height)))
  expect (tab.bounding_box(css(".log")).y - alarmed_foot.y).abs() < 1.0
}

test "the strip leads with a failure and the files lost for good, and a laptop has no strip" {
  tab = resume_on_phone(brink_of_everything())
  tab.tap("Run")
  wait(600ms)
  expect tab.texts(css(".alarm-strip")) == [
    "Disk 4 has failed. Lost for good: Payroll, General ledger and 4 more. "
      + "Unreadable, but on tape: Returns 2019. The courier has brought a spare disk.",
  ]

  tab.resize(1366, 768)
  expect not tab.is_visible(css(".alarm-strip"))
}
