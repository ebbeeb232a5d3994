// When the clock stops, and what the banner and a phone's strip say of it.
import test_tabs { BrowserTab, css, open_tab, role, wait }
import ../playing { begin_week, go_back_to, resume, resume_on_phone, scroll_to }
import ../rules/calendar { deadline }
import ../rules/catalog
import ../rules/file_state { Fate }
import ../weeks { WeekSoFar, kind_week, tax_week, time, week_from_hell }

with test_tabs

test "the clock stops at a warning, says why, and forgets it when it's run again" {
  set_time_limit(2m)
  tab = begin_week()
  tab.click("Replace disk 8")
  tab.type("Rebuild, overnight", "10")
  tab.click("10×")
  wait(20s)
  expect tab.count(css(".disk-clicking")) == 1 and tab.is_visible("Run")
  expect tab.texts(css(".banner b"))[0].ends_with("has started clicking. The clock has stopped.")
  tab.click("Run")
  expect tab.count(css(".banner b")) == 0
}

test "a failure that takes files names each group in one sentence" {
  // Disk 4 dies at 06:20 on Wednesday, and disk 8 was never replaced.
  tab = resume(tax_week().until(time(:wednesday, 6, 10)))
  tab.click("Run")
  wait(2s)
  expect tab.texts(css(".banner b")) == [
    "Disk 4 has failed. Lost for good: Payroll, Templates and Deeds. "
      + "Unreadable, but on tape: Returns 2019. The clock has stopped.",
  ]

  expect tab.texts(css(".tally dd"))[1] == "3"
}

test "the clock stops for a delivery only if a disk needs it" {
  pulled = each(1, 8)
  tab = resume(tax_week().replace_disk(pulled).until(time(:tuesday, 9, 50)))
  tab.click("Run")
  wait(1100ms)
  expect tab.texts(role(:timer)) == [if pulled == 8 { "Tuesday 10:10" } else { "Tuesday 10:00" }]
  expect tab.is_visible("Replace disk 8") == (pulled != 8)
}

test "a pull that takes files stops the clock, and the banner tells of both groups" {
  tab = begin_week()
  if each(true, false) { tab.click("Run") }
  tab.click("Disk 3: Aging")
  tab.click("Pull it")
  wait(2s)
  expect tab.texts(role(:timer)) == ["Monday 08:00"] and tab.is_visible("Run")
  expect tab.texts(css(".banner b")) == [
    "Lost for good: Payroll, Old mail, Templates, Party photos and Deeds. "
      + "Unreadable, but on tape: Returns 2019. The clock has stopped.",
  ]
}

test "the clock stops once for a file that a bad spot leaves waiting for the tape" {
  set_time_limit(2m)
  tab = resume(tax_week(number: 2).replace_disk(2))
  tab.click("10×")
  wait(7s)
  expect tab.texts(role(:timer)) == ["Tuesday 04:20"]
  expect tab.texts(css(".banner b"))
    == ["Unreadable, but on tape: Party photos. The clock has stopped."]
  expect tab.has_text(css(".advice"), "Give Back up some time")

  tab.click("1×")
  expect tab.count(css(".banner b")) == 0
  wait(1100ms)
  expect tab.texts(role(:timer)) == ["Tuesday 04:40"] and tab.is_visible("Pause")
}

test "the clock runs on past a file that's restored in the tick in which it became unreadable" {
  planned = kind_week(number: 20).replace_disk(5).sliders(:night, [4, 2, 4])
  tab = resume(planned.until(time(:thursday, 0, 0)))
  tab.click("Run")
  wait(1600ms)
  expect tab.texts(role(:timer)) == ["Thursday 00:30"] and tab.is_visible("Pause")
  expect tab.count(css(".banner b")) == 0
  expect tab.texts(css(".log .what")).filter(it => it.starts_with("Signed forms")) == [
    "Signed forms is back from tape.",
    "Signed forms is unreadable, but the tape can restore it.",
  ]
}

// The names that the banner has under a heading.
fn named_as(tab: BrowserTab, heading: Str) -> Text? {
  alarm = try tab.texts(css(".banner b")).first()
  (try alarm.cut_text("{heading}: ").1).cut('.').0
}

// Returns whether any file is worse off than it was.
fn expect_losses_named(tab: BrowserTab, before: [Fate], after: [Fate]) -> Bool {
  var has_losses = false
  for (fate, heading) in [(Fate.gone, "Lost for good"), (Fate.on_tape, "but on tape")] {
    files = catalog.files.filter(file => after[file.id] == fate and before[file.id] != fate)
    expect named_as(tab, heading)
      == if files.is_empty() { none } else { some(wording.names_of(files, most: 5)) }
    if not files.is_empty() { has_losses = true }
  }

  has_losses
}

test "each tick that changes a file's fate stops the clock and names it, if it's left worse off" {
  set_time_limit(2m)
  chosen = each(week_from_hell(), week_from_hell(number: 2), tax_week(number: 2))
  planned = chosen.sliders(:night, [3, 3, 4])
  var played = planned.played(), tried = 0
  while not played.is_over() and tried < 6 {
    (before, seen) = (played.fates, played.journal.size)
    played.advance()
    events = played.journal[seen..].map(entry => entry.event)
    if not events.any(event => event is :file_became(..)) { continue }

    tab = resume(planned.until(played.now - 1))
    tab.click("Run")
    wait(600ms)
    has_losses = expect_losses_named(tab, before, played.fates)
    has_trouble = events.any(event => event is :disk_clicking(_) | :disk_failed(_))
    expect tab.is_visible("Pause") == not (has_losses or has_trouble or played.is_over())
    tab.close()
    tried += 1
  }

  expect tried > 1
}

test "each pull stops the clock exactly if it leaves a file worse off, and the banner names it" {
  set_time_limit(2m)

  // Disk 8's replacement is still blank, or has been rebuilt, and the next spare has just come.
  (rebuild, disk, has_losses) = each((0, 1, true), (0, 8, false), (0, 4, true), (6, 3, false))
  so_far = tax_week()
    .replace_disk(8)
    .sliders(:night, [rebuild, 0, 4])
    .sliders(:day, [rebuild, 0, 0])
    .until(time(:tuesday, 10, 0))
  (before, after) = (so_far.played().fates, so_far.replace_disk(disk).played().fates)

  tab = resume(so_far)
  tab.click("Run")
  tab.click(css(".caddy[aria-label^='Disk {disk}']"))
  tab.click("Pull it")
  expect expect_losses_named(tab, before, after) == has_losses
  expect tab.is_visible("Pause") != has_losses
}

test "the banner goes on naming a loss until the clock is run again, whatever else is done" {
  // Disk 4 dies at 06:20 on Wednesday, and then disk 1 is pulled too.
  brink = tax_week().slider(:night, :backup, 1).until(time(:wednesday, 6, 10))
  failure = brink.until(time(:wednesday, 6, 20))
  (before, failed) = (brink.played().fates, failure.played().fates)
  pulled = failure.replace_disk(1).played().fates

  tab = resume(brink)
  tab.click("Run")
  wait(600ms)
  tab.type("Check, overnight", "2")
  expect expect_losses_named(tab, before, failed)
  tab.click("Disk 1: Aging")
  tab.click("Pull it")
  expect expect_losses_named(tab, before, pulled)
  tab.reload()
  expect expect_losses_named(tab, before, pulled)
  tab.click("Run")
  expect not expect_losses_named(tab, pulled, pulled)
}

test "the last tick opens the report, even if the closing audit finds a file lost" {
  brink = tax_week().until(time(:friday, 16, 50))
  tab = resume(brink)
  tab.click("Run")
  wait(600ms)
  tab.click("Look at the array")
  expect expect_losses_named(tab, brink.played().fates, brink.until(deadline).played().fates)
  expect tab.is_visible("See the report")
}

// In the next tick, disk 4 fails and takes files, and the second spare comes.
pub fn brink_of_everything() -> WeekSoFar {
  idle = tax_week().sliders(:day, [0, 0, 0]).sliders(:night, [0, 0, 0])
  idle.until(time(:tuesday, 4, 20)).replace_disk(8).until(time(:wednesday, 6, 10))
}

test "a reload keeps the files and drops the disks, and back on Monday there's no alarm" {
  set_time_limit(2m)
  tab = resume(brink_of_everything())
  tab.click("Run")
  wait(2s)
  files =
    "Lost for good: Payroll, General ledger, Templates, Signed forms, Trust accounts and 1 more. "
      + "Unreadable, but on tape: Returns 2019. The clock has stopped."
  expect tab.texts(role(:timer)) == ["Wednesday 06:20"]
  expect tab.texts(css(".banner b"))
    == ["Disk 4 has failed. The courier has brought a spare disk. {files}"]

  tab.reload()
  expect tab.texts(css(".banner b")) == [files]

  go_back_to(tab, time(:monday, 8, 0))
  expect tab.texts(css(".banner p"))
    == ["Disk 8 is dead, and its pieces can't be rebuilt until it's replaced."]
}

test "another tab names the files but not the disks, and going back brings back both" {
  set_time_limit(2m)
  tab = resume(brink_of_everything())
  other = open_tab("/")
  tab.click("Run")
  wait(600ms)
  whole = tab.texts(css(".banner b"))[0]
  files = whole.cut_text("spare disk. ").1 else panic("the courier is named")
  expect other.texts(css(".banner b")) == [files]

  tab.click("Run")
  wait(600ms)
  go_back_to(other, time(:wednesday, 6, 20))
  expect other.texts(css(".banner b")) == [whole] and tab.texts(css(".banner b")) == [files]
}

test "the banner goes on telling of a delivery once the spare has been used" {
  tab = resume(tax_week().replace_disk(1).until(time(:tuesday, 9, 50)))
  tab.click("Run")
  wait(600ms)
  tab.click("Replace disk 8")
  expect tab.texts(css(".banner b"))
    == ["The courier has brought a spare disk. The clock has stopped."]
}

test "a spare that comes at the deadline isn't news, even with a disk dead" {
  tab = resume(kind_week().until(time(:thursday, 15, 0)).replace_disk(1).until(deadline - 1))
  tab.click("Run")
  wait(600ms)
  tab.click("Look at the array")
  expect tab.texts(css(".log .what")).has("The courier has brought a spare disk.")
  expect tab.is_visible("Disk 8: Dead") and not tab.has_text(css(".banner"), "courier")
}

// Whether the words are in a paragraph that's wholly in the window, and clear of the clock's bar.
fn can_read(tab: BrowserTab, words: Str, window_height: F64 = 800.0) -> Bool {
  if tab.count(css("p"), showing: words) == 0 { return false }
  buttons = tab.bounding_boxes(css(".clock button"))
  tab.bounding_boxes(css("p", showing: words)).any(box => {
    box.y >= 0.0 and box.y + box.height <= window_height and not buttons.any(it => it.overlaps(box))
  })
}

fn expect_stop(tab: BrowserTab, moment: Str, words: Str) {
  expect not can_read(tab, words)
  tab.tap("10×")
  wait(5s)
  expect tab.texts(role(:timer)) == [moment] and can_read(tab, words)
  tab.tap("Go back")
  tab.tap("Cancel")
  expect can_read(tab, words)
  tab.tap("Run")
  expect tab.is_visible("Pause") and not can_read(tab, words)
}

test "a phone shows why the clock stopped, at the sliders and at the foot of the page" {
  set_time_limit(2m)
  tab = resume_on_phone(tax_week().replacing_disks_until(time(:tuesday, 16, 0)))
  scroll_to(tab, css(".planner"), 100.0)
  expect_stop(tab, "Tuesday 16:40", "Disk 4 has started clicking.")
  expect_stop(tab, "Wednesday 06:20", "Disk 4 has failed.")
  scroll_to(tab, css(".log"), 0.0)
  expect_stop(tab, "Wednesday 17:20", "Lost for good: Finch Florist.")
}

// A week that's a tick short of each kind of alarm, with the words that mustn't be left out.
fn brinks() -> List<(WeekSoFar, List<Text>)> {
  clicking = tax_week().replace_disk(8).until(time(:tuesday, 16, 30))
  delivery = tax_week().replace_disk(1).until(time(:tuesday, 9, 50))
  bad_spot = tax_week(number: 2).replace_disk(2).until(time(:tuesday, 4, 10))
  [
    (clicking, ["Disk 4 has started clicking."]),
    (delivery, ["The courier has brought a spare disk."]),
    (bad_spot, ["but on tape: Party photos."]),
    (brink_of_everything(), ["Disk 4 has failed.", "Lost for good"]),
  ]
}

test "on any phone, each kind of alarm is in view all down the page, and moves and hides nothing" {
  set_time_limit(2m)
  (width, height) = each((390, 800), (320, 568), (844, 390))
  (brink, musts) = brinks()[each(0..4)]
  tab = resume_on_phone(brink)
  tab.resize(width, height)
  tab.press("p")
  scroll_to(tab, css(".log"), -1000.0)
  foot = tab.bounding_box(css(".log"))
  wait(600ms)
  expect tab.is_visible("Run") and (tab.bounding_box(css(".log")).y - foot.y).abs() < 1.0
  expect not tab.bounding_boxes(css("p", showing: musts[0])).any(box => box.overlaps(foot))

  for part in ["h1", ".rack", ".planner", ".files", ".log"] {
    scroll_to(tab, css(part), 20.0)
    expect musts.all(words => can_read(tab, words, window_height: F64(height)))
  }

  scroll_to(tab, css(".log"), -1000.0)
  alarmed_foot = tab.bounding_box(css(".log"))
  tab.press("p")
  expect not musts.any(words => can_read(tab, words, window_height: F64(height)))
  expect (tab.bounding_box(css(".log")).y - alarmed_foot.y).abs() < 1.0
}

test "the strip leads with a failure and the files lost for good, and a laptop has no strip" {
  tab = resume_on_phone(brink_of_everything())
  tab.tap("Run")
  wait(600ms)
  expect tab.texts(css(".alarm-strip")) == [
    "Disk 4 has failed. Lost for good: Payroll, General ledger and 4 more. "
      + "Unreadable, but on tape: Returns 2019. The courier has brought a spare disk.",
  ]

  tab.resize(1366, 768)
  expect not tab.is_visible(css(".alarm-strip"))
}
