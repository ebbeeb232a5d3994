import test_tabs { BrowserTab, css, role, wait }
import ../playing { begin_week, resume }
import ../rules/calendar { deadline }
import ../rules/catalog
import ../rules/journal { Fate }
import ../weeks { WeekSoFar, kind_week, tax_week, time, week_from_hell }
import ./wording

with test_tabs

test "the banner's button replaces the dead disk, and then goes" {
  tab = begin_week()
  tab.click("Replace disk 8")
  expect tab.is_visible("Disk 8: New, 0 of 72") and not tab.is_visible("Replace disk 8")
  expect tab.texts(css(".advice"))[0].starts_with("Overnight, 70% of the array goes unused")
}

test "the clock stops at a warning, says why, and forgets it when it's run again" {
  set_time_limit(2m)
  tab = begin_week()
  tab.click("Replace disk 8")
  tab.type("Rebuild, overnight", "10")
  tab.click("10×")
  wait(20s)
  expect tab.count(css(".disk-clicking")) == 1 and tab.is_visible("Run")
  expect tab.texts(css(".banner b"))[0].ends_with("has started clicking. The clock has stopped.")
  tab.click("Run")
  expect tab.count(css(".banner b")) == 0
}

test "the tally counts the files at risk, the files lost and the returns" {
  tab = begin_week()
  expect tab.texts(css(".tally dd")) == ["6", "0", "0 of 200"]

  // The staff want 60 a tick until 09:00, and a return takes 125.
  tab.click("Run")
  wait(2600ms)
  tab.click("Pause")
  expect tab.texts(css(".tally dd"))[2] == "2 of 200"

  // Of the four files that disk 4 takes, one is on tape.
  tab.click("Disk 4: Aging")
  tab.click("Pull it")
  expect tab.texts(css(".tally dd"))[1] == "3"
}

test "a failure that takes files names each group in one sentence" {
  // Disk 4 dies at 06:20 on Wednesday, and disk 8 was never replaced.
  tab = resume(tax_week().until(time(:wednesday, 6, 10)))
  tab.click("Run")
  wait(2s)
  expect tab.texts(css(".banner b")) == [
    "Disk 4 has failed. Lost for good: Payroll, Templates and Deeds. "
      + "Unreadable, but on tape: Returns 2019. The clock has stopped.",
  ]

  expect tab.texts(css(".tally dd"))[1] == "3"
}

test "the clock stops for a delivery only if a disk needs it" {
  pulled = each(1, 8)
  tab = resume(tax_week().replace_disk(pulled).until(time(:tuesday, 9, 50)))
  tab.click("Run")
  wait(1100ms)
  expect tab.texts(role(:timer)) == [if pulled == 8 { "Tuesday 10:10" } else { "Tuesday 10:00" }]
  expect tab.is_visible("Replace disk 8") == (pulled != 8)
}

test "the clock stops for a delivery if a disk is clicking, and says how many files need that disk" {
  // Disk 4 starts to click at 16:40 on Tuesday, and nothing has been rebuilt.
  idle = tax_week().slider(:day, :rebuild, 0).slider(:night, :rebuild, 0)
  tab = resume(idle.until(time(:monday, 16, 20)).replace_disk(8).until(time(:tuesday, 18, 10)))
  tab.click("Run")
  wait(1100ms)
  expect tab.texts(role(:timer)) == ["Tuesday 18:20"]
  advice = tab.texts(css(".advice"))[0]

  expect tab.is_visible("Unreadable (0)")
  tab.click("Disk 4: Clicking")
  tab.click("Pull it")
  tab.click(css("#listing [role=tab]:nth-child(2)"))
  taken = tab.count(css(".file-name"))
  expect advice.starts_with("Disk 4 won't last a day, and is known to be vital to {taken} files.")
}

test "if no file is known to depend on a clicking disk, the banner warns of hidden bad spots" {
  expect resume(tax_week().replacing_disks_until(time(:wednesday, 4, 20))).texts(css(".advice"))
    == [
      "Disk 4 won't last a day. No file is known to depend on it, but a hidden bad spot could "
        + "change that. Rebuild, check and back up while it still works.",
    ]
}

test "with no spare left, the banner names the dead disk and when the next is due" {
  expect resume(tax_week().replace_disk(4).slider(:day, :backup, 1)).texts(css(".advice"))
    == ["Disk 8 is dead, and the next spare is due Tue 10:00. Until then, back up what's at risk."]
}

test "a pull that takes files stops the clock, and the banner tells of both groups" {
  tab = begin_week()
  if each(true, false) { tab.click("Run") }
  tab.click("Disk 3: Aging")
  tab.click("Pull it")
  wait(2s)
  expect tab.texts(role(:timer)) == ["Monday 08:00"] and tab.is_visible("Run")
  expect tab.texts(css(".banner b")) == [
    "Lost for good: Payroll, Old mail, Templates, Party photos and Deeds. "
      + "Unreadable, but on tape: Returns 2019. The clock has stopped.",
  ]
}

test "the clock stops once for a file that a bad spot leaves waiting for the tape" {
  set_time_limit(2m)
  tab = resume(tax_week(number: 2).replace_disk(2))
  tab.click("10×")
  wait(7s)
  expect tab.texts(role(:timer)) == ["Tuesday 04:20"]
  expect tab.texts(css(".banner b"))
    == ["Unreadable, but on tape: Party photos. The clock has stopped."]
  expect tab.has_text(css(".advice"), "Give Back up some time")

  tab.click("1×")
  expect tab.count(css(".banner b")) == 0
  wait(1100ms)
  expect tab.texts(role(:timer)) == ["Tuesday 04:40"] and tab.is_visible("Pause")
}

test "the clock runs on past a file that's restored in the tick in which it became unreadable" {
  planned = kind_week(number: 20).replace_disk(5).sliders(:night, [4, 2, 4])
  tab = resume(planned.until(time(:thursday, 0, 0)))
  tab.click("Run")
  wait(1600ms)
  expect tab.texts(role(:timer)) == ["Thursday 00:30"] and tab.is_visible("Pause")
  expect tab.count(css(".banner b")) == 0
  expect tab.texts(css(".log .what")).filter(it => it.starts_with("Signed forms")) == [
    "Signed forms is back from tape.",
    "Signed forms is unreadable, but the tape can restore it.",
  ]
}

// The names that the banner has under a heading.
fn named_as(tab: BrowserTab, heading: Str) -> Text? {
  alarm = try tab.texts(css(".banner b")).first()
  (try alarm.cut_text("{heading}: ").1).cut('.').0
}

// Returns whether any file is worse off than it was.
fn expect_losses_named(tab: BrowserTab, before: [Fate], after: [Fate]) -> Bool {
  var has_losses = false
  for (fate, heading) in [(Fate.gone, "Lost for good"), (Fate.on_tape, "but on tape")] {
    files = catalog.files.filter(file => after[file.id] == fate and before[file.id] != fate)
    expect named_as(tab, heading)
      == if files.is_empty() { none } else { some(wording.names_of(files, most: 5)) }
    if not files.is_empty() { has_losses = true }
  }

  has_losses
}

test "each tick that changes a file's fate stops the clock and names it, if it's left worse off" {
  set_time_limit(2m)
  chosen = each(week_from_hell(), week_from_hell(number: 2), tax_week(number: 2))
  planned = chosen.sliders(:night, [3, 3, 4])
  var played = planned.played(), tried = 0
  while not played.is_over() and tried < 6 {
    (before, seen) = (played.fates, played.journal.size)
    played.advance()
    events = played.journal[seen..].map(entry => entry.event)
    if not events.any(event => event is :file_became(..)) { continue }

    tab = resume(planned.until(played.now - 1))
    tab.click("Run")
    wait(600ms)
    has_losses = expect_losses_named(tab, before, played.fates)
    has_trouble = events.any(event => event is :disk_clicking(_) | :disk_failed(_))
    expect tab.is_visible("Pause") == not (has_losses or has_trouble or played.is_over())
    tab.close()
    tried += 1
  }

  expect tried > 1
}

test "each pull stops the clock exactly if it leaves a file worse off, and the banner names it" {
  set_time_limit(2m)

  // Disk 8's replacement is still blank, or has been rebuilt, and the next spare has just come.
  (rebuild, disk, has_losses) = each((0, 1, true), (0, 8, false), (0, 4, true), (6, 3, false))
  so_far = tax_week()
    .replace_disk(8)
    .sliders(:night, [rebuild, 0, 4])
    .sliders(:day, [rebuild, 0, 0])
    .until(time(:tuesday, 10, 0))
  (before, after) = (so_far.played().fates, so_far.replace_disk(disk).played().fates)

  tab = resume(so_far)
  tab.click("Run")
  tab.click(css(".caddy[aria-label^='Disk {disk}']"))
  tab.click("Pull it")
  expect expect_losses_named(tab, before, after) == has_losses
  expect tab.is_visible("Pause") != has_losses
}

test "the banner goes on naming a loss until the clock is run again, whatever else is done" {
  // Disk 4 dies at 06:20 on Wednesday, and then disk 1 is pulled too.
  brink = tax_week().slider(:night, :backup, 1).until(time(:wednesday, 6, 10))
  failure = brink.until(time(:wednesday, 6, 20))
  (before, failed) = (brink.played().fates, failure.played().fates)
  pulled = failure.replace_disk(1).played().fates

  tab = resume(brink)
  tab.click("Run")
  wait(600ms)
  tab.type("Check, overnight", "2")
  expect expect_losses_named(tab, before, failed)
  tab.click("Disk 1: Aging")
  tab.click("Pull it")
  expect expect_losses_named(tab, before, pulled)
  tab.reload()
  expect expect_losses_named(tab, before, pulled)
  tab.click("Run")
  expect not expect_losses_named(tab, pulled, pulled)
}

test "the last tick opens the report, even if the closing audit finds a file lost" {
  brink = tax_week().until(time(:friday, 16, 50))
  tab = resume(brink)
  tab.click("Run")
  wait(600ms)
  tab.click("Look at the array")
  expect expect_losses_named(tab, brink.played().fates, brink.until(deadline).played().fates)
  expect tab.is_visible("See the report")
}

const beyond_help =
  "At this pace the staff will miss Friday's deadline, even with all of the office hours."

// The staff have had all of the office hours since Monday, and disk 4 is replaced when it fails.
fn hands_off_by_day(now: Int) -> WeekSoFar {
  planned = tax_week().replace_disk(8).sliders(:day, [0, 0, 0]).sliders(:night, [1, 8, 1])
  planned.until(time(:wednesday, 6, 20)).replace_disk(4).until(now)
}

test "staff who have all of the office hours, and are still behind, aren't to be left more" {
  (now, returns) = each((time(:wednesday, 6, 20), 183), (time(:friday, 5, 20), 175))
  tab = resume(hands_off_by_day(now))
  expect tab.is_visible("On course for {returns} of 200 returns")
  expect tab.is_visible("100% left for the staff") and tab.texts(css(".advice")) == [beyond_help]
}

test "the advice asks for office hours while there are some to give, and then goes on to Check" {
  tab = resume(hands_off_by_day(time(:wednesday, 6, 20)))
  tab.type("Check, office hours", "1")
  expect tab.is_visible("90% left for the staff")
  expect tab.has_text(css(".advice"), "Leave them more of the office hours")

  tab.type("Check, office hours", "0")
  tab.type("Rebuild, overnight", "9")
  expect tab.texts(css(".percent")) == ["0%", "90%", "0%", "0%", "0%", "10%"]
  expect tab.is_visible("On course for 186 of 200 returns")
  expect tab.has_text(css(".advice"), "Give Check some time")
}
