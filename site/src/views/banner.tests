// The banner's advice. What it says of why the clock stopped is tested in alarm.tests.
import test_tabs { css, role, wait }
import ../playing { begin_week, resume }
import ../rules/file_state { Fate }
import ../weeks { WeekSoFar, tax_week, time }
import ./pulling { files_becoming, troubled }

with test_tabs

test "the banner's button replaces the dead disk, and then goes" {
  tab = begin_week()
  tab.click("Replace disk 8")
  expect tab.is_visible("Disk 8: New, 0 of 72") and not tab.is_visible("Replace disk 8")
  expect tab.texts(css(".advice"))[0].starts_with("Overnight, 70% of the array goes unused")
}

test "the clock stops for a delivery if a disk is clicking, and says how many files need that disk" {
  // Disk 4 starts to click at 16:40 on Tuesday, and nothing has been rebuilt.
  idle = tax_week().slider(:day, :rebuild, 0).slider(:night, :rebuild, 0)
  tab = resume(idle.until(time(:monday, 16, 20)).replace_disk(8).until(time(:tuesday, 18, 10)))
  tab.click("Run")
  wait(1100ms)
  expect tab.texts(role(:timer)) == ["Tuesday 18:20"]
  advice = tab.texts(css(".advice"))[0]

  expect tab.is_visible("Unreadable (0)")
  tab.click("Disk 4: Clicking")
  tab.click("Pull it")
  tab.click(css("#listing [role=tab]:nth-child(2)"))
  taken = tab.count(css(".file-name"))
  expect advice.starts_with("Disk 4 won't last a day, and is known to be vital to {taken} files.")
}

test "the banner counts just the files whose fate a clicking disk would change" {
  // Disk 4 clicks, and no disk is dead. Back up gets some time, so that a restore isn't advised.
  copying_until = each(time(:monday, 8, 30), time(:monday, 11, 20), time(:monday, 14, 40))
  clicking = troubled(1, 1, copying_until).until(time(:tuesday, 17, 20))
  so_far = clicking.replace_disk(8).slider(:day, :backup, 1)
  count = [Fate.gone, :on_tape].sum(fate => files_becoming(fate, so_far.played(), 4).size)
  expect resume(so_far).has_text(css(".advice"), "is known to be vital to {count} files.")
}

test "if no file is known to depend on a clicking disk, the banner warns of hidden bad spots" {
  expect resume(tax_week().replacing_disks_until(time(:wednesday, 4, 20))).texts(css(".advice"))
    == [
      "Disk 4 won't last a day. No file is known to depend on it, but a hidden bad spot could "
        + "change that. Rebuild, check and back up while it still works.",
    ]
}

test "with no spare left, the banner names the dead disk and when the next is due" {
  expect resume(tax_week().replace_disk(4).slider(:day, :backup, 1)).texts(css(".advice"))
    == ["Disk 8 is dead, and the next spare is due Tue 10:00. Until then, back up what's at risk."]
}

test "the advice asks for Back up once the nights are full, and for Rebuild if it gets no time" {
  tab = resume(tax_week().replace_disk(8).slider(:day, :check, 5))
  tab.type("Check, office hours", "0")
  for job in ["Rebuild", "Check"] { tab.type("{job}, overnight", "5") }
  expect tab.texts(css(".advice"))
    == ["Only the tape can bring back a stripe that has lost too much. Give Back up some time."]

  for shift in ["office hours", "overnight"] { tab.type("Rebuild, {shift}", "0") }
  expect tab.texts(css(".advice"))
    == ["Stripes are waiting to be rebuilt, and Rebuild gets no time before the deadline."]
}

const beyond_help =
  "At this pace the staff will miss Friday's deadline, even with all of the office hours."

// The staff have had all of the office hours since Monday, and disk 4 is replaced when it fails.
fn hands_off_by_day(now: Int) -> WeekSoFar {
  planned = tax_week().replace_disk(8).sliders(:day, [0, 0, 0]).sliders(:night, [1, 8, 1])
  planned.until(time(:wednesday, 6, 20)).replace_disk(4).until(now)
}

test "staff who have all of the office hours, and are still behind, aren't to be left more" {
  (now, returns) = each((time(:wednesday, 6, 20), 183), (time(:friday, 5, 20), 175))
  tab = resume(hands_off_by_day(now))
  expect tab.is_visible("On course for {returns} of 200 returns")
  expect tab.is_visible("100% left for the staff") and tab.texts(css(".advice")) == [beyond_help]
}

test "the advice asks for office hours while there are some to give, and then goes on to Check" {
  tab = resume(hands_off_by_day(time(:wednesday, 6, 20)))
  tab.type("Check, office hours", "1")
  expect tab.is_visible("90% left for the staff")
  expect tab.has_text(css(".advice"), "Leave them more of the office hours")

  tab.type("Check, office hours", "0")
  tab.type("Rebuild, overnight", "9")
  expect tab.texts(css(".percent")) == ["0%", "90%", "0%", "0%", "0%", "10%"]
  expect tab.is_visible("On course for 186 of 200 returns")
  expect tab.has_text(css(".advice"), "Give Check some time")
}
