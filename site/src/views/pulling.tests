// The pull's dialog. The caption gives the same warning, so some of these check the two together.
import test_tabs { css, role, wait }
import ../playing { begin_week, resume }
import ../rules/catalog { OfficeFile }
import ../rules/file_state { Fate }
import ../rules/scenario { WeekNumber }
import ../rules/week { Week }
import ../weeks { WeekSoFar, tax_week, time }

with test_tabs

test "the clock waits for the answer, and a disk that's left in is unharmed" {
  tab = begin_week()
  tab.click("Run")
  tab.click("Disk 1: Aging")
  wait(1m)
  tab.press("escape")
  expect tab.texts(role(:timer)) == ["Monday 08:00"]
  expect tab.is_visible("Disk 1: Aging") and tab.is_visible("One spare on the shelf")
  wait(600ms)
  expect tab.texts(role(:timer)) == ["Monday 08:10"]
}

test "a second press on a replaced disk says when the next spare is due" {
  tab = begin_week()
  tab.click("Disk 8: Dead")
  expect tab.is_visible("Next spare: Tue 10:00")
  tab.click("Disk 8: New, 0 of 72")
  expect tab.is_visible("One is on order, and is due Tue 10:00.") and not tab.is_visible("Pull it")
}

test "a disk that clicks still works, so pulling it asks first" {
  tab = resume(tax_week().until(time(:tuesday, 17, 20)))
  tab.click("Disk 4: Clicking")
  expect tab.is_visible("Pull disk 4 while it still works?")
  tab.click("Leave it in")
  expect tab.is_visible("Disk 4: Clicking") and tab.is_visible("One spare on the shelf")
}

test "the warning says which dead disks are waiting for the spare, whatever else it says" {
  // Disk 4 dies on Wednesday morning, and the spare that went into bay 8 is made good on Tuesday.
  (replaced, wednesday) = (tax_week().replace_disk(8), time(:wednesday, 10, 0))
  (so_far, wanted) = each<(WeekSoFar, Text?)>(
    (tax_week().until(wednesday), some("Disks 4 and 8 are dead, and are waiting for that spare.")),
    (replaced.until(wednesday), some("Disk 4 is dead, and is waiting for that spare.")),
    (replaced.until(time(:tuesday, 17, 20)), none),
  )

  tab = resume(so_far)
  tab.click("Disk 1: Aging")
  expect tab.texts(css("dialog p")).first_where(it => it.contains("dead")) == wanted
}

test "the warning tells the files that would be lost for good from those that are on tape" {
  tab = begin_week()
  tab.click("Disk 3: Aging")
  expect tab.texts(css("dialog .alert")) == [
    "Payroll, Old mail, Templates, Party photos and Deeds would be lost for good.",
    "Returns 2019 would become unreadable, but is on tape.",
  ]

  expect tab.is_visible("Disk 8 is dead, and is waiting for that spare.")
}

test "pointing at a disk names the files that it would take, and pulling it takes just those" {
  tab = begin_week()
  tab.hover("Disk 4: Aging")
  foretold: List<Text> = [
    "Payroll, Templates and Deeds would be lost for good.",
    "Returns 2019 would become unreadable, but is on tape.",
  ]

  expect tab.texts(css(".explanation")) == ["If disk 4 failed now, {foretold.join(" ")}"]
  doomed = tab.count(css(".doomed"))

  held = tab.count(css(".column .piece-sound:nth-child(5)"))
  tab.click("Disk 4: Aging")
  expect tab.has_text(css("dialog"), "The {held} pieces on it")
  expect tab.texts(css("dialog .alert")) == foretold
  tab.click("Pull it")
  expect doomed >= 4 and tab.count(css(".column.unreadable")) == doomed
  tab.click("Unreadable (4)")
  expect tab.texts(css(".file-name")) == ["Deeds", "Payroll", "Templates", "Returns 2019"]
  expect tab.texts(css("td .badge"))[2..] == ["Lost for good", "Needs the tape"]
}

// The names of the files that pulling this disk really would make unreadable.
fn taken_by_pulling(so_far: WeekSoFar, disk: Int) -> List<Text> {
  played = so_far.replace_disk(disk).played()
  catalog.files.filter(file => played.fates[file.id] != :readable).map(file => file.name)
}

test "the warning still names the last file that depends on a disk, and then goes" {
  // The rebuild waits for the second spare to come, so that there's one to pull disk 1 for.
  idle = tax_week().replace_disk(8).slider(:day, :rebuild, 0).slider(:night, :rebuild, 0)
  var so_far = idle.until(time(:tuesday, 10, 0)).slider(:day, :rebuild, 10)
  left = each(1, 0)
  while taken_by_pulling(so_far, 1).size > left { so_far = so_far.until(so_far.saved.now + 1) }
  taken = taken_by_pulling(so_far, 1)
  expect taken.size == left

  tab = resume(so_far)
  tab.hover("Disk 1: Aging")
  caption = tab.texts(css(".explanation"))
  tab.click("Disk 1: Aging")
  if taken.first() is some(name) {
    expect caption == ["If disk 1 failed now, {name} would be lost for good."]
    expect tab.texts(css("dialog .alert")) == ["{name} would be lost for good."]
  } else {
    expect caption
      == ["If disk 1 failed now, no more files would be unreadable, as far as anyone knows."]
    expect tab.texts(css("dialog .alert"))
      == ["No file is known to depend on it, but a hidden bad spot could change that."]
  }
}

test "a file that already waits for the tape is named only if it would be lost for good" {
  tab = resume(tax_week().slider(:day, :backup, 10).until(time(:monday, 8, 30)))
  tab.click("Disk 1: Aging")
  expect tab.texts(css("dialog .alert")) == [
    "Old mail and Deeds would be lost for good.",
    "Returns 2019 and Payroll would become unreadable, but are on tape.",
  ]

  // Payroll is among the fourteen. Returns 2019, Old mail and Deeds could be no worse off.
  tab.click("Pull it")
  tab.hover("Disk 2: Aging")
  expect tab.texts(css(".explanation")) == [
    "If disk 2 failed now, Client list, Payroll, Cobb Haulage, Dunmore Estate, General ledger and 9 more would be lost for good. "
      + "Alder Dental, Birch Bakery, Receipt scans, Audit papers and Gale Marina would become unreadable, but are on tape.",
  ]
}

// The files that really would come to this fate if the disk went.
pub fn files_becoming(fate: Fate, played: Week, disk: Int) -> List<OfficeFile> {
  var array = played.array
  array.lose_disk(disk - 1)
  catalog.files.filter(file => {
    played.fates[file.id] != fate and file_state.fate_of(file, array.stripes, played.tape) == fate
  })
}

// What a warning says of each group, up to the word "would".
fn group_in(warning: Str, words: Str) -> Text? {
  sentence = try warning.split('.').list().first_where(it => it.contains(words))
  sentence.cut_text(" would ").0.trim()
}

fn expect_groups(warning: Str, played: Week, disk: Int, most: Int) {
  for (fate, words) in [(Fate.gone, "lost for good"), (Fate.on_tape, "on tape")] {
    files = files_becoming(fate, played, disk)
    expect group_in(warning, words)
      == if files.is_empty() { none } else { some(wording.names_of(files, most: most)) }
  }
}

// The tape works for a while, and then the wrong disk is pulled. Nothing is restored.
pub fn troubled(number: WeekNumber, pulled: Int, copying_until: Int) -> WeekSoFar {
  copied = tax_week(number: number).slider(:day, :backup, 10).until(copying_until)
  copied.slider(:day, :backup, 0).replace_disk(pulled)
}

test "each disk's warning and caption name just the files that it would take, by their fate" {
  set_time_limit(2m)

  // The next spare has just come. In the last of these weeks, a second disk has failed by then.
  (number, pulled, pulled_at, spare_due) = each(
    (1, 1, time(:monday, 8, 30), time(:tuesday, 10, 30)),
    (2, 5, time(:monday, 11, 20), time(:tuesday, 13, 20)),
    (1, 3, time(:monday, 18, 0), time(:tuesday, 20, 0)),
    (1, 2, time(:tuesday, 5, 40), time(:wednesday, 7, 40)),
  )

  so_far = troubled(number, pulled, pulled_at).until(spare_due)
  (tab, played) = (resume(so_far), so_far.played())
  expect played.fates.has(:on_tape)
  for disk in 1..=8 {
    if played.array.disks[disk - 1] == :dead { continue }
    caddy = css(".caddy[aria-label^='Disk {disk}']")
    tab.hover(caddy)
    caption = tab.texts(css(".explanation"))[0].strip_prefix("If disk {disk} failed now, ")
    expect_groups(caption else "", played, disk, 5)
    tab.click(caddy)
    expect_groups(tab.texts(css("dialog .alert")).join(" "), played, disk, catalog.files.size)
    tab.click("Leave it in")
  }
}
