import test_tabs { BrowserTab, css, role, wait }
import ../playing { begin_week, resume }
import ../rules/catalog
import ../weeks { tax_week, time }

with test_tabs

fn listed(tab: BrowserTab) -> List<Text> { tab.texts(css(".file-name")) }

// Counts the sound pieces that the map draws, and so owes nothing to the list's own rules.
fn files_whose_weakest_has(tab: BrowserTab, is_wanted: fn(Int) -> Bool) -> List<Text> {
  var sound = List<Int>()
  for at in 0..catalog.stripe_count {
    sound.push(tab.count(css("[data-stripe='{at}'] .piece-sound")))
  }

  catalog.files
    .filter(file => is_wanted(sound[file.start..file.end].min() else 0))
    .map(it => it.name)
    .sorted()
}

test "the list has exactly the files with a stripe that's down to four pieces" {
  tab = begin_week()
  expect listed(tab)
    == ["Deeds", "Old mail", "Party photos", "Payroll", "Returns 2019", "Templates"]
  expect listed(tab) == files_whose_weakest_has(tab, sound => sound == 4)

  tab.click(css(".disk-dead"))
  expect tab.is_visible("At risk (6)")
  tab.type("Check, office hours", "8")
  tab.click("10×")
  wait(3s)
  tab.click("Pause")
  expect listed(tab).size > 6 and listed(tab) == files_whose_weakest_has(tab, sound => sound == 4)
}

test "a row names the disks that its exposed stripes rest on, and what's on tape" {
  tab = begin_week()

  // Only the first of the two stripes in Templates had a piece on the dead disk.
  var disks = List<Text>()
  for disk in 1..=8 {
    if tab.count(css("[data-stripe='56'] .piece-sound:nth-child({disk + 1})")) == 1 {
      disks.push("{disk}")
    }
  }

  expect disks.size == 4 and tab.texts(css(".fatal")).last() == disks.join(" ")
  expect tab.texts(css(".copied")) == ["None", "None", "None", "None", "All", "None"]
}

test "a file that's ticked goes to tape before the others" {
  tab = begin_week()
  tab.click("Back up Templates first")
  tab.type("Back up, office hours", "6")
  tab.click("Run")
  wait(1100ms)
  expect tab.texts(css(".copied")) == ["None", "None", "None", "None", "All", "1 of 2"]
  wait(1s)
  expect tab.texts(css(".copied")).last() == "All" and tab.is_checked("Back up Templates first")
}

test "an empty list says so" {
  tab = begin_week()
  tab.click("Unreadable (0)")
  expect tab.is_visible("Every file can be read, as far as anyone knows.")
  tab.click("All (24)")
  expect listed(tab).size == 24
}

// What a row should say of a file, going by the fewest sound pieces that a stripe of it has.
fn expected_state(played: Week, file: OfficeFile) -> Str {
  sound = played.array.stripes.map(it => it.pieces.count(piece => piece == :sound))
  positions = List.filled_by(file.end - file.start, step => file.start + step)
  if positions.any(at => sound[at] < 4 and played.tape.backups[at] == :absent) {
    return "Lost for good"
  }

  if positions.any(at => sound[at] < 4) { return "Needs the tape" }
  if positions.any(at => sound[at] == 4) { return "At risk" }
  if positions.any(at => sound[at] < 4 + file.spare) { "Weakened" } else { "Whole" }
}

test "every row gives its file's state, whichever that is" {
  // One week is partway through its rebuild, and the other has lost a second disk.
  is_rebuilding = each(true, false)
  so_far = if is_rebuilding {
    tax_week().replace_disk(8).until(time(:tuesday, 0, 40))
  } else {
    tax_week().until(time(:wednesday, 6, 20))
  }

  (tab, played) = (resume(so_far), so_far.played())
  tab.click("All (24)")
  (names, badges) = (listed(tab), tab.texts(css("td .badge")))
  for file in catalog.files {
    expect badges[names.find(file.name) else -1] == expected_state(played, file)
  }

  if is_rebuilding {
    expect badges.has("Weakened") and badges.has("Whole")
  } else {
    expect badges.has("Lost for good") and badges.has("Needs the tape") and badges.has("At risk")
  }
}

test "an outdated copy counts as on tape, and is pointed out" {
  played = tax_week().played()
  stale = catalog.files.filter(file => played.tape.backups[file.start] == :outdated)
  tab = begin_week()
  tab.click("All (24)")
  (names, copies) = (listed(tab), tab.texts(css(".copied")))
  for file in stale {
    expect copies[names.find(file.name) else -1] == "All, {file.size()} outdated"
  }

  expect stale.size > 0 and copies.count(text => text.contains("outdated")) == stale.size
}

test "a file that waits for the tape is at risk while one failure would lose it for good" {
  // The first two stripes of Payroll get to tape, and pulling disk 1 makes the second unreadable.
  // Its third and fifth have no copy and nothing to spare. Returns 2019 is all on tape.
  tab = resume(tax_week().slider(:day, :backup, 10).until(time(:monday, 8, 30)).replace_disk(1))
  expect listed(tab).has("Payroll") and not listed(tab).has("Returns 2019")
  expect tab.texts(css(".tally dd"))[0] == "21" and listed(tab).size == 21

  tab.click("Unreadable (4)")
  expect listed(tab) == ["Deeds", "Old mail", "Payroll", "Returns 2019"]
  expect tab.texts(css(".fatal")) == ["", "", "2 3 4 5 6 7", ""]
}

test "sorting by what's on tape puts a half-copied file before one that's all there" {
  tab = resume(tax_week().slider(:day, :backup, 10).until(time(:monday, 14, 40)))
  tab.click("All (24)")
  tab.click("On tape")
  copies = tab.texts(css(".copied"))
  expect (copies.find("4 of 6") else 99) < (copies.find("All") else -1)
}

test "the headings have no numbers, and the files are in order of state and then of name" {
  tab = resume(tax_week().until(time(:wednesday, 6, 20)))
  tab.click("All (24)")
  expect tab.texts(css("th"))
    == ["File", "State", "Lost with disk", "On tape", "Back up first", "Rebuild sooner"]

  (names, states) = (listed(tab), tab.texts(css("td .badge")))
  ranks = states.map(state => Condition.all.find_where(it => it.label == state) else -1)
  rows = List.filled_by(names.size, row => (ranks[row], names[row]))
  expect rows.size == 24 and rows == rows.sorted() and names != names.sorted()

  // A third press on a heading goes back to that order.
  for _ in 0..3 { tab.click("On tape") }
  expect listed(tab) == names
}

// How much of a file a cell says is on tape, in percent.
fn share_shown(cell: Str) -> Int {
  match cell.cut(',').0.words().list() {
    ["None"] => 0
    [copied, "of", all] => 100 * (copied.to_int() else -1) / (all.to_int() else -1)
    else => 100
  }
}

test "each column that sorts does so by what its cells say" {
  set_time_limit(2m)

  // The tape is partway through its work, and then a second disk has failed.
  planned = tax_week(number: each(1, 2)).slider(:day, :backup, 2)
  tab = resume(
    planned.until(each(time(:monday, 18, 0), time(:tuesday, 17, 20), time(:wednesday, 16, 40)))
  )
  tab.click("All (24)")
  tab.click("On tape")
  shares = tab.texts(css(".copied")).map(share_shown)
  expect shares == shares.sorted()

  tab.click("State")
  states = tab.texts(css("td .badge"))
  expect states == Condition.all.flat_map(it => states.filter(state => state == it.label))

  tab.click("File")
  expect listed(tab) == listed(tab).sorted()
}

// The list scrolls sideways when it's too wide, which cuts off its last heading.
fn expect_headings_fit(tab: BrowserTab) {
  rows = tab.bounding_box(css(".rows"))
  for heading in tab.bounding_boxes(css(".rows th")) {
    expect heading.x + heading.width <= rows.x + rows.width + 0.5
  }

  expect not tab.overflows_horizontally(css(".rows"))
}

test "every heading fits at 1280 pixels, after a pull has put most files at risk" {
  tab = resume(tax_week().replace_disk(3))
  tab.resize(1280, 800)
  expect tab.is_visible("At risk (18)")
  expect_headings_fit(tab)
}

test "every heading fits in each listing, at the narrow end of each layout" {
  set_time_limit(2m)

  // These rows are as wide as any: "Needs the tape", six disks, and copies that are outdated.
  tab = resume(tax_week().slider(:day, :backup, 10).until(time(:monday, 8, 30)).replace_disk(1))
  for width in [1600, 1280, 1241, 901, 701, 360] {
    tab.resize(width, 800)
    for place in 1..=3 {
      tab.click(css("#listing [role=tab]:nth-child({place})"))
      expect_headings_fit(tab)
    }
  }
}

test "both boxes are in view on a phone, in every row" {
  tab = resume(tax_week().until(time(:wednesday, 6, 20)))
  tab.click("All (24)")
  for width in [390, 360, 320] {
    tab.resize(width, 740)
    boxes = tab.bounding_boxes(css(".rows input"))
    expect boxes.size == 48 and boxes.all(box => box.width > 0 and box.x + box.width <= F64(width))
    expect_headings_fit(tab)
  }
}
