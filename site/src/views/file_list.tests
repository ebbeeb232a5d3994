import test_tabs { BrowserTab, css, role, wait }
import ../rules/catalog
import ../playing { begin_week }

with test_tabs

fn listed(tab: BrowserTab) -> List<Text> { tab.texts(css(".file-name")) }

// Counts the sound pieces that the map draws, and so owes nothing to the list's own rules.
fn files_whose_weakest_has(tab: BrowserTab, is_wanted: fn(Int) -> Bool) -> List<Text> {
  var sound = List<Int>()
  for at in 0..catalog.stripe_count {
    sound.push(tab.count(css("[data-stripe='{at}'] .piece-sound")))
  }

  catalog.files
    .filter(file => is_wanted(sound[file.start..file.end].min() else 0))
    .map(it => it.name)
    .sorted()
}

test "the list has exactly the files with a stripe that's down to four pieces" {
  tab = begin_week()
  expect listed(tab)
    == ["Deeds", "Old mail", "Party photos", "Payroll", "Returns 2019", "Templates"]
  expect listed(tab) == files_whose_weakest_has(tab, sound => sound == 4)

  tab.click(css(".disk-dead"))
  expect tab.is_visible("At risk (6)")
  tab.type("Check, office hours", "8")
  tab.click("10×")
  wait(3s)
  tab.click("Pause")
  expect listed(tab).size > 6 and listed(tab) == files_whose_weakest_has(tab, sound => sound == 4)
}

test "a row names the disks that its exposed stripes rest on, and what's on tape" {
  tab = begin_week()

  // Only the first of the two stripes in Templates had a piece on the dead disk.
  var disks = List<Text>()
  for disk in 1..=8 {
    if tab.count(css("[data-stripe='56'] .piece-sound:nth-child({disk + 1})")) == 1 {
      disks.push("{disk}")
    }
  }

  expect disks.size == 4 and tab.texts(css(".fatal")).last() == disks.join(" ")
  expect tab.texts(css(".copied")) == ["None", "None", "None", "None", "All", "None"]
}

test "a file that's ticked goes to tape before the others" {
  tab = begin_week()
  tab.click("Back up Templates first")
  tab.type("Back up, office hours", "6")
  tab.click("Run")
  wait(1100ms)
  expect tab.texts(css(".copied")) == ["None", "None", "None", "None", "All", "1 of 2"]
  wait(1s)
  expect tab.texts(css(".copied")).last() == "All" and tab.is_checked("Back up Templates first")
}

test "an empty list says so" {
  tab = begin_week()
  tab.click("Unreadable (0)")
  expect tab.is_visible("Every file can be read, as far as anyone knows.")
  tab.click("All (24)")
  expect listed(tab).size == 24
}
