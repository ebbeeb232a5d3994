// The "Rebuild sooner" box, from the list to the map. Every week here is tax week 1.
import test_tabs { BrowserTab, css, open_tab, role, wait }
import ./playing {
  begin_week, go_back_to, marker, open_save, play_to_the_end, resume, run_to_the_end, stripe_named,
}
import ./rules/catalog
import ./weeks { tax_week, time }

with test_tabs

fn monday() -> BrowserTab {
  tab = begin_week()
  tab.click("Replace disk 8")
  tab
}

// Runs the clock for so many ticks, and lists each stripe whose number on the map goes up.
fn run_for(tab: BrowserTab, ticks: Int) -> List<Text> {
  var rebuilt = List<Text>()
  for _ in 0..ticks {
    before = tab.texts(css(".protection"))
    tab.click("1×")
    wait(510ms)
    if tab.is_visible("Pause") { tab.click("Pause") }
    for at, number in tab.texts(css(".protection")) {
      if (number.to_int() else -1) > (before[at].to_int() else -1) {
        rebuilt.push("{tab.texts(css(".time b"))[0]} {stripe_named(at)}")
      }
    }
  }

  rebuilt
}

fn is_listed(tab: BrowserTab, name: Str) -> Bool { tab.texts(css(".file-name")).has(name) }

fn hurried_files(tab: BrowserTab) -> List<Text> {
  tab.click("All (24)")
  catalog.files.map(file => file.name).filter(name => tab.is_checked("Rebuild {name} sooner"))
}

test "a ticked file takes the marker at once, and is safe once its stripes have been rebuilt" {
  tab = monday()
  tab.type("Rebuild, office hours", "10")
  expect marker(tab, "rebuild") == "Returns 2019 2"
  tab.click("Rebuild Deeds sooner")
  expect marker(tab, "rebuild") == "Deeds 1" and tab.is_visible("At risk (6)")
  expect run_for(tab, 4) == ["08:20 Deeds 1", "08:30 Deeds 2"] and is_listed(tab, "Deeds")
  expect run_for(tab, 1) == ["08:50 Deeds 3"] and not is_listed(tab, "Deeds")
  expect run_for(tab, 1) == ["09:00 Returns 2019 2"]
}

test "without the tick, Deeds is at risk until 11:10" {
  tab = monday()
  tab.type("Rebuild, office hours", "10")
  _ = run_for(tab, 18)
  expect is_listed(tab, "Deeds")
  expect run_for(tab, 1) == ["11:10 Deeds 3"] and not is_listed(tab, "Deeds")
}

test "ticked stripes keep their usual order, whichever file was ticked first" {
  tab = monday()
  tab.type("Rebuild, office hours", "10")
  for name in each(["Deeds", "Old mail"], ["Old mail", "Deeds"]) {
    tab.click("Rebuild {name} sooner")
  }

  expect run_for(tab, 10) == [
    "08:20 Old mail 1",
    "08:30 Old mail 3",
    "08:50 Old mail 4",
    "09:00 Deeds 1",
    "09:10 Deeds 2",
    "09:30 Deeds 3",
    "09:40 Returns 2019 2",
  ]
}

test "a ticked file still waits for every stripe that has less to spare" {
  tab = monday()
  tab.type("Rebuild, office hours", "10")
  tab.click("All (24)")
  tab.click("Rebuild Holt Farms sooner")
  expect marker(tab, "rebuild") == "Returns 2019 2"
  expect run_for(tab, 19).size == 13 and tab.is_visible("At risk (0)")
  expect run_for(tab, 1) == ["11:20 Holt Farms 1"]
}

test "the time put toward a ticked stripe goes to the next in line if it's unticked" {
  is_unticked = each(false, true)
  tab = monday()
  tab.click("Rebuild Deeds sooner")
  expect run_for(tab, 13).is_empty()
  if is_unticked { tab.click("Rebuild Deeds sooner") }
  expect run_for(tab, 1) == [if is_unticked { "10:20 Returns 2019 2" } else { "10:20 Deeds 1" }]
}

test "a tick waits for the dead disk to be replaced, and saves up no time meanwhile" {
  tab = begin_week()
  tab.type("Rebuild, office hours", "10")
  tab.click("Rebuild Deeds sooner")
  expect run_for(tab, 6).is_empty() and marker(tab, "rebuild") is none
  expect tab.texts(css(".job-rebuild .outlook")) == ["nothing to do for now"]
  tab.click("Replace disk 8")
  expect marker(tab, "rebuild") == "Deeds 1" and run_for(tab, 2) == ["09:20 Deeds 1"]
}

test "a tick on Wednesday morning saves Holt Farms" {
  set_time_limit(2m)
  tab = resume(tax_week().replacing_disks_until(time(:wednesday, 4, 20)))
  tab.click("All (24)")
  tab.click("Rebuild Holt Farms sooner")
  tab.type("Rebuild, overnight", "10")
  expect run_for(tab, 2) == ["04:40 Holt Farms 1"]
  expect tab.texts(css(".log .what"))[0] == "The rebuild found a bad spot in Holt Farms, on disk 6."
  expect tab.count(css("[data-stripe='{catalog.files[18].start}'] .piece-sound")) == 6
  expect run_for(tab, 4) == ["04:50 Holt Farms 2", "05:00 Holt Farms 3", "05:20 Holt Farms 4"]
  _ = run_for(tab, 4)
  expect tab.texts(role(:timer)) == ["Wednesday 06:00"]
  tab.click("Rebuild Holt Farms sooner")
  play_to_the_end(tab)
  expect tab.texts(css(".lost-file button"))
    == ["Elm St Rentals", "Finch Florist", "Returns 2025", "Timesheets"]
  expect not tab.texts(css(".map .name-on_tape")).has("Holt Farms")
}

test "with the same slider and no tick, Holt Farms is lost" {
  set_time_limit(2m)
  tab = resume(tax_week().replacing_disks_until(time(:wednesday, 4, 20)))
  tab.type("Rebuild, overnight", "10")
  play_to_the_end(tab)
  expect tab.texts(css(".lost-file button")).has("Holt Farms")
}

test "the two boxes have no effect on each other" {
  tab = monday()
  tab.type("Back up, office hours", "1")
  tab.click("Rebuild Deeds sooner")
  tab.click("Back up Old mail first")
  expect marker(tab, "rebuild") == "Deeds 1" and marker(tab, "backup") == "Old mail 1"
  expect not tab.is_checked("Back up Deeds first") and hurried_files(tab) == ["Deeds"]
  tab.click("Back up Old mail first")
  expect marker(tab, "rebuild") == "Deeds 1" and marker(tab, "backup") == "Payroll 1"
}

test "a tick is a move, for a reload, another tab and going back" {
  tab = monday()
  _ = run_for(tab, 3)
  tab.click("Rebuild Deeds sooner")
  _ = run_for(tab, 3)
  tab.reload()
  tabs = [tab, open_tab("/")]
  for shown in tabs {
    expect shown.is_checked("Rebuild Deeds sooner") and marker(shown, "rebuild") == "Deeds 1"
  }

  go_back_to(tab, time(:monday, 8, 40))
  expect tabs.all(shown => shown.is_checked("Rebuild Deeds sooner"))
  go_back_to(tab, time(:monday, 8, 30))
  for shown in tabs {
    expect hurried_files(shown).is_empty() and marker(shown, "rebuild") == "Returns 2019 2"
  }
}

test "a week that was saved before there was such a box opens with none ticked" {
  moves = `[{"tick":0,"move":{"replace_disk":7}},{"tick":0,"move":{"pin":[22,true]}}]`
  saved = `{"scenario":"busy","number":1,"now":6,"times_gone_back":0,"moves":` + moves + "}"
  tab = open_save(saved)
  expect tab.texts(role(:timer)) == ["Monday 09:00"] and tab.is_checked("Back up Deeds first")
  expect hurried_files(tab).is_empty() and marker(tab, "rebuild") == "Returns 2019 2"
}

test "a week that was saved with both boxes ticked opens and plays out as it did" {
  set_time_limit(2m)
  tab = open_save(
    [
      `{"scenario":"busy","number":1,"now":18,"times_gone_back":0,"moves":[`,
      `{"tick":0,"move":{"replace_disk":7}},`,
      `{"tick":0,"move":{"hurry":[22,true]}},`,
      `{"tick":0,"move":{"pin":[8,true]}},`,
      `{"tick":0,"move":{"give":["day","backup",1]}}]}`,
    ].join("")
  )

  expect tab.texts(role(:timer)) == ["Monday 11:00"] and hurried_files(tab) == ["Deeds"]
  expect catalog.files.map(file => file.name).filter(name => tab.is_checked("Back up {name} first"))
    == ["Old mail"]
  expect marker(tab, "rebuild") == "Deeds 2" and marker(tab, "backup") == "Old mail 3"

  run_to_the_end(tab)
  expect tab.is_visible("The staff filed 198 of 200.")
  expect tab.texts(css(".lost-file button"))
    == ["Elm St Rentals", "Holt Farms", "Returns 2025", "Timesheets"]
  expect tab.is_visible("Friday, 17:00. They're pricing the cloud.")
}

test "any file can be ticked until the week is over, and the next week starts with none" {
  set_time_limit(2m)

  // By now some files are lost for good, and many have nothing that can be repaired.
  tab = resume(tax_week().until(time(:friday, 16, 50)))
  expect hurried_files(tab).is_empty()
  for file in catalog.files { tab.click("Rebuild {file.name} sooner") }
  expect hurried_files(tab).size == 24
  _ = run_for(tab, 1)
  tab.click("Look at the array")
  expect catalog.files.all(file => tab.is_disabled("Rebuild {file.name} sooner"))
  tab.click("See the report")
  tab.click("Same week again")
  expect hurried_files(tab).is_empty()
}
