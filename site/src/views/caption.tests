import test_tabs { css }
import ../playing { begin_week, resume }
import ../rules/calendar { deadline }
import ../weeks { tax_week, time }
import ./pulling { troubled }

with test_tabs

test "pointing at a stripe counts its pieces" {
  tab = begin_week()
  tab.hover(css("[data-stripe='56']"))
  expect tab.texts(css(".explanation"))[0].starts_with(
    "Templates, stripe 1 of 2: 4 of its 5 pieces are left, so it can't lose another. It hasn't been read"
  )
}

test "a disk that has the keyboard's focus is explained too" {
  tab = resume(tax_week().replace_disk(8))
  tab.focus("Disk 4: Aging")
  expect tab.texts(css(".explanation")) == [
    "If disk 4 failed now, Payroll, Templates and Deeds would be lost for good. "
      + "Returns 2019 would become unreadable, but is on tape.",
  ]
}

test "the caption leaves out a file that's all on tape and waiting, and one that's past saving" {
  tab = resume(tax_week().replace_disk(4))

  // Returns 2019 and Deeds are both unreadable now, and both have a stripe that rests on disk 5.
  tab.hover("Disk 5: Aging")
  expect tab.texts(css(".explanation")) == [
    "If disk 5 failed now, Cobb Haulage, Dunmore Estate, Old mail, General ledger, Party photos and 4 more would be lost for good. "
      + "Receipt scans and Gale Marina would become unreadable, but are on tape.",
  ]
}

test "a dead disk's caption doesn't offer to replace it once the week is over" {
  tab = resume(tax_week().until(deadline))
  tab.hover("Disk 8: Dead")
  expect tab.texts(css(".explanation")) == ["Disk 8 is dead."]
}

test "the caption offers to replace a dead disk exactly when a press does" {
  // The spare is on the shelf, or has gone into another bay, or has come again since.
  begun = each(tax_week(), tax_week().replace_disk(1))
  tab = resume(begun.until(each(time(:monday, 8, 10), time(:tuesday, 10, 0), deadline)))
  tab.hover("Disk 8: Dead")
  is_offered = tab.has_text(css(".explanation"), "Press it to replace it.")
  tab.click("Disk 8: Dead")
  expect is_offered == (tab.count(css(".caddy.disk-replacement[aria-label^='Disk 8']")) == 1)
}

test "a caption with both groups stays inside the rack, and doesn't make it grow" {
  set_time_limit(2m)
  tab = resume(troubled(1, 1, time(:monday, 8, 30)))
  for width in [1280, 1121, 861, 701, 501, 360] {
    tab.resize(width, 900)
    tab.hover(css("h1"))
    height = tab.bounding_box(css(".rack")).height
    tab.hover("Disk 2: Aging")
    (rack, caption) = (tab.bounding_box(css(".rack")), tab.bounding_box(css(".explanation")))
    expect rack.height == height and caption.y + caption.height <= rack.y + rack.height
  }
}
