import test_tabs { BrowserTab, css, wait }
import ../playing { begin_week, marker, resume }
import ../weeks { tax_week, time }

with test_tabs

fn has(tab: BrowserTab, at: Int, selector: Str) -> Bool {
  tab.count(css("[data-stripe='{at}']{selector}")) == 1
}

test "each column shows its own stripe, just after a second disk has failed" {
  set_time_limit(2m)
  so_far = tax_week().replace_disk(8).slider(:night, :backup, 6).until(time(:wednesday, 6, 20))
  (tab, played) = (resume(so_far), so_far.played())
  a_day_ago = time(:tuesday, 6, 20)
  numbers = tab.texts(css(".protection"))
  for at, held in played.array.stripes {
    sound = held.pieces.count(piece => piece == :sound)
    expect numbers[at] == if sound < 4 { "×" } else { "{sound - 4}" }
    expect has(tab, at, ".exposed") == (sound == 4) and has(tab, at, ".unreadable") == (sound < 4)
    expect has(tab, at, ".trusted") == (played.last_read[at] is some(tick) and tick > a_day_ago)
    expect has(tab, at, " .tape-{played.tape.backups[at].name}")
    for bay, piece in held.pieces {
      expect has(tab, at, " .piece-{piece.name}:nth-child({bay + 2})")
    }
  }

  expect ["×", "0", "1", "2"].all(number => numbers.has(number))
}

test "the wrench is under the first exposed stripe, and moves on once that's rebuilt" {
  tab = begin_week()
  expect tab.count(css(".head")) == 0
  tab.click("Replace disk 8")
  tab.type("Rebuild, office hours", "7")

  // Returns 2019 begins at stripe 7, and its second and fourth stripes were on the dead disk.
  expect has(tab, 8, " .head.job-rebuild")
  tab.click("Run")
  wait(1100ms)
  expect has(tab, 10, " .head.job-rebuild") and tab.is_visible("Disk 8: New, 1 of 72")
  expect tab.texts(css(".protection"))[7..12] == ["1", "1", "1", "0", "1"]
}

test "jobs that run only overnight get their markers at 22:00, when the office empties" {
  planned = tax_week().replace_disk(8).slider(:day, :rebuild, 0).slider(:night, :check, 4)
  tab = resume(planned.until(time(:monday, 21, 50)))
  expect tab.count(css(".head")) == 0 and not tab.is_visible("Everyone has gone home.")
  tab.click("Run")
  wait(600ms)
  expect tab.texts(css(".time")) == ["Monday 22:00"] and tab.is_visible("Everyone has gone home.")
  expect marker(tab, "check") == "Client list 1" and marker(tab, "rebuild") == "Returns 2019 2"
}

test "only a file that's lost for good is struck out, and one on tape has a mark of its own" {
  tab = resume(tax_week().replace_disk(4))
  expect tab.texts(css(".map .name-gone")) == ["Payroll", "Templates", "Deeds"]
  expect tab.texts(css(".map .name-on_tape")) == ["Returns 2019"]
  expect tab.count(css(".map .name-at_risk")) > 0
}
