import ./helpers { array_of, sketch_of, sketched }

test "restores come first, then pins, then the exposed stripes that have no copy" {
  stripes = ["oooooo..", "moooo...", "moooo...", "oooooo..", "mxooo...", "oooooo.."].map(sketched)
  tape = Tape([:absent, :outdated, :absent, :outdated, :current, :current])
  expect tape.queue(stripes, Set()) == [4, 2, 0, 1, 3]
  expect tape.queue(stripes, Set.of([3])) == [4, 3, 2, 0, 1]
}

test "a backup reads the stripe, and copies nothing if that shows it to be unreadable" {
  var disks = array_of(["ooooo...", "oooooo.."]), tape = Tape([:absent, :absent])
  disks.lose_disk(0)
  for at in 0..2 {
    disks.hide_bad_spot(at, 1)
    tape.work_on(edit disks, at)
  }

  expect disks.stripes.map(sketch_of) == ["mxooo...", "mxoooo.."]
  expect tape.backups == [:absent, :current]
  expect tape.is_gone_for_good(disks.stripes, 0) and tape.queue(disks.stripes, Set()).is_empty()
}

test "a restore waits until there are enough disks to write to" {
  var disks = array_of(["ooooo..."]), tape = Tape([:outdated])
  disks.lose_disk(0)
  disks.lose_disk(1)
  expect tape.queue(disks.stripes, Set()).is_empty() and not tape.is_gone_for_good(disks.stripes, 0)

  disks.replace_disk(1)
  tape.work_on(edit disks, 0)
  expect disks.stripes.map(sketch_of) == ["moooo..."] and tape.backups == [:current]
}

test "a change outdates a copy, and doesn't invent one" {
  var tape = Tape([:current, :absent])
  tape.outdate(0)
  tape.outdate(1)
  expect tape.backups == [:outdated, :absent]
}
