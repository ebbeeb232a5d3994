import ./helpers { file_over, sketched }

test "only the bays under an exposed stripe are fatal" {
  stripes = ["m.oo.oo.", "mo..oooo"].map(sketched)
  expect fatal_bays(file_over(0, 2), stripes, Tape([:current, :absent])) == [2, 3, 5, 6]
}

test "once a file waits for the tape, only the bays under a stripe with no copy are fatal" {
  stripes = ["mxooo...", "moooo...", "m...oooo"].map(sketched)
  file = file_over(0, 3)
  expect fatal_bays(file, stripes, Tape([:current, :outdated, :absent])) == [4, 5, 6, 7]
  expect fatal_bays(file, stripes, Tape([:current, :outdated, :current])).is_empty()
}

test "the files that a disk would take are those that go when it does" (bay: Bay) {
  var stripes = ["moooo...", ".ooooo..", "m...oooo", "mooooo..", "mxooo..."].map(sketched)
  files = [file_over(0, 2), file_over(2, 3), file_over(3, 4)]
  copies = Tape(List.filled(5, tape.Backup.absent))
  expect files_at_risk(files, stripes, copies).map(it => it.id) == [0, 2]

  foretold = files.filter(file => fatal_bays(file, stripes, copies).has(bay))
  for edit each_stripe in stripes { each_stripe.lose_disk(bay) }
  expect foretold == files.filter(file => file_state.fate_of(file, stripes, copies) != :readable)
}

test "a file that's lost for good isn't at risk, whatever its other stripes rest on" {
  stripes = ["mxooo...", "m...oooo"].map(sketched)
  expect files_at_risk([file_over(0, 2)], stripes, Tape([:absent, :absent])).is_empty()
}

test "a file that needs the tape can be listed as at risk, though that isn't its condition" {
  stripes = ["mxooo...", "m...oooo"].map(sketched)
  (file, copies) = (file_over(0, 2), Tape([:current, :absent]))
  expect file_state.condition_of(file, stripes, copies) == :on_tape
  expect files_at_risk([file], stripes, copies) == [file]
}
