import ./helpers { sketched }

fn standing_of(sketches: [Str]) -> Standing { standing(sketches.map(sketched)) }

test "a file is as safe as its weakest stripe" {
  expect standing_of(["oooooo..", "ooooo..."]) == :whole
  expect standing_of(["oooooo..", "booooo.."]) == :weakened
  expect standing_of(["booooo..", "boooo..."]) == :at_risk
  expect standing_of(["boooo...", "bxooo..."]) == :unreadable
}

expect standing_of(["b?oooo.."]) == :weakened

test "only the bays under an exposed stripe are fatal" {
  stripes = ["m.oo.oo.", "mo..oooo"].map(sketched)
  expect fatal_bays(file_over(0, 2), stripes, Tape([:current, :absent])) == [2, 3, 5, 6]
}

test "once a file waits for the tape, only the bays under a stripe with no copy are fatal" {
  stripes = ["mxooo...", "moooo...", "m...oooo"].map(sketched)
  file = file_over(0, 3)
  expect fatal_bays(file, stripes, Tape([:current, :outdated, :absent])) == [4, 5, 6, 7]
  expect fatal_bays(file, stripes, Tape([:current, :outdated, :current])).is_empty()
}

fn file_over(start: Size, end: Size) -> OfficeFile {
  OfficeFile { id: start, name: "", about: "", use: :working, spare: 2, start, end }
}

test "the files that a disk would take are those that go when it does" (bay: Bay) {
  var stripes = ["moooo...", ".ooooo..", "m...oooo", "mooooo..", "mxooo..."].map(sketched)
  files = [file_over(0, 2), file_over(2, 3), file_over(3, 4)]
  copies = Tape(List.filled(5, tape.Backup.absent))
  expect files_at_risk(files, stripes, copies).map(it => it.id) == [0, 2]

  foretold = files.filter(file => fatal_bays(file, stripes, copies).has(bay))
  for edit each_stripe in stripes { each_stripe.lose_disk(bay) }
  expect foretold == files.filter(file => standing(file.stripes_in(stripes)) == :unreadable)
}

test "a file that's lost for good isn't at risk, whatever its other stripes rest on" {
  stripes = ["mxooo...", "m...oooo"].map(sketched)
  expect files_at_risk([file_over(0, 2)], stripes, Tape([:absent, :absent])).is_empty()
}
