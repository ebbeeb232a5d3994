import ./helpers { sketched }

const by_the_check = Finding { reader: :check, tick: 20 }

test "the week begins with a disk that has just failed, and spots from before Monday" {
  expect Harms.on_monday(sketched("m?oooo..")).pieces[..3]
    == [:disk_went(:failed, 0, none), :hidden_spot(before_monday), :unharmed]
}

test "a piece keeps the first thing that took it" {
  var harms = Harms.on_monday(sketched("mooooo.."))
  for tick in [10, 15] { harms.hide_bad_spot(1, tick) }
  harms.read(by_the_check)
  harms.read(Finding { reader: :staff, tick: 25 })
  harms.hide_bad_spot(2, 30)
  for bay in [0, 1, 2, 3, 7] { harms.lose_disk(bay, :pulled, 40) }
  for bay in [0, 3, 7] { harms.hide_bad_spot(bay, 50) }
  expect harms.pieces == [
    :disk_went(:failed, 0, none),
    :found_spot(10, by_the_check),
    :disk_went(:pulled, 40, 30),
    :disk_went(:pulled, 40, none),
    :unharmed,
    :unharmed,
    :unused,
    :unused,
  ]
}

test "a piece that has been mended starts afresh, and one on a dead disk doesn't" {
  var harms = Harms.on_monday(sketched("m?oooo.."))
  harms.read(by_the_check)
  harms.forget_mended(sketched("mooooo.."))
  harms.lose_disk(1, :failed, 40)
  expect harms.pieces[..2] == [:disk_went(:failed, 0, none), :disk_went(:failed, 40, none)]
}
