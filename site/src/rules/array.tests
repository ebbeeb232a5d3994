import ./helpers { array_of, sketch_of }

fn small_array() -> DiskArray { array_of(["oooooo..", "..oooooo", "ooooo..."]) }

test "there's nothing to repair until a dead disk has been replaced" {
  var disks = small_array()
  disks.lose_disk(0)
  expect disks.stripes.map(sketch_of) == ["mooooo..", "..oooooo", "moooo..."]
  expect disks.repair_next(Set()) is none
}

test "a replacement is filled a stripe at a time, the most exposed first" {
  var disks = small_array()
  disks.lose_disk(2)
  disks.replace_disk(2)
  expect disks.repair_next(Set()) == 2
  expect disks.stripes.map(sketch_of) == ["oobooo..", "..booooo", "ooooo..."]
}

test "a second failure takes only the stripes that the rebuild hadn't reached" {
  var disks = small_array()
  disks.replace_disk(2)
  _ = disks.repair_next(Set())
  _ = disks.repair_next(Set())
  disks.lose_disk(3)
  disks.lose_disk(5)
  expect disks.stripes.map(it => it.is_unreadable()) == [false, true, false]
}

test "a read that finds a bad spot moves its stripe to the front" {
  var disks = small_array()
  disks.replace_disk(5)
  disks.hide_bad_spot(1, 7)
  expect repair_order.next(disks.stripes, Set()) == 0
  disks.read(1)
  expect disks.repair_next(Set()) == 1
}
