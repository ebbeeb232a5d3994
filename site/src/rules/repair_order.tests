import ./helpers { sketched }

fn queue_of(sketches: [Str], hurried: List<Int> = []) -> List<Int> {
  queue(sketches.map(sketched), Set.of(hurried))
}

test "the least protected come first, and ties go from left to right" {
  expect queue_of(["booooo..", "bxoooo..", "oooooo..", "boooo...", "xooooo.."]) == [1, 3, 0, 4]
}

test "a hidden bad spot doesn't move a stripe up" {
  expect queue_of(["booooo..", "b?oooo.."]) == [0, 1]
}

test "a stripe doesn't queue if it's unreadable, or has no disk to be rebuilt onto" {
  expect queue_of(["bxooo...", "moooo...", "mxoooo.."]) == [2]
  expect next([], Set()) is none
}

test "a hurried stripe passes those that are as well protected, and none that's less so" {
  sketches = ["booooo..", "bxoooo..", "booooo..", "boooo...", "xooooo.."]
  expect queue_of(sketches, hurried: [4]) == [1, 3, 4, 0, 2]
  expect queue_of(sketches, hurried: [3]) == [3, 1, 0, 2, 4]
  expect queue_of(sketches, hurried: [4, 3, 2]) == [3, 1, 2, 4, 0]
  expect queue_of(sketches, hurried: [4, 3, 2, 1, 0]) == queue_of(sketches)
}

test "hurrying a stripe doesn't queue it if it's whole, unreadable or waiting for a disk" {
  expect queue_of(["oooooo..", "bxooo...", "moooo...", "booooo.."], hurried: [0, 1, 2]) == [3]
}
