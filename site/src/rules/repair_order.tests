import ./helpers { sketched }

fn queue_of(sketches: [Str]) -> List<Int> { queue(sketches.map(sketched)) }

test "the least protected come first, and ties go from left to right" {
  expect queue_of(["booooo..", "bxoooo..", "oooooo..", "boooo...", "xooooo.."]) == [1, 3, 0, 4]
}

test "a hidden bad spot doesn't move a stripe up" {
  expect queue_of(["booooo..", "b?oooo.."]) == [0, 1]
}

test "a stripe doesn't queue if it's unreadable, or has no disk to be rebuilt onto" {
  expect queue_of(["bxooo...", "moooo...", "mxoooo.."]) == [2]
  expect next([]) is none
}
