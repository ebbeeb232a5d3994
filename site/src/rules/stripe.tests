import ./helpers { sketch_of, sketched }

fn repaired(sketch: Str) -> Text {
  var subject = sketched(sketch)
  subject.repair()
  sketch_of(subject)
}

test "a stripe is unreadable once it has lost more pieces than it has spares" {
  expect not sketched("mbooo.o.").is_unreadable()
  expect sketched("mbxoo.o.").is_unreadable()
  expect not sketched("moooo...").is_unreadable()
  expect sketched("mooox...").is_unreadable()
}

test "a stripe needs five or six bays" {
  expect Stripe([true, true, true, true, false, false, false, false]) is none
  expect Stripe([true; bay_count]) is none
}

test "a bad spot stays hidden until it's read" {
  var subject = sketched("m?oooo..")
  expect sketch_of(subject) == "mooooo.." and subject.protection() == 1
  subject.read()
  expect sketch_of(subject) == "mxoooo.." and subject.protection() == 0
}

test "a replacement disk protects nothing until the stripe is rebuilt" {
  var subject = sketched("moooo...")
  subject.replace_disk(0)
  expect subject.protection() == 0
  subject.repair()
  expect subject.protection() == 1
}

test "a repair rewrites what it can, and leaves a dead disk's piece missing" {
  expect repaired("b?oooo..") == "oooooo.."
  expect repaired("mxoooo..") == "mooooo.."
}

test "a repair that meets one bad spot too many rebuilds nothing" {
  expect repaired("b??ooo..") == "bxxooo.."
}

test "a hidden bad spot leaves with its disk" {
  var subject = sketched("?oooo...")
  subject.replace_disk(0)
  subject.read()
  expect sketch_of(subject) == "boooo..."
}
