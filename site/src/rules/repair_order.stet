// The order of automatic repair. It goes by what's known, since hidden bad spots can't be seen
// here.
import ./stripe { Stripe }

// The position of the stripe to repair next. Of those that tie, it's the leftmost.
pub fn next(stripes: [Stripe]) -> Int? {
  claim (result is none) == not stripes.any(it => it.is_repairable())
  claim if result is some(chosen) { is_first(chosen, stripes) }

  queue(stripes).first()
}

// This stripe can be repaired, and any other that can is better protected, or ties and is to its
// right.
pub spec fn is_first(chosen: Int, stripes: [Stripe]) -> Bool {
  0 <= chosen < stripes.size
    and stripes[chosen].is_repairable()
    and every other in 0..stripes.size {
      if other != chosen and stripes[other].is_repairable() { goes_before(chosen, other, stripes) }
    }
}

spec fn goes_before(one: Int, other: Int, stripes: [Stripe]) -> Bool {
  stripes[one].protection() < stripes[other].protection()
    or (stripes[one].protection() == stripes[other].protection() and one < other)
}

// The positions of all the stripes that can be repaired, with the least protected first.
pub fn queue(stripes: [Stripe]) -> List<Int> {
  claim every at in result { 0 <= at < stripes.size }
  claim every at in 0..stripes.size { result.has(at) == stripes[at].is_repairable() }
  claim every later in 0..result.size {
    every earlier in 0..later { goes_before(result[earlier], result[later], stripes) }
  }

  var waiting = List<Int>()
  for at, candidate in stripes {
    invariant every later in 0..waiting.size {
      waiting[later] < at and every earlier in 0..later { waiting[earlier] < waiting[later] }
    }

    if candidate.is_repairable() { waiting.push(at) }
  }

  waiting.sort_by(at => stripes[at].protection())
  waiting
}
