// The order of automatic repair. It goes by what's known, since hidden bad spots can't be seen
// here. `hurried` has the positions of the stripes that the technician wants rebuilt sooner, which
// only ever settles a tie.
import ./stripe { Stripe }

// The position of the stripe to repair next.
pub fn next(stripes: [Stripe], hurried: Set<Int>) -> Int? {
  claim (result is none) == not stripes.any(it => it.is_repairable())
  claim if result is some(chosen) { is_first(chosen, stripes, hurried) }

  queue(stripes, hurried).first()
}

// This stripe can be repaired, and goes before any other that can.
pub spec fn is_first(chosen: Int, stripes: [Stripe], hurried: Set<Int>) -> Bool {
  0 <= chosen < stripes.size
    and stripes[chosen].is_repairable()
    and every other in 0..stripes.size {
      if other != chosen and stripes[other].is_repairable() {
        goes_before(chosen, other, stripes, hurried)
      }
    }
}

// The less protected goes first. Of two that tie, it's the hurried one, or else the one on the
// left.
spec fn goes_before(one: Int, other: Int, stripes: [Stripe], hurried: Set<Int>) -> Bool {
  stripes[one].protection() < stripes[other].protection()
    or (stripes[one].protection() == stripes[other].protection()
      and if hurried.has(one) == hurried.has(other) { one < other } else { hurried.has(one) })
}

// The positions of all the stripes that can be repaired, with the least protected first.
pub fn queue(stripes: [Stripe], hurried: Set<Int>) -> List<Int> {
  claim every at in result { 0 <= at < stripes.size }
  claim every at in 0..stripes.size { result.has(at) == stripes[at].is_repairable() }
  claim every later in 0..result.size {
    every earlier in 0..later {
      goes_before(result[earlier], result[later], stripes, hurried)
    }
  }

  // Whatever is hurried, no stripe ever waits behind one that's safer.
  claim every later in 0..result.size {
    every earlier in 0..later {
      stripes[result[earlier]].protection() <= stripes[result[later]].protection()
    }
  }

  var waiting = List<Int>()
  for at, candidate in stripes {
    invariant every later in 0..waiting.size {
      waiting[later] < at and every earlier in 0..later { waiting[earlier] < waiting[later] }
    }

    if candidate.is_repairable() { waiting.push(at) }
  }

  waiting.sort_by(at => (stripes[at].protection(), not hurried.has(at)))
  waiting
}
