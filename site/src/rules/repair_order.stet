// The order of automatic repair. It goes by what's known, since hidden bad spots can't be seen
// here.
import ./stripe { Stripe }

// The position of the stripe to repair next. Of those that tie, it's the leftmost.
pub fn next(stripes: [Stripe]) -> Int? {
  claim (result is none) == not stripes.any(it => it.is_repairable())
  claim if result is some(chosen) {
    0 <= chosen < stripes.size and stripes[chosen].is_repairable() and every other in stripes {
      if other.is_repairable() { stripes[chosen].protection() <= other.protection() }
    }
  }

  queue(stripes).first()
}

// The positions of all the stripes that can be repaired, with the least protected first.
pub fn queue(stripes: [Stripe]) -> List<Int> {
  claim every at in result { 0 <= at < stripes.size }
  claim every at in 0..stripes.size { result.has(at) == stripes[at].is_repairable() }
  claim every later in 0..result.size {
    every earlier in 0..later {
      stripes[result[earlier]].protection() <= stripes[result[later]].protection()
    }
  }

  var waiting = List<Int>()
  for at, candidate in stripes {
    if candidate.is_repairable() { waiting.push(at) }
  }

  waiting.sort_by(at => stripes[at].protection())
  waiting
}
