// Helpers for the tests in week/, and for others that need to stage a week.
import random

pub fn dead_bay(week: Week) -> Bay {
  Bay.of(week.array.disks.find(:dead) else -1) else panic("no disk is dead")
}

pub fn run_until(edit week: Week, tick: Int) {
  while week.now < tick { week.advance() }
}

fn pieces_in(week: Week, state: stripe.Piece) -> Int {
  week.array.stripes.sum(it => it.pieces.count(piece => piece == state))
}

pub fn sound_bay(week: Week, at: Int) -> Bay {
  Bay.of(week.array.stripes[at].pieces.find(:sound) else -1) else panic("no piece is sound")
}

pub fn sound_pieces(subject: Stripe) -> Int { subject.pieces.count(piece => piece == :sound) }

pub fn events_since(week: Week, seen: Int) -> List<Event> {
  week.journal[seen..].map(it => it.event)
}

// A week with its usual dead disk, in which no bad spot is hidden and nothing more is to happen.
pub fn quiet_week() -> Week {
  var week = Week(:kind, 1)
  week.script = []
  for at in 0..catalog.stripe_count { week.array.read(at) }
  while week.array.repair_next(Set()) is not none {}
  week
}

// A scenario's own mishaps seldom meet. These crowd onto a few stripes, among them the first and
// the last, and strike any bay at any time.
pub fn extra_mishaps(edit rng: random.Rng) -> List<Cue> {
  var cues = List<Cue>()
  for tick in 1..=calendar.deadline {
    at = [0, 1, 7, 8, 15, 94, 95][rng.below(7)]
    bay = Bay(rng.below(bay_count))
    happening: Happening = match rng.below(300) {
      0 => :clicking(bay)
      1..=9 => :failure(bay)
      10..=69 => :bad_spot(at, bay)
      70..=99 => :edited(at)
      else => continue
    }

    cues.push(Cue { tick, happening })
  }

  cues
}

// Only the week's own tests can reach its private parts, so the others go through these three.
pub fn set_script(edit week: Week, script: [Cue]) { week.script = script }

pub fn set_tape(edit week: Week, backups: [tape.Backup]) { week.tape = Tape(backups) }

pub fn befall(edit week: Week, happening: Happening) { week.undergo(happening) }
