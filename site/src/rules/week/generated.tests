// Generated weeks, in which the brief's three rules are checked directly at every tick.
import ../calendar { Shift }
import ../catalog
import ../plan { Job, Shares }
import ../stripe { Bay, Stripe, bay_count }
import ../tape
import ../week { Week, sound_pieces }

type Hours = Int where 0 <= it <= 30

type Turn {
  pull: Bay?,
  shift: Shift,
  job: Job,
  shares: Shares,
  hours: Hours,
  hurry: catalog.FileId? = none,
}

// The files that the journal has declared unreadable, and not taken back.
fn declared_unreadable(week: Week) -> List<Int> {
  var declared = Set<Int>()
  for entry in week.journal {
    :file_became(id, fate) = entry.event else continue
    if fate == :readable { declared.swap_remove(id) } else { declared.add(id) }
  }

  catalog.files.map(it => it.id).filter(id => declared.has(id))
}

// No stripe may be repaired while a less protected one waits for a rewrite. One that has too few
// good pieces can only have been restored, even if the tape's own read is what showed that.
fn check_repairs(before: [Stripe], after: [Stripe]) {
  for at, was in before {
    if sound_pieces(after[at]) <= sound_pieces(was) { continue }
    var really = was
    really.read()
    if sound_pieces(really) < 4 { continue }
    for other, waiting in before {
      is_passed_over = after[other] == waiting and waiting.is_repairable()
      if is_passed_over { expect sound_pieces(waiting) >= sound_pieces(was) }
    }
  }
}

// A piece is written only onto a working disk, from four others or from a copy on tape. Any stripe
// that's written is made as whole as it can be, and a tick is too short to write more than two.
fn check_gains(before: [Stripe], copies: [tape.Backup], after: Week) {
  var written = 0
  for at, was in before {
    pieces = after.array.stripes[at].pieces
    gained = List
      .filled_by(bay_count, bay => bay)
      .filter(bay => pieces[bay] == :sound and was.pieces[bay] != :sound)
    if gained.is_empty() { continue }
    written += 1
    var really = was
    really.read()
    expect sound_pieces(really) >= 4 or copies[at] != :absent
    expect gained.all(bay => was.pieces[bay] is :blank | :bad_spot) and not pieces.has(:blank)
  }

  expect written <= 2
}

fn check_turns(seed: Int, turns: [Turn]) -> Week {
  var week = Week(:cursed, seed)
  for turn in turns {
    if turn.pull is some(bay) and week.can_replace_disk() {
      week.make(:replace_disk(bay))
      expect week.array.stripes.all(it => it.pieces[bay] != :sound)
    }

    week.make(:give(turn.shift, turn.job, turn.shares))
    if turn.hurry is some(id) { week.make(:hurry(id, true)) }
    for _ in 0..turn.hours * 6 {
      (before, copies) = (week.array.stripes, week.tape.backups)
      week.advance()
      check_repairs(before, week.array.stripes)
      check_gains(before, copies, week)
      short = catalog.files.filter(file => {
        file.stripes_in(week.array.stripes).any(it => sound_pieces(it) < 4)
      })

      expect declared_unreadable(week) == short.map(it => it.id)
    }
  }

  week
}

test "the rules hold at every tick, whatever the technician does" (seed: u8, turns: [Turn; 4]) {
  set_time_limit(2m)
  _ = check_turns(seed, turns)
}

test "a backup that finds a stripe unreadable restores it at once, ahead of the rebuild's order" {
  week = check_turns(227, [
    Turn { pull: 6, shift: :day, job: :backup, shares: 5, hours: 0 },
    Turn { pull: none, shift: :night, job: :backup, shares: 7, hours: 28 },
  ])

  fates = week.journal.filter(it => it.tick == 166 and it.event is :file_became(..))
  expect fates.map(it => it.event) == [:file_became(19, :on_tape), :file_became(19, :readable)]
}
