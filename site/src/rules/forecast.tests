import random
import ./calendar { Shift }
import ./catalog
import ./scenario { Cue }
import ./tape
import ./week { befall, dead_bay, quiet_week, run_until, set_script, set_tape, sound_bay }

test "the forecast comes true while nothing new happens" {
  var played = Week(:kind, 1)
  played.make(:give(:day, :backup, 4))
  expected = work_ahead(played)
  for _ in 0..6 { played.advance() }

  // Three quarters of the stripes lack a piece, so the staff's 60% is 11% slower than it might be.
  expect expected[..6] == [53; 6] and played.history.map(it => it.work) == expected[..6]
}

test "a backup that has caught up slows the staff only for each edit, but the check never ends" {
  var played = Week(:kind, 1)
  unhindered = work_ahead(played)
  played.make(:give(:day, :backup, 10))
  finish = played.finish_time(:backup) else panic("the backup has time to finish")
  expect work_ahead(played)[..finish].sum() == 0

  // By Tuesday noon it has also copied the edits so far. Each later one takes it two whole ticks.
  noon = calendar.tick_at(:tuesday, 12)
  for tick, work in work_ahead(played) {
    is_copying = tick % 12 < 2 and 8 <= calendar.hour_of(tick) <= 20
    if tick >= noon {
      expect work == if is_copying { 0 } else { unhindered[tick] }
    }
  }

  played.make(:give(:day, :check, 10))
  expect returns_after(played, work_ahead(played)) == 0
}

test "an edit that's due just now isn't counted again" {
  var played = Week(:kind, 1)
  played.make(:give(:day, :backup, 10))
  ten = calendar.tick_at(:wednesday, 10)
  while played.now < ten - 1 { played.advance() }
  expect played.queue(:backup).is_empty() and work_ahead(played)[1] == 0

  played.advance()
  expect played.queue(:backup).is_empty() and work_ahead(played)[..12].all(work => work > 0)
}

test "a rebuilt stripe goes on slowing the staff if it has a piece on a dead disk" {
  // The spare goes into bay 1, so the 72 stripes that use disk 8 stay 11% slow.
  var played = Week(:busy, 1)
  played.make(:replace_disk(0))
  ahead = hindrances_ahead(played)
  expect ahead.last()?.drag == 14 and ahead[0].drag == 11
  expect ahead[0].blocked > 0 and ahead.all(it => it.blocked == ahead[0].blocked)
}

// A week that goes just as the forecast supposes. No bad spot is hidden, and every two hours the
// staff edit a stripe whose copy is up to date.
fn routine_week(uncopied: Int) -> Week {
  var week = quiet_week()
  set_tape(edit week, List.filled_by(catalog.stripe_count, at => {
    if at < catalog.stripe_count - uncopied { tape.Backup.current } else { :absent }
  }))

  var edits = List<Cue>()
  for day in calendar.Day.all {
    for hour in 8..=20 by 2 {
      edit_at = calendar.tick_at(day, hour)
      edits.push(Cue { tick: edit_at, happening: :edited(edits.size) })
    }
  }

  set_script(edit week, edits)
  week
}

test "the forecast comes true to the tick in a week that goes as it supposes" (seed: u32) {
  set_time_limit(2m)
  var rng = random.new(seed)
  var week = routine_week(rng.below(60))

  // Bad spots give the rebuild work even if the dead disk stays in.
  for at, subject in copy week.array.stripes {
    if subject.protection() == 0 or rng.below(4) > 0 { continue }
    befall(edit week, :bad_spot(at, sound_bay(week, at)))
    befall(edit week, :opened(at))
  }

  if rng.below(3) > 0 { week.make(:replace_disk(dead_bay(week))) }
  for _ in 0..8 {
    week.make(:give(Shift.all[rng.below(2)], Job.all[rng.below(3)], rng.below(11)))
  }

  run_until(edit week, rng.below(calendar.deadline))
  for _ in 0..rng.below(8) { week.make(:hurry(rng.below(catalog.files.size), true)) }
  (from, expected) = (week.now, work_ahead(week))
  returns = returns_after(week, expected)

  run_until(edit week, calendar.deadline)
  expect week.history[from..].map(it => it.work) == expected
  expect week.books.returns_filed() == returns
}
