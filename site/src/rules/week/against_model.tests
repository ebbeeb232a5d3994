// Whole generated weeks, compared after every tick and move with the model in plain_week.tests.
import random
import ../alarm { Alarm }
import ../calendar { Shift }
import ../catalog
import ../file_state { Fate }
import ../forecast
import ../journal { Event, Reader }
import ../losses { Losses }
import ../office
import ../plain_week { PlainStripe, PlainWeek }
import ../plan { Job }
import ../scenario { Scenario }
import ../stripe { Bay, bay_count }
import ../week { Sample, Week, dead_bay, events_since, extra_mishaps, set_script, sound_pieces }

// The log's last word on each file is the truth, and it never repeats itself.
fn expect_true_log(week: Week) {
  var declared = List.filled(catalog.files.size, Fate.readable)
  for place, entry in week.journal {
    expect entry.id == place
    :file_became(id, fate) = entry.event else continue
    expect fate != declared[id]
    declared[id] = fate
  }

  expect declared == week.fates
}

// Each new disk gets one line, just when no stripe that can be read is still blank on it.
fn expect_rebuilds_logged(week: Week) {
  var is_filling = [false; bay_count]
  for entry in week.journal {
    if entry.event is :disk_replaced(bay) { is_filling[bay] = true }
    :disk_rebuilt(bay) = entry.event else continue
    expect is_filling[bay]
    is_filling[bay] = false
  }

  for bay in 0..bay_count {
    expect is_filling[bay]
      == week.array.stripes.any(it => it.pieces[bay] == :blank and sound_pieces(it) >= 4)
  }
}

fn expect_agreement(week: Week, plain: PlainWeek) {
  for at, real in week.array.stripes {
    expect plain.stripes[at] == PlainStripe {
      cells: plain_week.cells_of(real),
      backup: week.tape.backups[at],
      is_pinned: week.pinned.has(at),
      is_hurried: week.hurried.has(at),
      read_at: week.last_read[at],
    }
  }

  expect (week.now, week.array.disks, week.spare_due) == (plain.now, plain.disks, plain.spare_due)
  expect week.queue(:rebuild) == plain.repairs()
  expect week.fates == catalog.files.map(file => plain.fate_of(file))
  for file in catalog.files { expect week.post_mortem(file) == plain.post_mortem(file) }
  expect_true_log(week)
  expect_rebuilds_logged(week)
  logged = week.journal.filter(it => it.event is not :file_became(..) | :disk_rebuilt(_))
  expect logged.map(it => (it.tick, it.event)) == plain.log

  // All that the staff have done has gone toward returns, or toward changes that were lost.
  expect week.books.work - week.books.rework
    == week.history.sum(it => it.work) - 125 * plain.outdated_restores
}

fn expect_same_forecast(week: Week, plain: PlainWeek) {
  tenths = Shift.all.map(shift => Job.all.map(job => Int(week.plan.during(shift).shares_for(job))))
  outlooks = plain.forecast(tenths[Int(Shift.day)], tenths[Int(Shift.night)])
  blocked = office.hindrance(week.array.stripes).blocked
  expect forecast.work_ahead(week) == List.filled_by(outlooks.size, step => {
    held_back = office.Hindrance { drag: 15 * outlooks[step].slow_stripes / 96, blocked }
    office.work_done(week.now + step, outlooks[step].left_over, held_back)
  })
}

fn advance_both(edit week: Week, edit plain: PlainWeek) {
  planned = week.plan.during(calendar.shift_of(week.now))
  (began, held_back) = (week.now, office.hindrance(week.array.stripes))
  at_risk = catalog.files.filter(file => plain.is_at_risk(file))
  expect week.files_at_risk() == at_risk
  before = week.fates
  left_over = plain.advance(Job.all.map(job => Int(planned.shares_for(job))))
  week.advance()
  expect week.alarm == Alarm { disks: disk_news(plain), files: losses_since(before, plain) }
  expect week.history.last()
    == Sample { work: office.work_done(began, left_over, held_back), at_risk: at_risk.size }
}

// What the model's last tick gives the technician to decide about a disk.
fn disk_news(plain: PlainWeek) -> List<Event> {
  if plain.now == calendar.deadline { return [] }
  wants_a_spare = plain.disks.has(:dead) or plain.disks.has(:clicking)
  plain.log.filter(it => it.0 == plain.now).map(it => it.1).filter(event => {
    event is :disk_clicking(_) | :disk_failed(_) or (event == :spare_arrived and wants_a_spare)
  })
}

// The files that have come to each of the two fates, by the model.
fn losses_since(before: [Fate], plain: PlainWeek) -> Losses {
  changed = catalog.files.filter(file => plain.fate_of(file) != before[file.id])
  Losses {
    gone: changed.filter(file => plain.fate_of(file) == :gone),
    on_tape: changed.filter(file => plain.fate_of(file) == :on_tape),
  }
}

// The files that the warning names are those whose fate the pull changes.
fn pull_in_both(edit week: Week, edit plain: PlainWeek, bay: Bay) {
  (warned, before, has_spare) = (week.losses_without(bay), week.fates, plain.spare_due is none)
  week.make(:replace_disk(bay))
  plain.replace_disk(bay)
  if has_spare { expect warned == losses_since(before, plain) }
}

// Mostly it's a dead disk that's replaced, but now and then it's one that works.
fn move_at_random(edit week: Week, edit plain: PlainWeek, edit rng: random.Rng) {
  match rng.below(100) {
    0 => pull_in_both(edit week, edit plain, rng.below(bay_count))
    1..=9 => if week.array.disks.has(:dead) { pull_in_both(edit week, edit plain, dead_bay(week)) }
    10..=19 => week.make(:give(Shift.all[rng.below(2)], Job.all[rng.below(3)], rng.below(11)))
    20..=24 => {
      (file, is_pinned) = (catalog.files[rng.below(catalog.files.size)], rng.below(2) == 0)
      week.make(:pin(file.id, is_pinned))
      plain.pin(file, is_pinned)
    }
    25..=29 => {
      (file, is_hurried) = (catalog.files[rng.below(catalog.files.size)], rng.below(2) == 0)
      week.make(:hurry(file.id, is_hurried))
      plain.hurry(file, is_hurried)
    }
    else => return
  }

  expect_agreement(week, plain)
}

fn play_beside_the_model(chosen: Scenario, number: Int, seed: Int) -> (Week, PlainWeek) {
  var rng = random.new(seed)
  var week = Week(chosen, number), plain = PlainWeek(scenario.set_up(chosen, number))
  plain.script += extra_mishaps(edit rng)
  set_script(edit week, plain.script)
  expect_agreement(week, plain)
  while not week.is_over() {
    move_at_random(edit week, edit plain, edit rng)
    advance_both(edit week, edit plain)
    expect_agreement(week, plain)

    // Each forecast is a walk to Friday, so this tries one every few hours, at all times of day.
    if (week.now + seed) % 35 == 0 { expect_same_forecast(week, plain) }
  }

  (week, plain)
}

test "a whole week agrees with the plain model" (
  chosen: Scenario,
  number: scenario.WeekNumber,
  seed: u32,
) {
  set_time_limit(2m)
  _ = play_beside_the_model(chosen, number, seed)
}

test "the model's weeks are eventful enough for their agreement to mean something" {
  played = [1, 2, 3, 4].map(seed => play_beside_the_model(:busy, seed, seed))
  events = played.flat_map(((week, _)) => events_since(week, 0))
  expect Reader.all.all(
    reader => events.any(it => it is :bad_spot_found(_, _, by_whom) and by_whom == reader)
  )
  expect Fate.all.all(fate => events.any(it => it is :file_became(_, became) and became == fate))
  expect events.any(it => it is :disk_rebuilt(_))
    and played.any(((_, plain)) => plain.outdated_restores > 0)

  causes = played
    .flat_map(((week, _)) => catalog.files.flat_map(file => week.post_mortem(file)))
    .flat_map(lost => lost.pieces.map(piece => piece.cause))
  expect causes.has(:disk(:failed)) and causes.has(:disk(:pulled)) and causes.has(:bad_spot(none))
}
