import random
import ./forecast
import ./plain_week { PlainStripe, PlainWeek }
import ./stripe { Stripe }

fn dead_bay(week: Week) -> Bay {
  Bay.of(week.array.disks.find(:dead) else -1) else panic("no disk is dead")
}

fn run_until(edit week: Week, tick: Int) {
  while week.now < tick { week.advance() }
}

fn pieces_in(week: Week, state: stripe.Piece) -> Int {
  week.array.stripes.sum(it => it.pieces.count(piece => piece == state))
}

fn sound_bay(week: Week, at: Int) -> Bay {
  Bay.of(week.array.stripes[at].pieces.find(:sound) else -1) else panic("no piece is sound")
}

fn events_since(week: Week, seen: Int) -> List<Event> { week.journal[seen..].map(it => it.event) }

// A week with its usual dead disk, in which no bad spot is hidden and nothing more is to happen.
fn quiet_week() -> Week {
  var week = Week(:kind, 1)
  week.script = []
  for at in 0..catalog.stripe_count { week.array.read(at) }
  while week.array.repair_next(Set()) is not none {}
  week
}

test "a rebuild does one stripe for each 14 shares, and ends when it said it would" {
  var week = Week(:kind, 1)
  bay = dead_bay(week)
  missing = pieces_in(week, :missing)
  week.make(:replace_disk(bay))
  week.make(:give(:day, :rebuild, 7))
  run_until(edit week, 11)
  expect pieces_in(week, :blank) == missing - 5

  week.make(:give(:day, :rebuild, 10))
  week.make(:give(:night, :rebuild, 10))
  run_until(edit week, 90)
  finish = week.finish_time(:rebuild) else panic("the rebuild has time to finish")
  run_until(edit week, finish - 1)
  expect week.queue(:rebuild).size == 1
  week.advance()
  expect pieces_in(week, :blank) == 0
  expect week.journal.count(it => it.event == :disk_rebuilt(bay)) == 1
}

test "the rebuild logs the bad spot that it finds, mends it, and notes when it read the stripe" {
  var week = quiet_week()
  week.make(:replace_disk(dead_bay(week)))
  week.make(:give(:day, :rebuild, 7))
  while week.array.stripes[week.queue(:rebuild)[0]].protection() == 0 { week.advance() }
  at = week.queue(:rebuild)[0]
  bay = sound_bay(week, at)
  week.undergo(:bad_spot(at, bay))
  seen = week.journal.size
  expect week.last_read[at] is none

  run_until(edit week, week.now + 2)
  expect events_since(week, seen) == [:bad_spot_found(at, bay, :rebuild)]
  expect week.last_read[at] == week.now and week.array.stripes[at].lost_count() == 0
}

test "a rebuild that meets one bad spot too many declares the file lost, and repairs no other" {
  var week = quiet_week()
  week.make(:replace_disk(dead_bay(week)))
  week.make(:give(:day, :rebuild, 7))
  at = week.queue(:rebuild).first_where(it => week.tape.backups[it] == :absent) else -1
  while week.queue(:rebuild)[0] != at { week.advance() }
  bay = sound_bay(week, at)
  week.undergo(:bad_spot(at, bay))
  (seen, blank) = (week.journal.size, pieces_in(week, :blank))

  run_until(edit week, week.now + 2)
  expect events_since(week, seen)
    == [:bad_spot_found(at, bay, :rebuild), :file_became(catalog.file_of(at).id, :gone)]
  expect pieces_in(week, :blank) == blank
}

test "the log says that a disk's rebuild is over even if its last stripe is lost instead" {
  var week = quiet_week()
  bay = dead_bay(week)
  week.make(:replace_disk(bay))
  week.make(:give(:day, :rebuild, 7))
  while week.queue(:rebuild).size > 1 { week.advance() }
  last = week.queue(:rebuild)[0]
  for spoiled in 0..bay_count { week.undergo(:bad_spot(last, spoiled)) }

  while not week.queue(:rebuild).is_empty() { week.advance() }
  expect week.array.stripes[last].pieces[bay] == :blank
  expect week.journal.count(it => it.event == :disk_rebuilt(bay)) == 1
}

test "the closing audit reads every stripe, and logs what it finds in each" {
  var week = quiet_week(), hidden = List<Event>()
  run_until(edit week, calendar.deadline - 1)
  for at in 0..catalog.stripe_count {
    bay = sound_bay(week, at)
    week.undergo(:bad_spot(at, bay))
    hidden.push(:bad_spot_found(at, bay, :audit))
  }

  seen = week.journal.size
  week.advance()
  expect events_since(week, seen).filter(it => it is :bad_spot_found(..)) == hidden
  expect week.last_read.all(tick => tick == calendar.deadline)
}

test "a bad spot that was coming to a bay spares the replacement in it" {
  is_replaced = each(false, true)
  var week = quiet_week()
  at = catalog.files[0].start
  bay = sound_bay(week, at)
  if is_replaced {
    week.make(:replace_disk(bay))
    week.make(:give(:day, :rebuild, 10))
    while week.array.stripes[at].pieces[bay] == :blank { week.advance() }
  }

  week.undergo(:bad_spot(at, bay))
  week.undergo(:opened(at))
  expect week.array.stripes[at].pieces[bay]
    == if is_replaced { stripe.Piece.sound } else { :bad_spot }
}

test "the one spare can't be used twice, and the next takes 26 hours" {
  var week = Week(:kind, 1)
  week.make(:replace_disk(0))
  week.make(:replace_disk(1))
  expect week.array.disks.count(disk => disk == :replacement) == 1
  run_until(edit week, 26 * 6 - 1)
  expect not week.can_replace_disk()
  week.advance()
  expect week.can_replace_disk()
}

test "a pass of the check finds every old bad spot" {
  var week = Week(:busy, 2)
  week.make(:give(:day, :rebuild, 0))
  week.make(:give(:day, :check, 8))
  run_until(edit week, 48)
  expect pieces_in(week, :bad_spot) == Scenario.busy.old_spots
  expect week.journal.count(it => it.event is :bad_spot_found(..)) == Scenario.busy.old_spots
}

test "a job with nothing to do doesn't slow the staff" {
  var week = Week(:kind, 1)
  week.make(:give(:day, :rebuild, 10))
  expect week.split_in_use(:day).left_over() == 10
  week.make(:replace_disk(dead_bay(week)))
  week.advance()
  expect week.books.work == 0
}

test "a disk that's replaced while it clicks doesn't go on to fail" {
  var week = Week(:busy, 3)
  while not week.array.disks.has(:clicking) { week.advance() }
  week.make(:replace_disk(Bay(week.array.disks.find(:clicking) else -1)))
  run_until(edit week, calendar.deadline)
  expect week.journal.count(it => it.event is :disk_failed(_)) == 1
}

test "the staff's changes outdate the tape's copy" {
  var week = Week(:kind, 1)
  week.back_up(0)
  week.undergo(:opened(0))
  expect week.tape.backups[0] == :current
  week.undergo(:edited(0))
  expect week.tape.backups[0] == :outdated
}

test "the staff can't change a stripe that's unreadable, even if their own read is what shows it" {
  was_known = each(false, true)
  var week = quiet_week()
  week.back_up(0)
  for bay in 0..bay_count { week.undergo(:bad_spot(0, bay)) }
  if was_known { week.undergo(:opened(0)) }
  week.undergo(:edited(0))
  expect week.fates[0] == :on_tape and week.tape.backups[0] == :current
}

test "a restore costs the staff a return's work only if the copy was outdated" {
  is_outdated = each(false, true)
  var week = Week(:kind, 1)
  week.back_up(0)
  if is_outdated { week.undergo(:edited(0)) }
  for bay in 0..bay_count { week.undergo(:bad_spot(0, bay)) }
  week.undergo(:opened(0))
  expect week.fates[0] == :on_tape

  // One of the sixteen working files is unreadable.
  expect office.hindrance(week.array.stripes).blocked == 6
  week.back_up(0)
  expect week.fates[0] == :readable and week.books.rework == if is_outdated { 125 } else { 0 }
}

test "an unreadable archive holds nobody up" {
  var week = quiet_week()
  at = catalog.files[2].start
  for bay in 0..bay_count { week.undergo(:bad_spot(at, bay)) }
  week.undergo(:opened(at))
  expect catalog.files[2].use == :archive and week.fates[2] != :readable
  expect office.hindrance(week.array.stripes).blocked == 0
}

test "a file that waits for the tape is declared lost once a stripe with no copy goes too" {
  var week = quiet_week()
  week.tape = Tape(List.filled(catalog.stripe_count, tape.Backup.absent))
  week.back_up(0)
  seen = week.journal.size
  for at in 0..2 {
    for bay in 0..bay_count { week.undergo(:bad_spot(at, bay)) }
    week.undergo(:opened(at))
  }

  // Getting the first stripe back doesn't bring back the file.
  week.back_up(0)
  expect not week.array.stripes[0].is_unreadable()
  expect events_since(week, seen).filter(it => it is :file_became(..))
    == [:file_became(0, :on_tape), :file_became(0, :gone)]
}

test "a file that a tick has just restored is a new loss again if a pull takes it" {
  var week = quiet_week()
  week.back_up(0)
  for bay in 0..bay_count { week.undergo(:bad_spot(0, bay)) }
  week.undergo(:opened(0))
  week.make(:give(:day, :backup, 10))
  while week.fates[0] == :on_tape { week.advance() }
  expect week.new_losses.is_empty()

  while week.array.stripes[0].protection() > 0 {
    week.undergo(:bad_spot(0, sound_bay(week, 0)))
    week.undergo(:opened(0))
  }

  week.make(:replace_disk(sound_bay(week, 0)))
  expect week.fates[0] == :on_tape and week.new_losses.on_tape.has(catalog.files[0])
}

test "a hurried file's stripe that needs repair only later moves up then, unless it's been cleared" {
  is_cleared = each(false, true)
  var week = quiet_week()
  week.make(:replace_disk(dead_bay(week)))
  while week.array.repair_next(Set()) is not none {}

  // The first and the last file both have two spares.
  week.make(:hurry(23, true))
  expect week.queue(:rebuild).is_empty()
  if is_cleared { week.make(:hurry(23, false)) }
  for at in [0, 95] {
    week.undergo(:bad_spot(at, sound_bay(week, at)))
    week.undergo(:opened(at))
  }

  expect week.queue(:rebuild) == if is_cleared { [0, 95] } else { [95, 0] }
}

test "hurrying a file and clearing it again, however often, leaves the week as it would have been" {
  var week = Week(:busy, 1)
  week.make(:replace_disk(dead_bay(week)))
  var untouched = copy week
  for tick in 0..120 {
    week.make(:hurry(tick % 24, true))
    expect week.array == untouched.array
      and week.effort_left(:rebuild) == untouched.effort_left(:rebuild)
    week.make(:hurry(tick % 24, false))
    week.advance()
    untouched.advance()
    expect week == untouched
  }
}

test "nothing changes after the deadline" {
  var week = Week(:kind, 1)
  run_until(edit week, calendar.deadline)
  ended = week
  week.advance()
  week.make(:replace_disk(dead_bay(week)))
  week.make(:hurry(0, true))
  expect week == ended and not week.can_replace_disk()
}

type Hours = Int where 0 <= it <= 30

type Turn {
  pull: Bay?,
  shift: Shift,
  job: Job,
  shares: Shares,
  hours: Hours,
  hurry: catalog.FileId? = none,
}

fn sound_pieces(subject: Stripe) -> Int { subject.pieces.count(piece => piece == :sound) }

// The files that the journal has declared unreadable, and not taken back.
fn declared_unreadable(week: Week) -> List<Int> {
  var declared = Set<Int>()
  for entry in week.journal {
    :file_became(id, fate) = entry.event else continue
    if fate == :readable { declared.swap_remove(id) } else { declared.add(id) }
  }

  catalog.files.map(it => it.id).filter(id => declared.has(id))
}

// No stripe may be repaired while a less protected one waits for a rewrite. One that has too few
// good pieces can only have been restored, even if the tape's own read is what showed that.
fn check_repairs(before: [Stripe], after: [Stripe]) {
  for at, was in before {
    if sound_pieces(after[at]) <= sound_pieces(was) { continue }
    var really = was
    really.read()
    if sound_pieces(really) < 4 { continue }
    for other, waiting in before {
      is_passed_over = after[other] == waiting and waiting.is_repairable()
      if is_passed_over { expect sound_pieces(waiting) >= sound_pieces(was) }
    }
  }
}

// A piece is written only onto a working disk, from four others or from a copy on tape. Any stripe
// that's written is made as whole as it can be, and a tick is too short to write more than two.
fn check_gains(before: [Stripe], copies: [tape.Backup], after: Week) {
  var written = 0
  for at, was in before {
    pieces = after.array.stripes[at].pieces
    gained = List
      .filled_by(bay_count, bay => bay)
      .filter(bay => pieces[bay] == :sound and was.pieces[bay] != :sound)
    if gained.is_empty() { continue }
    written += 1
    var really = was
    really.read()
    expect sound_pieces(really) >= 4 or copies[at] != :absent
    expect gained.all(bay => was.pieces[bay] is :blank | :bad_spot) and not pieces.has(:blank)
  }

  expect written <= 2
}

fn check_turns(seed: Int, turns: [Turn]) -> Week {
  var week = Week(:cursed, seed)
  for turn in turns {
    if turn.pull is some(bay) and week.can_replace_disk() {
      week.make(:replace_disk(bay))
      expect week.array.stripes.all(it => it.pieces[bay] != :sound)
    }

    week.make(:give(turn.shift, turn.job, turn.shares))
    if turn.hurry is some(id) { week.make(:hurry(id, true)) }
    for _ in 0..turn.hours * 6 {
      (before, copies) = (week.array.stripes, week.tape.backups)
      week.advance()
      check_repairs(before, week.array.stripes)
      check_gains(before, copies, week)
      short = catalog.files.filter(file => {
        file.stripes_in(week.array.stripes).any(it => sound_pieces(it) < 4)
      })

      expect declared_unreadable(week) == short.map(it => it.id)
    }
  }

  week
}

test "the rules hold at every tick, whatever the technician does" (seed: u8, turns: [Turn; 4]) {
  set_time_limit(2m)
  _ = check_turns(seed, turns)
}

test "a backup that finds a stripe unreadable restores it at once, ahead of the rebuild's order" {
  week = check_turns(227, [
    Turn { pull: 6, shift: :day, job: :backup, shares: 5, hours: 0 },
    Turn { pull: none, shift: :night, job: :backup, shares: 7, hours: 28 },
  ])

  fates = week.journal.filter(it => it.tick == 166 and it.event is :file_became(..))
  expect fates.map(it => it.event) == [:file_became(19, :on_tape), :file_became(19, :readable)]
}

// The log's last word on each file is the truth, and it never repeats itself.
fn expect_true_log(week: Week) {
  var declared = List.filled(catalog.files.size, Fate.readable)
  for place, entry in week.journal {
    expect entry.id == place
    :file_became(id, fate) = entry.event else continue
    expect fate != declared[id]
    declared[id] = fate
  }

  expect declared == week.fates
}

// Each new disk gets one line, just when no stripe that can be read is still blank on it.
fn expect_rebuilds_logged(week: Week) {
  var is_filling = [false; bay_count]
  for entry in week.journal {
    if entry.event is :disk_replaced(bay) { is_filling[bay] = true }
    :disk_rebuilt(bay) = entry.event else continue
    expect is_filling[bay]
    is_filling[bay] = false
  }

  for bay in 0..bay_count {
    expect is_filling[bay]
      == week.array.stripes.any(it => it.pieces[bay] == :blank and sound_pieces(it) >= 4)
  }
}

fn expect_agreement(week: Week, plain: PlainWeek) {
  for at, real in week.array.stripes {
    expect plain.stripes[at] == PlainStripe {
      cells: plain_week.cells_of(real),
      backup: week.tape.backups[at],
      is_pinned: week.tape.pinned.has(at),
      is_hurried: week.hurried.has(at),
      read_at: week.last_read[at],
    }
  }

  expect (week.now, week.array.disks, week.spare_due) == (plain.now, plain.disks, plain.spare_due)
  expect week.queue(:rebuild) == plain.repairs()
  expect week.fates == catalog.files.map(file => plain.fate_of(file))
  for file in catalog.files { expect week.post_mortem(file) == plain.post_mortem(file) }
  expect_true_log(week)
  expect_rebuilds_logged(week)
  logged = week.journal.filter(it => it.event is not :file_became(..) | :disk_rebuilt(_))
  expect logged.map(it => (it.tick, it.event)) == plain.log

  // All that the staff have done has gone toward returns, or toward changes that were lost.
  expect week.books.work - week.books.rework
    == week.history.sum(it => it.work) - 125 * plain.outdated_restores
}

fn expect_same_forecast(week: Week, plain: PlainWeek) {
  tenths = Shift.all.map(shift => Job.all.map(job => Int(week.plan.during(shift).shares_for(job))))
  outlooks = plain.forecast(tenths[Int(Shift.day)], tenths[Int(Shift.night)])
  blocked = office.hindrance(week.array.stripes).blocked
  expect forecast.work_ahead(week) == List.filled_by(outlooks.size, step => {
    held_back = office.Hindrance { drag: 15 * outlooks[step].slow_stripes / 96, blocked }
    office.work_done(week.now + step, outlooks[step].left_over, held_back)
  })
}

fn advance_both(edit week: Week, edit plain: PlainWeek) {
  planned = week.plan.during(calendar.shift_of(week.now))
  (began, held_back) = (week.now, office.hindrance(week.array.stripes))
  at_risk = catalog.files.filter(file => plain.is_at_risk(file))
  expect week.files_at_risk() == at_risk
  before = week.fates
  left_over = plain.advance(Job.all.map(job => Int(planned.shares_for(job))))
  week.advance()
  expect week.new_losses == losses_since(before, plain)
  expect week.history.last()
    == Sample { work: office.work_done(began, left_over, held_back), at_risk: at_risk.size }
}

// The files that have come to each of the two fates, by the model.
fn losses_since(before: [Fate], plain: PlainWeek) -> Losses {
  changed = catalog.files.filter(file => plain.fate_of(file) != before[file.id])
  Losses {
    gone: changed.filter(file => plain.fate_of(file) == :gone),
    on_tape: changed.filter(file => plain.fate_of(file) == :on_tape),
  }
}

// The files that the warning names are those whose fate the pull changes.
fn pull_in_both(edit week: Week, edit plain: PlainWeek, bay: Bay) {
  (warned, before, has_spare) = (week.losses_without(bay), week.fates, plain.spare_due is none)
  week.make(:replace_disk(bay))
  plain.replace_disk(bay)
  if has_spare { expect warned == losses_since(before, plain) }
}

// A scenario's own mishaps seldom meet. These crowd onto a few stripes, among them the first and
// the last, and strike any bay at any time.
fn extra_mishaps(edit rng: random.Rng) -> List<Cue> {
  var cues = List<Cue>()
  for tick in 1..=calendar.deadline {
    at = [0, 1, 7, 8, 15, 94, 95][rng.below(7)]
    bay = Bay(rng.below(bay_count))
    happening: Happening = match rng.below(300) {
      0 => :clicking(bay)
      1..=9 => :failure(bay)
      10..=69 => :bad_spot(at, bay)
      70..=99 => :edited(at)
      else => continue
    }

    cues.push(Cue { tick, happening })
  }

  cues
}

// Mostly it's a dead disk that's replaced, but now and then it's one that works.
fn move_at_random(edit week: Week, edit plain: PlainWeek, edit rng: random.Rng) {
  match rng.below(100) {
    0 => pull_in_both(edit week, edit plain, rng.below(bay_count))
    1..=9 => if week.array.disks.has(:dead) { pull_in_both(edit week, edit plain, dead_bay(week)) }
    10..=19 => week.make(:give(Shift.all[rng.below(2)], Job.all[rng.below(3)], rng.below(11)))
    20..=24 => {
      (file, is_pinned) = (catalog.files[rng.below(catalog.files.size)], rng.below(2) == 0)
      week.make(:pin(file.id, is_pinned))
      plain.pin(file, is_pinned)
    }
    25..=29 => {
      (file, is_hurried) = (catalog.files[rng.below(catalog.files.size)], rng.below(2) == 0)
      week.make(:hurry(file.id, is_hurried))
      plain.hurry(file, is_hurried)
    }
    else => return
  }

  expect_agreement(week, plain)
}

fn play_beside_the_model(chosen: Scenario, number: Int, seed: Int) -> (Week, PlainWeek) {
  var rng = random.new(seed)
  var week = Week(chosen, number), plain = PlainWeek(scenario.set_up(chosen, number))
  week.script += extra_mishaps(edit rng)
  plain.script = week.script
  expect_agreement(week, plain)
  while not week.is_over() {
    move_at_random(edit week, edit plain, edit rng)
    advance_both(edit week, edit plain)
    expect_agreement(week, plain)

    // Each forecast is a walk to Friday, so this tries one every few hours, at all times of day.
    if (week.now + seed) % 35 == 0 { expect_same_forecast(week, plain) }
  }

  (week, plain)
}

test "a whole week agrees with the plain model" (
  chosen: Scenario,
  number: scenario.WeekNumber,
  seed: u32,
) {
  set_time_limit(2m)
  _ = play_beside_the_model(chosen, number, seed)
}

test "the model's weeks are eventful enough for their agreement to mean something" {
  played = [1, 2, 3, 4].map(seed => play_beside_the_model(:busy, seed, seed))
  events = played.flat_map(((week, _)) => events_since(week, 0))
  expect Reader.all.all(
    reader => events.any(it => it is :bad_spot_found(_, _, by_whom) and by_whom == reader)
  )
  expect Fate.all.all(fate => events.any(it => it is :file_became(_, became) and became == fate))
  expect events.any(it => it is :disk_rebuilt(_))
    and played.any(((_, plain)) => plain.outdated_restores > 0)

  causes = played
    .flat_map(((week, _)) => catalog.files.flat_map(file => week.post_mortem(file)))
    .flat_map(lost => lost.pieces.map(piece => piece.cause))
  expect causes.has(:disk(:failed)) and causes.has(:disk(:pulled)) and causes.has(:bad_spot(none))
}

// A week that goes just as the forecast supposes. No bad spot is hidden, and every two hours the
// staff edit a stripe whose copy is up to date.
fn routine_week(uncopied: Int) -> Week {
  var week = quiet_week()
  week.tape = Tape(List.filled_by(catalog.stripe_count, at => {
    if at < catalog.stripe_count - uncopied { tape.Backup.current } else { :absent }
  }))

  for day in calendar.Day.all {
    for hour in 8..=20 by 2 {
      edit_at = calendar.tick_at(day, hour)
      week.script.push(Cue { tick: edit_at, happening: :edited(week.script.size) })
    }
  }

  week
}

test "the forecast comes true to the tick in a week that goes as it supposes" (seed: u32) {
  set_time_limit(2m)
  var rng = random.new(seed)
  var week = routine_week(rng.below(60))

  // Bad spots give the rebuild work even if the dead disk stays in.
  for at, subject in copy week.array.stripes {
    if subject.protection() == 0 or rng.below(4) > 0 { continue }
    week.undergo(:bad_spot(at, sound_bay(week, at)))
    week.undergo(:opened(at))
  }

  if rng.below(3) > 0 { week.make(:replace_disk(dead_bay(week))) }
  for _ in 0..8 {
    week.make(:give(Shift.all[rng.below(2)], Job.all[rng.below(3)], rng.below(11)))
  }

  run_until(edit week, rng.below(calendar.deadline))
  for _ in 0..rng.below(8) { week.make(:hurry(rng.below(catalog.files.size), true)) }
  (from, expected) = (week.now, forecast.work_ahead(week))
  returns = forecast.returns_after(week, expected)

  run_until(edit week, calendar.deadline)
  expect week.history[from..].map(it => it.work) == expected
  expect week.books.returns_filed() == returns
}

// A week that has gone some way, and a twin that differs from it only in what nobody can know.
fn twins_from(seed: Int) -> (Week, Week) {
  var rng = random.new(seed)
  var week = Week(Scenario.all[rng.below(3)], seed)
  for _ in 0..8 {
    week.make(:give(Shift.all[rng.below(2)], Job.all[rng.below(3)], rng.below(11)))
  }

  week.make(:replace_disk(if rng.below(2) == 0 { dead_bay(week) } else { rng.below(bay_count) }))
  run_until(edit week, rng.below(calendar.deadline))

  var twin = week
  twin.script = extra_mishaps(edit rng)
  for _ in 0..200 {
    twin.undergo(:bad_spot(rng.below(catalog.stripe_count), rng.below(bay_count)))
  }

  (week, twin)
}

test "no forecast or warning gives away a hidden bad spot, or what's still to come" (seed: u32) {
  set_time_limit(2m)
  (week, twin) = twins_from(seed)
  expect forecast.work_ahead(week) == forecast.work_ahead(twin)
  for bay in 0..bay_count { expect week.losses_without(bay) == twin.losses_without(bay) }
}

test "no post-mortem gives away a spot that's hidden, or that went unread with its disk" (
  seed: u32,
  pulled: Bay,
) {
  set_time_limit(2m)
  (one, other) = twins_from(seed)
  var week = one, twin = other
  week.make(:replace_disk(pulled))
  twin.make(:replace_disk(pulled))
  for file in catalog.files { expect week.post_mortem(file) == twin.post_mortem(file) }
}
