// These play whole weeks, to see that care is rewarded and that neglect isn't.
import ./calendar { Shift }
import ./plan { Job, Shares }
import ./scenario { Scenario }
import ./stripe { bay_count }

type Habit = absent | factory | frantic | rebuild_only | careful

fn share_out(edit played: Week, shift: Shift, shares: [Shares; 3]) {
  for job in Job.all { played.make(:give(shift, job, shares[Int(job)])) }
}

// Keeps the days light unless something is exposed, and fills the nights with what's most needed.
fn plan_carefully(edit played: Week) {
  for file in catalog.files { played.make(:pin(file.id, file.spare == 1)) }
  is_urgent = played.queue(:rebuild).any(at => played.array.stripes[at].protection() == 0)
  is_uncopied = played.queue(:backup).any(at => played.tape.backups[at] == :absent)
  needs_restore = played.fates.has(:on_tape)
  by_day: [Shares; 3] = if is_urgent {
    [3, 0, 0]
  } else if is_uncopied or needs_restore {
    [0, 0, 2]
  } else {
    [2, 0, 0]
  }

  share_out(edit played, :day, by_day)

  is_last_night = played.now >= calendar.tick_at(:thursday, 22)
  is_rebuilding = not played.queue(:rebuild).is_empty()
  by_night: [Shares; 3] = if is_last_night {
    [5, 5, 0]
  } else if is_uncopied {
    [3, 0, 7]
  } else if is_rebuilding {
    [9, 0, 1]
  } else {
    [0, 5, 5]
  }

  share_out(edit played, :night, by_night)
}

fn look_in(edit played: Week, habit: Habit) {
  for bay in 0..bay_count {
    if played.array.disks[bay] == :dead { played.make(:replace_disk(bay)) }
  }

  match habit {
    :absent | :factory => return
    :frantic => for shift in Shift.all { share_out(edit played, shift, [5, 2, 3]) }
    :rebuild_only => share_out(edit played, :night, [10, 0, 0])
    :careful => plan_carefully(edit played)
  }
}

fn play(chosen: Scenario, seed: Int, habit: Habit) -> Week {
  var played = Week(chosen, seed)
  while not played.is_over() {
    if habit != :absent and played.now % 6 == 0 { look_in(edit played, habit) }
    played.advance()
  }

  played
}

fn outcome(played: Week) -> List<Bool> { Goal.all.map(goal => goal.is_met(played)) }

test "each scenario has weeks that care wins outright" {
  chosen = each(Scenario.kind, Scenario.busy, Scenario.cursed)
  expect [1, 2, 3, 4, 5, 6, 7, 8].any(seed => stars(play(chosen, seed, :careful)) == 3)
}

test "walking away from tax week loses files" {
  expect not Goal.keep_files.is_met(play(:busy, each(1..4), :absent))
}

test "the factory's settings lose files in tax week" {
  expect not Goal.keep_files.is_met(play(:busy, each(1..4), :factory))
}

test "giving the jobs all of the array saves the files, and misses the deadline" {
  expect outcome(play(:busy, 1, :frantic)) == [true, false, true]
}

test "a fast rebuild isn't enough without checks and backups" {
  expect outcome(play(:busy, 1, :rebuild_only)) == [false, true, false]
}

test "the returns' star takes the very last return" {
  var played = Week(:kind, 1)
  while played.books.returns_filed() < 199 { played.advance() }
  expect played.books.returns_filed() == 199 and not Goal.file_returns.is_met(played)
  while played.books.returns_filed() < 200 and not played.is_over() { played.advance() }
  expect Goal.file_returns.is_met(played)
}
