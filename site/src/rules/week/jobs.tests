test "a rebuild does one stripe for each 14 shares, and ends when it said it would" {
  var week = Week(:kind, 1)
  bay = dead_bay(week)
  missing = pieces_in(week, :missing)
  week.make(:replace_disk(bay))
  week.make(:give(:day, :rebuild, 7))
  run_until(edit week, 11)
  expect pieces_in(week, :blank) == missing - 5

  week.make(:give(:day, :rebuild, 10))
  week.make(:give(:night, :rebuild, 10))
  run_until(edit week, 90)
  finish = week.finish_time(:rebuild) else panic("the rebuild has time to finish")
  run_until(edit week, finish - 1)
  expect week.queue(:rebuild).size == 1
  week.advance()
  expect pieces_in(week, :blank) == 0
  expect week.journal.count(it => it.event == :disk_rebuilt(bay)) == 1
}

test "the rebuild logs the bad spot that it finds, mends it, and notes when it read the stripe" {
  var week = quiet_week()
  week.make(:replace_disk(dead_bay(week)))
  week.make(:give(:day, :rebuild, 7))
  while week.array.stripes[week.queue(:rebuild)[0]].protection() == 0 { week.advance() }
  at = week.queue(:rebuild)[0]
  bay = sound_bay(week, at)
  week.undergo(:bad_spot(at, bay))
  seen = week.journal.size
  expect week.last_read[at] is none

  run_until(edit week, week.now + 2)
  expect events_since(week, seen) == [:bad_spot_found(at, bay, :rebuild)]
  expect week.last_read[at] == week.now and week.array.stripes[at].lost_count() == 0
}

test "a rebuild that meets one bad spot too many declares the file lost, and repairs no other" {
  var week = quiet_week()
  week.make(:replace_disk(dead_bay(week)))
  week.make(:give(:day, :rebuild, 7))
  at = week.queue(:rebuild).first_where(it => week.tape.backups[it] == :absent) else -1
  while week.queue(:rebuild)[0] != at { week.advance() }
  bay = sound_bay(week, at)
  week.undergo(:bad_spot(at, bay))
  (seen, blank) = (week.journal.size, pieces_in(week, :blank))

  run_until(edit week, week.now + 2)
  expect events_since(week, seen)
    == [:bad_spot_found(at, bay, :rebuild), :file_became(catalog.file_of(at).id, :gone)]
  expect pieces_in(week, :blank) == blank
}

test "a pass of the check finds every old bad spot" {
  var week = Week(:busy, 2)
  week.make(:give(:day, :rebuild, 0))
  week.make(:give(:day, :check, 8))
  run_until(edit week, 48)
  expect pieces_in(week, :bad_spot) == Scenario.busy.old_spots
  expect week.journal.count(it => it.event is :bad_spot_found(..)) == Scenario.busy.old_spots
}

test "a job with nothing to do doesn't slow the staff" {
  var week = Week(:kind, 1)
  week.make(:give(:day, :rebuild, 10))
  expect week.split_in_use(:day).left_over() == 10
  week.make(:replace_disk(dead_bay(week)))
  week.advance()
  expect week.books.work == 0
}

test "a restore costs the staff a return's work only if the copy was outdated" {
  is_outdated = each(false, true)
  var week = Week(:kind, 1)
  week.back_up(0)
  if is_outdated { week.undergo(:edited(0)) }
  for bay in 0..bay_count { week.undergo(:bad_spot(0, bay)) }
  week.undergo(:opened(0))
  expect week.fates[0] == :on_tape

  // One of the sixteen working files is unreadable.
  expect office.hindrance(week.array.stripes).blocked == 6
  week.back_up(0)
  expect week.fates[0] == :readable and week.books.rework == if is_outdated { 125 } else { 0 }
}
