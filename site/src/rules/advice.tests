test "the advice moves on as each thing is seen to" {
  var played = Week(:busy, 1)
  expect most_pressing(played, 200) == :replace(7)
  played.make(:replace_disk(7))
  expect most_pressing(played, 200) == :use_the_night(70)
  played.make(:give(:night, :rebuild, 10))
  expect most_pressing(played, 199) == :ease_off
  expect most_pressing(played, 200) == :start_check
  played.make(:give(:night, :check, 2))
  expect most_pressing(played, 200) == :start_backup
  played.make(:give(:night, :backup, 1))
  expect most_pressing(played, 200) == :carry_on
}

test "with the whole day left to the staff, Check and Back up come before the bad news" {
  var played = Week(:busy, 1)
  played.make(:replace_disk(7))
  played.make(:give(:day, :rebuild, 0))
  played.make(:give(:night, :rebuild, 10))
  expect most_pressing(played, 199) == :start_check
  played.make(:give(:night, :check, 2))
  expect most_pressing(played, 199) == :start_backup
  played.make(:give(:night, :backup, 1))
  expect most_pressing(played, 199) == :fall_short and most_pressing(played, 200) == :carry_on
  played.make(:give(:day, each(Job.all), 1))
  expect most_pressing(played, 199) == :ease_off
}

test "a share of the day that its job has no use for is already the staff's" {
  var played = Week(:kind, 1)
  played.make(:replace_disk(bay_with(played, :dead) else panic("a disk is dead")))
  played.make(:give(:day, :rebuild, 10))
  played.make(:give(:night, :rebuild, 1))
  played.make(:give(:night, :check, 8))
  played.make(:give(:night, :backup, 1))
  expect most_pressing(played, 199) == :ease_off
  while not played.queue(:rebuild).is_empty() { played.advance() }
  expect most_pressing(played, 199) == :fall_short
}

test "after the wrong disk is pulled, the tape comes first and then the wait" {
  var played = Week(:busy, 1)
  played.make(:replace_disk(3))
  expect most_pressing(played, 200) == :start_restore
  played.make(:give(:day, :backup, 1))
  expect most_pressing(played, 200) == :wait_for_spare(7, 26 * 6)
}

test "a rebuild with no time is pointed out, and a clicking disk before that" {
  var played = Week(:busy, 1)
  played.make(:replace_disk(7))
  for shift in calendar.Shift.all { played.make(:give(shift, :rebuild, 0)) }
  expect most_pressing(played, 200) == :start_rebuild
  while not played.array.disks.has(:clicking) { played.advance() }
  expect most_pressing(played, 200) == :expect_failure(3)
}

test "on Friday, a job that runs only overnight has no time left" {
  var played = Week(:kind, 1)
  played.make(:give(:day, :rebuild, 0))
  played.make(:give(:night, :check, 3))
  played.make(:give(:night, :backup, 4))
  while played.now < calendar.tick_at(:friday, 7) - 1 { played.advance() }
  played.make(:replace_disk(bay_with(played, :dead) else panic("a disk is dead")))
  expect most_pressing(played, 200) != :start_rebuild

  played.advance()
  expect not played.queue(:rebuild).is_empty() and most_pressing(played, 200) == :start_rebuild
}

test "a restore isn't advised while there are too few disks to restore onto" {
  // The spare goes into bay 1, so disks 4 and 8 are dead together. The tape does all that it can.
  var played = Week(:busy, 1)
  while played.now < 200 { played.advance() }
  played.make(:replace_disk(0))
  played.make(:give(:day, :backup, 10))
  while played.now < 330 { played.advance() }
  expect played.fates.has(:on_tape)
  expect not played.queue(:backup).any(at => played.array.stripes[at].is_unreadable())

  played.make(:give(:day, :backup, 0))
  expect most_pressing(played, 200) == :wait_for_spare(3, 200 + 26 * 6)
}
