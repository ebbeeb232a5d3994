test "the one spare can't be used twice, and the next takes 26 hours" {
  var week = Week(:kind, 1)
  week.make(:replace_disk(0))
  week.make(:replace_disk(1))
  expect week.array.disks.count(disk => disk == :replacement) == 1
  run_until(edit week, 26 * 6 - 1)
  expect not week.can_replace_disk()
  week.advance()
  expect week.can_replace_disk()
}

test "a file that a tick has just restored is a new loss again if a pull takes it" {
  var week = quiet_week()
  week.back_up(0)
  for bay in 0..bay_count { week.undergo(:bad_spot(0, bay)) }
  week.undergo(:opened(0))
  week.make(:give(:day, :backup, 10))
  while week.fates[0] == :on_tape { week.advance() }
  expect week.alarm.files.is_empty()

  while week.array.stripes[0].protection() > 0 {
    week.undergo(:bad_spot(0, sound_bay(week, 0)))
    week.undergo(:opened(0))
  }

  week.make(:replace_disk(sound_bay(week, 0)))
  expect week.fates[0] == :on_tape and week.alarm.files.on_tape.has(catalog.files[0])
}

test "a hurried file's stripe that needs repair only later moves up then, unless it's been cleared" {
  is_cleared = each(false, true)
  var week = quiet_week()
  week.make(:replace_disk(dead_bay(week)))
  while week.array.repair_next(Set()) is not none {}

  // The first and the last file both have two spares.
  week.make(:hurry(23, true))
  expect week.queue(:rebuild).is_empty()
  if is_cleared { week.make(:hurry(23, false)) }
  for at in [0, 95] {
    week.undergo(:bad_spot(at, sound_bay(week, at)))
    week.undergo(:opened(at))
  }

  expect week.queue(:rebuild) == if is_cleared { [0, 95] } else { [95, 0] }
}

test "hurrying a file and clearing it again, however often, leaves the week as it would have been" {
  var week = Week(:busy, 1)
  week.make(:replace_disk(dead_bay(week)))
  var untouched = copy week
  for tick in 0..120 {
    week.make(:hurry(tick % 24, true))
    expect week.array == untouched.array
      and week.effort_left(:rebuild) == untouched.effort_left(:rebuild)
    week.make(:hurry(tick % 24, false))
    week.advance()
    untouched.advance()
    expect week == untouched
  }
}

test "pinning a file puts it first for the tape, and clearing it puts the order back" {
  var week = Week(:busy, 1)
  usual = week.queue(:backup)
  week.make(:pin(23, true))
  expect week.queue(:backup)[..2].sorted() == [94, 95] and not usual[..2].has(94)
  week.make(:pin(23, false))
  expect week.queue(:backup) == usual
}
