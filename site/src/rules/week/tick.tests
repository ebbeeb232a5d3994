test "an unreadable archive holds nobody up" {
  var week = quiet_week()
  at = catalog.files[2].start
  for bay in 0..bay_count { week.undergo(:bad_spot(at, bay)) }
  week.undergo(:opened(at))
  expect catalog.files[2].use == :archive and week.fates[2] != :readable
  expect office.hindrance(week.array.stripes).blocked == 0
}

test "nothing changes after the deadline" {
  var week = Week(:kind, 1)
  run_until(edit week, calendar.deadline)
  ended = week
  week.advance()
  week.make(:replace_disk(dead_bay(week)))
  week.make(:hurry(0, true))
  expect week == ended and not week.can_replace_disk()
}
