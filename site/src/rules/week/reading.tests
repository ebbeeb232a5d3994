test "the closing audit reads every stripe, and logs what it finds in each" {
  var week = quiet_week(), hidden = List<Event>()
  run_until(edit week, calendar.deadline - 1)
  for at in 0..catalog.stripe_count {
    bay = sound_bay(week, at)
    week.undergo(:bad_spot(at, bay))
    hidden.push(:bad_spot_found(at, bay, :audit))
  }

  seen = week.journal.size
  week.advance()
  expect events_since(week, seen).filter(it => it is :bad_spot_found(..)) == hidden
  expect week.last_read.all(tick => tick == calendar.deadline)
}
