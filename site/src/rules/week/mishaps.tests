test "a bad spot that was coming to a bay spares the replacement in it" {
  is_replaced = each(false, true)
  var week = quiet_week()
  at = catalog.files[0].start
  bay = sound_bay(week, at)
  if is_replaced {
    week.make(:replace_disk(bay))
    week.make(:give(:day, :rebuild, 10))
    while week.array.stripes[at].pieces[bay] == :blank { week.advance() }
  }

  week.undergo(:bad_spot(at, bay))
  week.undergo(:opened(at))
  expect week.array.stripes[at].pieces[bay]
    == if is_replaced { stripe.Piece.sound } else { :bad_spot }
}

test "a disk that's replaced while it clicks doesn't go on to fail" {
  var week = Week(:busy, 3)
  while not week.array.disks.has(:clicking) { week.advance() }
  week.make(:replace_disk(Bay(week.array.disks.find(:clicking) else -1)))
  run_until(edit week, calendar.deadline)
  expect week.journal.count(it => it.event is :disk_failed(_)) == 1
}

test "the staff's changes outdate the tape's copy" {
  var week = Week(:kind, 1)
  week.back_up(0)
  week.undergo(:opened(0))
  expect week.tape.backups[0] == :current
  week.undergo(:edited(0))
  expect week.tape.backups[0] == :outdated
}

test "the staff can't change a stripe that's unreadable, even if their own read is what shows it" {
  was_known = each(false, true)
  var week = quiet_week()
  week.back_up(0)
  for bay in 0..bay_count { week.undergo(:bad_spot(0, bay)) }
  if was_known { week.undergo(:opened(0)) }
  week.undergo(:edited(0))
  expect week.fates[0] == :on_tape and week.tape.backups[0] == :current
}
