test "the log says that a disk's rebuild is over even if its last stripe is lost instead" {
  var week = quiet_week()
  bay = dead_bay(week)
  week.make(:replace_disk(bay))
  week.make(:give(:day, :rebuild, 7))
  while week.queue(:rebuild).size > 1 { week.advance() }
  last = week.queue(:rebuild)[0]
  for spoiled in 0..bay_count { week.undergo(:bad_spot(last, spoiled)) }

  while not week.queue(:rebuild).is_empty() { week.advance() }
  expect week.array.stripes[last].pieces[bay] == :blank
  expect week.journal.count(it => it.event == :disk_rebuilt(bay)) == 1
}

test "a file that waits for the tape is declared lost once a stripe with no copy goes too" {
  var week = quiet_week()
  week.tape = Tape(List.filled(catalog.stripe_count, tape.Backup.absent))
  week.back_up(0)
  seen = week.journal.size
  for at in 0..2 {
    for bay in 0..bay_count { week.undergo(:bad_spot(at, bay)) }
    week.undergo(:opened(at))
  }

  // Getting the first stripe back doesn't bring back the file.
  week.back_up(0)
  expect not week.array.stripes[0].is_unreadable()
  expect events_since(week, seen).filter(it => it is :file_became(..))
    == [:file_became(0, :on_tape), :file_became(0, :gone)]
}
