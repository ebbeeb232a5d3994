test "the forecast comes true while nothing new happens" {
  var played = Week(:kind, 1)
  played.make(:give(:day, :backup, 4))
  expected = work_ahead(played)
  for _ in 0..6 { played.advance() }

  // Three quarters of the stripes lack a piece, so the staff's 60% is 11% slower than it might be.
  expect expected[..6] == [53; 6] and played.history.map(it => it.work) == expected[..6]
}

test "a job stops slowing the staff once it's expected to be done, but the check never does" {
  var played = Week(:kind, 1)
  unhindered = work_ahead(played)
  played.make(:give(:day, :backup, 10))
  finish = played.finish_time(:backup) else panic("the backup has time to finish")
  expect work_ahead(played)[..finish].sum() == 0
  expect work_ahead(played)[finish..] == unhindered[finish..]

  played.make(:give(:day, :check, 10))
  expect returns_after(played, work_ahead(played)) == 0
}
