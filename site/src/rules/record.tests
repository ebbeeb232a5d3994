type Pause = Int where 0 <= it <= 20

test "a saved week comes back exactly as it was" (number: WeekNumber, steps: [(Move, Pause); 5]) {
  var played = Week(:cursed, number), saved = Record { scenario: :cursed, number }
  for (move, pause) in steps {
    saved.moves.push(TimedMove { tick: played.now, move })
    played.make(move)
    for _ in 0..pause { played.advance() }
  }

  saved.now = played.now
  expect json.decode<Record>(json.encode(saved)).replay() == played
}

// A save holds only the moves, so a change to the dice or to any rule changes the weeks that people
// have saved or passed on. These figures were read off the build that saved it.
test "a week that an earlier build saved still plays out the same" {
  saved = [
    `{"scenario":"busy","number":1,"now":630,"moves":[`,
    `{"tick":0,"move":{"replace_disk":7}},`,
    `{"tick":0,"move":{"give":["night","backup",4]}},`,
    `{"tick":3,"move":{"pin":[4,true]}},`,
    `{"tick":90,"move":{"give":["night","check",3]}},`,
    `{"tick":280,"move":{"replace_disk":3}}]}`,
  ].join("")

  played = json.decode<Record>(saved).replay()
  expect played.books.work == 27102
  expect played.array.stripes.sum(it => it.lost_count()) == 40
  expect played.tape.backups.count(it => it == :current) == 76
  expect played.fates.count(it => it == :gone) == 3
}
