type Pause = Int where 0 <= it <= 20

test "a saved week comes back exactly as it was" (number: WeekNumber, steps: [(Move, Pause); 5]) {
  var played = Week(:cursed, number), saved = Record { scenario: :cursed, number }
  for (move, pause) in steps {
    saved.moves.push(TimedMove { tick: played.now, move })
    played.make(move)
    for _ in 0..pause { played.advance() }
  }

  saved.now = played.now
  expect json.decode<Record>(json.encode(saved)).replay() == played
}
