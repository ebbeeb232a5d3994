type Pause = Int where 0 <= it <= 20

test "a saved week comes back exactly as it was" (number: WeekNumber, steps: [(Move, Pause); 5]) {
  var played = Week(:cursed, number), saved = Record { scenario: :cursed, number }
  for (move, pause) in steps {
    saved.moves.push(TimedMove { tick: played.now, move })
    played.make(move)
    for _ in 0..pause { played.advance() }
  }

  saved.now = played.now
  expect json.decode<Record>(json.encode(saved)).replay() == played
}

// A save holds only the moves, so a change to the dice or to any rule changes the weeks that people
// have saved or passed on. These figures were read off the build that saved it.
test "a week that an earlier build saved still plays out the same" {
  saved = [
    `{"scenario":"busy","number":1,"now":630,"moves":[`,
    `{"tick":0,"move":{"replace_disk":7}},`,
    `{"tick":0,"move":{"give":["night","backup",4]}},`,
    `{"tick":3,"move":{"pin":[4,true]}},`,
    `{"tick":90,"move":{"give":["night","check",3]}},`,
    `{"tick":280,"move":{"replace_disk":3}}]}`,
  ].join("")

  expect not json.decode<Record>(saved).is_practice()
  played = json.decode<Record>(saved).replay()
  expect played.books.work == 27102
  expect played.array.stripes.sum(it => it.lost_count()) == 40
  expect played.tape.backups.count(it => it == :current) == 76
  expect played.fates.count(it => it == :gone) == 3
}

// Between moves, the technician lets the clock run or goes back this many ticks.
type Step = make(Move) | run(Pause) | go_back(Pause)

test "going back gives the very week that the clock once reached, however often it's done" (
  number: WeekNumber,
  steps: [Step; 12],
) {
  set_time_limit(2m)
  var saved = Record { scenario: :cursed, number }, played = Week(:cursed, number), times = 0
  var reached: List<Week> = [played]
  for step in steps {
    match step {
      :make(move) => {
        saved.moves.push(TimedMove { tick: played.now, move })
        played.make(move)
      }
      :run(ticks) => for _ in 0..ticks {
        played.advance()
        reached.push(played)
        saved.now = played.now
      }
      :go_back(ticks) => {
        moment = max(0, played.now - ticks)
        undoes_something = reached[moment] != played
        expect saved.go_back(moment) == undoes_something
        if undoes_something { times += 1 }
        reached.truncate(moment + 1)
        played = reached[moment]
        expect json.decode<Record>(json.encode(saved)).replay() == played
      }
    }

    expect saved.times_gone_back == times
  }

  expect saved.scores() == reached.map(week => Score {
    at_risk: week.files_at_risk().size,
    lost: week.fates.count(fate => fate == :gone),
    returns: week.books.returns_filed(),
  })
}

test "the present is refused unless a move made in it has changed something" {
  var saved = Record { moves: [TimedMove { tick: 4, move: :replace_disk(7) }], now: 5 }
  expect [0, 4, 5, 6].map(moment => saved.can_go_back_to(moment)) == [true, true, false, false]
  saved.moves.push(TimedMove { tick: 5, move: :pin(4, true) })
  expect saved.can_go_back_to(5)
  saved.moves.push(TimedMove { tick: 5, move: :pin(4, false) })
  expect not saved.can_go_back_to(5)
}

test "hurrying a file is a move to undo, unless the boxes end up as they were" {
  var saved = Record {
    moves: [1, 2].map(id => TimedMove { tick: 4, move: :hurry(id, true) }),
    now: 5,
  }

  saved.moves.push(TimedMove { tick: 5, move: :hurry(1, false) })
  expect saved.can_go_back_to(5)
  saved.moves.push(TimedMove { tick: 5, move: :hurry(1, true) })
  expect not saved.can_go_back_to(5)
}

test "from Friday, the same mishaps lie ahead" {
  finished = Record { scenario: :cursed, now: calendar.deadline }
  var saved = copy finished
  expect saved.go_back(each(0, 300, calendar.deadline - 1))
  var played = saved.replay()
  while not played.is_over() { played.advance() }
  expect played == finished.replay()
}
