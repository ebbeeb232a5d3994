import ./helpers { sketched }

const by_the_rebuild = Finding { reader: :rebuild, tick: 90 }

// Bay 0 died on Monday. Bay 1 rots and is then pulled, bay 2's rot is found, and bay 3's isn't yet.
fn troubled() -> Harms {
  var harms = Harms.on_monday(sketched("mooooo.."))
  harms.hide_bad_spot(2, 30)
  harms.hide_bad_spot(1, 50)
  harms.lose_disk(1, :pulled, 70)
  harms.read(by_the_rebuild)
  harms.hide_bad_spot(3, 95)
  harms
}

test "until the week is over, a spot that no read has found counts for nothing" {
  expect explain(5, troubled(), false) == LostStripe {
    at: 5,
    pieces: [
      LostPiece { bay: 0, tick: 0, cause: :disk(:failed) },
      LostPiece { bay: 2, tick: 30, cause: :bad_spot(by_the_rebuild) },
      LostPiece { bay: 1, tick: 70, cause: :disk(:pulled) },
    ],
    passed_saving: 70,
    declared: 90,
  }
}

test "afterward, a spot that went with its disk is told, and the stripe passed saving sooner" {
  var harms = troubled()
  harms.read(Finding { reader: :audit, tick: calendar.deadline })
  told = explain(5, harms, true)
  expect told.pieces.map(it => Int(it.bay)) == [0, 2, 1, 3]
  expect told.pieces[2] == LostPiece { bay: 1, tick: 50, cause: :bad_spot(none) }
  expect (told.passed_saving, told.declared) == (50, 90)
}

test "losses at one moment go by disk number, after a spot from before Monday" {
  var harms = Harms.on_monday(sketched("o.o?o..m"))
  harms.lose_disk(2, :pulled, 0)
  harms.read(by_the_rebuild)
  told = explain(0, harms, false)
  expect told.pieces.map(it => Int(it.bay)) == [3, 2, 7]
  expect (told.passed_saving, told.declared) == (0, 0)
}

fn offer_for(times: [Int]) -> Int {
  time_to_try_again(times.map(tick => LostStripe {
    at: 0,
    pieces: [],
    passed_saving: tick,
    declared: 600,
  }))
}

expect offer_for([300, 100, 200]) == 88
expect [0, 11, 12, 13].map(tick => offer_for([tick])) == [0, 0, 0, 1]
