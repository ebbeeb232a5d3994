import ../rules/helpers { sketched }

fn working_for(is_left: [Bool; 6]) -> List<Text> {
  working(parity.remains_of([412, 90, 700, 35], is_left))
}

test "two lost figures take both totals" {
  expect working_for([false, true, false, true, true, true]) == [
    "The total, less what's known, says that A + C = 1112.",
    "The weighted total, less what's known, says that A + 3C = 2512.",
    "So A is 412 and C is 700.",
  ]
}

test "one lost figure takes whichever total is left" {
  expect working_for([true, false, true, true, true, true]).size == 2
  expect working_for([true, false, true, true, false, true])
    == ["The weighted total, less what's known, says that 2B = 180.", "So B is 90."]
}

expect working_for([false, true, false, true, true, false]).last()
  == "With 2 unknowns and 1 total, there's no telling what was there."

test "the sums fail exactly where the stripe is declared unreadable" (shown: Stripe, at: u8) {
  expect (remains_at(shown, at).solve() is none) == shown.is_unreadable()
}

test "a card shows a value only if its piece is sound, and the totals add up" {
  dealt = cards(sketched("oo.oooo."), 3)
  expect dealt.map(card => Int(card.bay)) == [3, 4, 5, 6, 0, 1]
  expect dealt[4].value == dealt[..4].sum(card => card.value else 0)
  expect cards(sketched("mxbooo.."), 0).map(card => card.value is none)
    == [true, true, true, false, false, false]
}

test "the cards and the working agree with the whole stripe's figures" (shown: Stripe, at: u8) {
  [a, b, c, d] = figures_at(at)
  whole = [a, b, c, d, a + b + c + d, a + 2 * b + 3 * c + 4 * d]
  dealt = cards(shown, at)
  expect dealt.size == 4 + shown.spare
  for role, card in dealt {
    expect card.piece == shown.pieces[card.bay]
    expect card.value == if card.piece == :sound { some(whole[role]) } else { none }
  }

  if not shown.is_unreadable() { expect remains_at(shown, at).solve() == [a, b, c, d] }
}
