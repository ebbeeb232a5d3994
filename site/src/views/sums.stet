// A stripe's pieces as figures and totals, and the working that brings lost ones back.
import random
import ../rules/parity { Figures, Remains }
import ../rules/stripe { Bay, Piece, Stripe, bay_count }

const letters: List<Text> = ["A", "B", "C", "D"]
const roles: List<Text> = ["Figure A", "Figure B", "Figure C", "Figure D", "Total", "Weighted"]

pub data Card { key bay: Bay, role: Text, piece: Piece, value: Int? }

// The figures are made up, and are always the same for a stripe.
fn figures_at(at: Int) -> Figures {
  var rng = random.new(at)
  [rng.between(10, 999), rng.between(10, 999), rng.between(10, 999), rng.between(10, 999)]
}

// The bays that hold the stripe, with the figures before the totals. As on a real array, the totals
// move from disk to disk.
fn bays_by_role(shown: Stripe, at: Int) -> List<Bay> {
  List
    .filled_by(bay_count, step => Bay((at + step) % bay_count))
    .filter(bay => shown.pieces[bay] != :unused)
}

pub fn remains_at(shown: Stripe, at: Int) -> Remains {
  var is_left = [false; 6]
  for role, bay in bays_by_role(shown, at) { is_left[role] = shown.pieces[bay] == :sound }
  parity.remains_of(figures_at(at), is_left)
}

pub fn cards(shown: Stripe, at: Int) -> List<Card> {
  left = remains_at(shown, at)
  values = [
    left.figures[0],
    left.figures[1],
    left.figures[2],
    left.figures[3],
    left.total,
    left.weighted,
  ]
  var dealt = List<Card>()
  for role, bay in bays_by_role(shown, at) {
    dealt.push(Card { bay, role: roles[role], piece: shown.pieces[bay], value: values[role] })
  }

  dealt
}

// The steps by which the unknown figures are found, from nothing but what's left.
pub fn working(left: Remains) -> List<Text> {
  unknown = left.unknown_places()
  if unknown.is_empty() {
    return ["All four figures can be read, and the totals follow from them."]
  }

  var steps = List<Text>()
  if left.total_gap() is some(gap) {
    steps.push(
      "The total, less what's known, says that {unknown.map(place => letters[place]).join(" + ")} = {gap}."
    )
  }

  if steps.size < unknown.size and left.weighted_gap() is some(gap) {
    steps.push(
      "The weighted total, less what's known, says that {unknown.map(weighted_term).join(" + ")} = {gap}."
    )
  }

  conclusion = if left.solve() is some(solved) {
    "So {unknown.map(place => "{letters[place]} is {solved[place]}").join(" and ")}."
  } else {
    "With {unknown.size.with_noun("unknown", "unknowns")} and {steps.size.with_noun("total", "totals")}, there's no telling what was there."
  }

  steps.push(conclusion)
  steps
}

fn weighted_term(place: Int) -> Text {
  if place == 0 { letters[place] } else { "{parity.weight(place)}{letters[place]}" }
}
