// Why any four pieces are enough, in arithmetic that an accountant would recognize. A stripe holds
// four figures. Its first spare piece is their total, and its second is a total that weights them
// by 1, 2, 3 and 4. Real arrays do the same with bytes, in a finite field.
import ./stripe { data_pieces }

pub type Figures = [Int; data_pieces]

// What can be read of a stripe. One with a single spare piece never has the weighted total.
pub data Remains { figures: [Int?; data_pieces], total: Int?, weighted: Int? }

pub fn weight(place: Int) -> Int { place + 1 }

pub fn total_of(figures: Figures) -> Int { figures[0] + figures[1] + figures[2] + figures[3] }

pub fn weighted_total_of(figures: Figures) -> Int {
  figures[0] + 2 * figures[1] + 3 * figures[2] + 4 * figures[3]
}

// The figures and then the two totals are read where `is_left` says so.
pub fn remains_of(figures: Figures, is_left: [Bool; 6]) -> Remains {
  Remains {
    figures: [
      if_left(is_left[0], figures[0]),
      if_left(is_left[1], figures[1]),
      if_left(is_left[2], figures[2]),
      if_left(is_left[3], figures[3]),
    ],
    total: if_left(is_left[4], total_of(figures)),
    weighted: if_left(is_left[5], weighted_total_of(figures)),
  }
}

fn if_left(is_left: Bool, value: Int) -> Int? {
  if is_left { value } else { none }
}

// The figures that are left, with a zero for each of the others, so that it adds nothing to a
// total.
fn Remains.known(self) -> Figures {
  [@figures[0] else 0, @figures[1] else 0, @figures[2] else 0, @figures[3] else 0]
}

pub fn Remains.unknown_places(self) -> List<Int> {
  [0, 1, 2, 3].filter(place => @figures[place] is none)
}

// What the unknown figures have to add up to, plainly and with their weights.
pub fn Remains.total_gap(self) -> Int? { try @total - total_of(@known()) }

pub fn Remains.weighted_gap(self) -> Int? { try @weighted - weighted_total_of(@known()) }

pub fn Remains.solve(self) -> Figures? {
  var solved = @known()
  match @unknown_places() {
    [] => return solved
    [only] => solved[only] = @total_gap() else (try @weighted_gap() / weight(only))
    [first, second] => {
      sum = try @total_gap()
      solved[second] = (try @weighted_gap() - weight(first) * sum) / (second - first)
      solved[first] = sum - solved[second]
    }
    else => return none
  }

  solved
}

// So counting pieces, as a Stripe does, gives the same verdict as trying to do the sums.
pub proof fn any_four_will_do(figures: Figures, is_left: [Bool; 6]) {
  spec is_enough = is_left.count(it => it) >= data_pieces
  claim remains_of(figures, is_left).solve() == if is_enough { some(figures) } else { none }
}

test "lost figures come back from the totals" {
  figures = [412, 90, 700, 35]
  expect (total_of(figures), weighted_total_of(figures)) == (1237, 2832)
  expect remains_of(figures, [false, true, false, true, true, true]).solve() == figures
  expect remains_of(figures, [true, true, false, true, false, true]).solve() == figures
  expect remains_of(figures, [false, true, false, true, true, false]).solve() is none
}
