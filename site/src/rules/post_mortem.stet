// Why a stripe was lost, as far as that may be told. Until the week is over, a spot that no read
// has found counts for nothing.
import ./calendar
import ./harm { Exit, Finding, Harm, Harms }
import ./stripe { Bay, Spare, bay_count }

// "Try again" leaves this long in which to do better.
const head_start = 2 * calendar.ticks_per_hour

// A bad spot has no finding if it went unread with its disk.
pub type Cause = disk(Exit) | bad_spot(Finding?)

pub data LostPiece { key bay: Bay, tick: Int, cause: Cause }

pub data LostStripe { key at: Int, pieces: List<LostPiece>, passed_saving: Int, declared: Int }

// Explains a stripe that's unreadable, and has never been restored.
pub fn explain(at: Int, harms: Harms, spare: Spare, is_over: Bool) -> LostStripe {
  var pieces = List<LostPiece>(), noticed = List<Int>()
  for bay in 0..bay_count {
    if as_told(bay, harms.pieces[bay], is_over) is some(piece) { pieces.push(piece) }
    if known_since(harms.pieces[bay]) is some(tick) { noticed.push(tick) }
  }

  pieces.sort_by(piece => piece.tick)
  noticed.sort()

  // The spares cover the first one or two losses, so it's the next that counts.
  LostStripe { at, pieces, passed_saving: pieces[spare].tick, declared: noticed[spare] }
}

// No spot is still hidden once the week is over, since the closing audit finds them all.
fn as_told(bay: Bay, harm: Harm, is_over: Bool) -> LostPiece? {
  match harm {
    :unused | :unharmed | :hidden_spot(_) => none
    :found_spot(formed, finding) => LostPiece { bay, tick: formed, cause: :bad_spot(finding) }
    :disk_went(_, _, some(formed)) if is_over => LostPiece {
      bay,
      tick: formed,
      cause: :bad_spot(none),
    }
    :disk_went(exit, tick, _) => LostPiece { bay, tick, cause: :disk(exit) }
  }
}

// When the console began to count the piece as lost.
fn known_since(harm: Harm) -> Int? {
  match harm {
    :unused | :unharmed | :hidden_spot(_) => none
    :found_spot(_, finding) => finding.tick
    :disk_went(_, tick, _) => tick
  }
}

// The moment that "Try again" offers.
pub fn time_to_try_again(stripes: [LostStripe]) -> Int {
  earliest = stripes.map(it => it.passed_saving).min() else panic("a lost file has a lost stripe")
  max(0, earliest - head_start)
}
