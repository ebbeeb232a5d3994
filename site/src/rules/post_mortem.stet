// Why a stripe was lost, as far as that may be told. Until the week is over, a spot that no read
// has found counts for nothing.
import ./calendar
import ./harm { Exit, Finding, Harm, Harms }
import ./stripe { Bay, bay_count }

// "Try again" leaves this long in which to do better.
const head_start = 2 * calendar.ticks_per_hour

// A bad spot has no finding if it went unread with its disk.
pub type Cause = disk(Exit) | bad_spot(Finding?)

pub data LostPiece { key bay: Bay, tick: Int, cause: Cause }

pub data LostStripe { key at: Int, pieces: List<LostPiece>, passed_saving: Int, declared: Int }

// Explains a stripe that's unreadable, and has never been restored.
pub fn explain(at: Int, harms: Harms, is_over: Bool) -> LostStripe {
  // It lists just the pieces that are known to be lost, oldest first and ties by disk.
  claim result.at == at
    and every piece in result.pieces { is_told_truly(piece, harms.pieces[piece.bay], is_over) }

  claim every bay in 0..bay_count {
    if harms.pieces[bay] is :found_spot(..) | :disk_went(..) {
      any piece in result.pieces { piece.bay == bay }
    }
  }

  claim every later in 0..result.pieces.size {
    every earlier in 0..later { comes_before(result.pieces[earlier], result.pieces[later]) }
  }

  // It passed saving when those first outnumbered its spares, and in the end that's the truth.
  claim every moment: Int {
    (result.passed_saving <= moment) == (result.pieces.count(it => it.tick <= moment) > harms.spare)
  }

  claim if is_over and harms.hides_nothing() {
    every moment: Int {
      (result.passed_saving <= moment) == harms.was_short_by(moment)
    }
  }

  var pieces = List<LostPiece>(), noticed = List<Int>()
  for bay in 0..bay_count {
    invariant every later in 0..pieces.size {
      pieces[later].bay < bay
        and every earlier in 0..later { pieces[earlier].bay < pieces[later].bay }
    }

    invariant if is_over and harms.hides_nothing() {
      every moment: Int {
        pieces.count(it => it.tick <= moment)
          == harms.pieces[..bay].count(it => harm.lost_since(it) is some(tick) and tick <= moment)
      }
    }

    if as_told(bay, harms.pieces[bay], is_over) is some(piece) { pieces.push(piece) }
    if known_since(harms.pieces[bay]) is some(tick) { noticed.push(tick) }
  }

  pieces.sort_by(piece => piece.tick)
  noticed.sort()
  prove every moment: Int {
    every place in 0..pieces.size {
      (pieces[place].tick <= moment) == (place < pieces.count(it => it.tick <= moment))
    }
  } by {
    oldest_come_first(pieces, moment)
  }

  // The spares cover the first one or two losses, so it's the next that counts.
  LostStripe { at, pieces, passed_saving: pieces[harms.spare].tick, declared: noticed[harms.spare] }
}

// No spot is still hidden once the week is over, since the closing audit finds them all.
fn as_told(bay: Bay, harm: Harm, is_over: Bool) -> LostPiece? {
  match harm {
    :unused | :unharmed | :hidden_spot(_) => none
    :found_spot(formed, finding) => LostPiece { bay, tick: formed, cause: :bad_spot(finding) }
    :disk_went(_, _, some(formed)) if is_over => LostPiece {
      bay,
      tick: formed,
      cause: :bad_spot(none),
    }
    :disk_went(exit, tick, _) => LostPiece { bay, tick, cause: :disk(exit) }
  }
}

// When the console began to count the piece as lost.
fn known_since(harm: Harm) -> Int? {
  match harm {
    :unused | :unharmed | :hidden_spot(_) => none
    :found_spot(_, finding) => finding.tick
    :disk_went(_, tick, _) => tick
  }
}

// The moment that "Try again" offers.
pub fn time_to_try_again(stripes: [LostStripe]) -> Int {
  claim result >= 0 and every lost in stripes { result == 0 or result <= lost.passed_saving - 12 }
  claim result == 0 or any lost in stripes { result == lost.passed_saving - 12 }

  earliest = stripes.map(it => it.passed_saving).min() else panic("a lost file has a lost stripe")
  max(0, earliest - head_start)
}

// A spot is told only if a read has found it or the week is over, and otherwise its disk is blamed.
spec fn is_told_truly(piece: LostPiece, harm: Harm, is_over: Bool) -> Bool {
  match piece.cause {
    :bad_spot(some(finding)) => harm == :found_spot(piece.tick, finding)
    :bad_spot(none) => is_over and harm is :disk_went(_, _, some(formed)) and formed == piece.tick
    :disk(exit) => harm is :disk_went(how, tick, spot)
      and (how, tick) == (exit, piece.tick)
      and (spot is none or not is_over)
  }
}

spec fn comes_before(one: LostPiece, other: LostPiece) -> Bool {
  one.tick < other.tick or (one.tick == other.tick and one.bay < other.bay)
}

proof fn oldest_come_first(pieces: [LostPiece], moment: Int) {
  require every later in 0..pieces.size {
    every earlier in 0..later { pieces[earlier].tick <= pieces[later].tick }
  }

  claim every place in 0..pieces.size {
    (pieces[place].tick <= moment) == (place < pieces.count(it => it.tick <= moment))
  }

  if pieces.size > 0 { oldest_come_first(pieces[..pieces.size - 1], moment) }
}
