// What has taken each of a stripe's pieces, and when. This is the whole truth, with the bad spots
// that nobody has found, so the week keeps it private.
import ./journal { Reader }
import ./stripe { Bay, Stripe, bay_count }

// The date of the bad spots that the week began with.
pub const before_monday = -1

pub type Exit = failed | pulled

pub data Finding { reader: Reader, tick: Int }

// The first thing that has taken a piece since it was last sound.
pub type Harm =
  | unused
  | unharmed
  | hidden_spot(formed: Int)
  | found_spot(formed: Int, finding: Finding)
  // A spot may have got there first, and gone unread with the disk.
  | disk_went(exit: Exit, tick: Int, spot_formed: Int?)

pub type Harms { pub readonly pieces: [Harm; bay_count] }

// A stripe as the week finds it, when the first dead disk has just failed.
pub fn Harms.on_monday(subject: Stripe) -> Harms {
  claim result.mirrors(subject, 0)

  var probed = subject, pieces = [Harm.unused; bay_count]
  probed.read()
  for bay in 0..bay_count {
    pieces[bay] = match subject.pieces[bay] {
      :unused => :unused
      :sound => if probed.pieces[bay] == :sound { :unharmed } else { :hidden_spot(before_monday) }
      else => :disk_went(:failed, 0, none)
    }
  }

  Harms { pieces }
}

pub fn Harms.hide_bad_spot(edit self, bay: Bay, now: Int) {
  if @pieces[bay] == :unharmed { @pieces[bay] = :hidden_spot(now) }
}

pub fn Harms.read(edit self, finding: Finding) {
  for bay in 0..bay_count {
    if @pieces[bay] is :hidden_spot(formed) { @pieces[bay] = :found_spot(formed, finding) }
  }
}

// A piece that's known to be lost keeps its cause, so replacing a dead disk changes none.
pub fn Harms.lose_disk(edit self, bay: Bay, exit: Exit, now: Int) {
  match @pieces[bay] {
    :unharmed => @pieces[bay] = :disk_went(exit, now, none)
    :hidden_spot(formed) => @pieces[bay] = :disk_went(exit, now, formed)
    else => return
  }
}

// The stripe has just been read and perhaps written, so a piece that looks sound really is.
pub fn Harms.forget_mended(edit self, subject: Stripe) {
  claim every bay in 0..bay_count {
    @pieces[bay] == if subject.pieces[bay] == :sound { :unharmed } else { old @pieces[bay] }
  }

  for bay in 0..bay_count {
    if subject.pieces[bay] == :sound { @pieces[bay] = :unharmed }
  }
}

// The rest of this file is the claims' vocabulary. None of it runs.

// When the piece stopped being really good, if it has.
pub spec fn lost_since(harm: Harm) -> Int? {
  match harm {
    :unused | :unharmed => none
    :hidden_spot(formed) | :found_spot(formed, _) | :disk_went(_, _, some(formed)) => formed
    :disk_went(_, tick, none) => tick
  }
}

// How many of the stripe's lost pieces, hidden ones too, are dated this moment or earlier.
pub spec fn Harms.lost_by(self, moment: Int) -> Int {
  @pieces.count(harm => lost_since(harm) is some(tick) and tick <= moment)
}

pub spec fn Harms.hides_nothing(self) -> Bool {
  every bay in 0..bay_count { @pieces[bay] is not :hidden_spot(_) }
}

// Just the pieces that are lost or hide a spot have a harm, and none is dated later than now.
pub spec fn Harms.mirrors(self, subject: Stripe, now: Int) -> Bool {
  opaque
  every bay in 0..bay_count {
    (harm, piece) = (@pieces[bay], subject.pieces[bay])
    (harm == :unused) == (piece == :unused)
      and (harm is :hidden_spot(_)) == subject.hides_spot(bay)
      and (harm is :found_spot(..) | :disk_went(..)) == stripe.is_lost(piece)
      and (lost_since(harm) else now) <= now
  }
}

// No new harm is dated earlier than now, and a stripe that's past saving keeps all that it had.
pub spec fn Harms.follows(self, before: Harms, now: Int, is_past_saving: Bool) -> Bool {
  opaque
  every bay in 0..bay_count {
    (since, was) = (lost_since(@pieces[bay]), lost_since(before.pieces[bay]))
    since == was or ((since else now) == now and not (is_past_saving and was is not none))
  }
}
