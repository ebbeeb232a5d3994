// What has taken each of a stripe's pieces, and when. This is the whole truth, with the bad spots
// that nobody has found, so the week keeps it private.
import ./journal { Reader }
import ./stripe { Bay, Spare, Stripe, bay_count }

// The date of the bad spots that the week began with.
pub const before_monday = -1

pub type Exit = failed | pulled

pub data Finding { reader: Reader, tick: Int }

// The first thing that has taken a piece since it was last sound.
pub type Harm =
  | unused
  | unharmed
  | hidden_spot(formed: Int)
  | found_spot(formed: Int, finding: Finding)
  // A spot may have got there first, and gone unread with the disk.
  | disk_went(exit: Exit, tick: Int, spot_formed: Int?)

pub type Harms { pub readonly spare: Spare, pub readonly pieces: [Harm; bay_count] }

// A stripe as the week finds it, when the first dead disk has just failed.
pub fn Harms.on_monday(subject: Stripe) -> Harms {
  claim result.mirrors(subject, 0)

  var probed = subject, pieces = [Harm.unused; bay_count]
  probed.read()
  for bay in 0..bay_count {
    pieces[bay] = match subject.pieces[bay] {
      :unused => :unused
      :sound => if probed.pieces[bay] == :sound { :unharmed } else { :hidden_spot(before_monday) }
      else => :disk_went(:failed, 0, none)
    }
  }

  Harms { spare: subject.spare, pieces }
}

pub fn Harms.hide_bad_spot(edit self, bay: Bay, now: Int) {
  claim @agrees_until(now, old self)

  if @pieces[bay] == :unharmed { @pieces[bay] = :hidden_spot(now) }
}

pub fn Harms.read(edit self, finding: Finding) {
  claim every moment: Int { @was_short_by(moment) == old @was_short_by(moment) }

  for bay in 0..bay_count {
    if @pieces[bay] is :hidden_spot(formed) { @pieces[bay] = :found_spot(formed, finding) }
  }
}

// A piece that's known to be lost keeps its cause, so replacing a dead disk changes none.
pub fn Harms.lose_disk(edit self, bay: Bay, exit: Exit, now: Int) {
  claim @agrees_until(now, old self)

  match @pieces[bay] {
    :unharmed => @pieces[bay] = :disk_went(exit, now, none)
    :hidden_spot(formed) => @pieces[bay] = :disk_went(exit, now, formed)
    else => return
  }
}

// The stripe has just been read and perhaps written, so a piece that looks sound really is.
pub fn Harms.forget_mended(edit self, subject: Stripe) {
  claim every moment: Int {
    if @was_short_by(moment) { old @was_short_by(moment) }
  }

  claim @spare == old @spare and every bay in 0..bay_count {
    @pieces[bay] == if subject.pieces[bay] == :sound { :unharmed } else { old @pieces[bay] }
  }

  for bay in 0..bay_count {
    if subject.pieces[bay] == :sound { @pieces[bay] = :unharmed }
  }
}

// The rest of this file is the claims' vocabulary. None of it runs.

// When the piece stopped being really good, if it has.
pub spec fn lost_since(harm: Harm) -> Int? {
  match harm {
    :unused | :unharmed => none
    :hidden_spot(formed) | :found_spot(formed, _) | :disk_went(_, _, some(formed)) => formed
    :disk_went(_, tick, none) => tick
  }
}

// The record has it that the stripe had fewer than four really good pieces by this moment.
pub spec fn Harms.was_short_by(self, moment: Int) -> Bool {
  opaque
  @pieces.count(harm => lost_since(harm) is some(tick) and tick <= moment) > @spare
}

pub spec fn Harms.agrees_until(self, now: Int, other: Harms) -> Bool {
  every moment: Int {
    if moment < now { @was_short_by(moment) == other.was_short_by(moment) }
  }
}

pub spec fn Harms.hides_nothing(self) -> Bool {
  every bay in 0..bay_count { @pieces[bay] is not :hidden_spot(_) }
}

// Just the pieces that are lost or hide a spot have a harm, and none is dated later than now.
pub spec fn Harms.mirrors(self, subject: Stripe, now: Int) -> Bool {
  opaque
  @spare == subject.spare and every bay in 0..bay_count {
    (harm, piece) = (@pieces[bay], subject.pieces[bay])
    (harm == :unused) == (piece == :unused)
      and (harm is :hidden_spot(_)) == subject.hides_spot(bay)
      and (harm is :found_spot(..) | :disk_went(..)) == stripe.is_lost(piece)
      and (lost_since(harm) else now) <= now
  }
}

// The record is right about the present, and has nothing later.
pub proof fn short_means_short(harms: Harms, subject: Stripe, now: Int) {
  require harms.mirrors(subject, now)
  claim harms.was_short_by(now) != subject.is_really_readable()
  claim if subject.is_really_readable() {
    every moment: Int { not harms.was_short_by(moment) }
  }
}
