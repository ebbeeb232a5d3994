// A stripe is one slice of a file, spread over several disks with at most one piece on each.

pub const bay_count = 8

// Any four of a stripe's pieces are enough to work out the others.
pub const data_pieces = 4

pub type Bay = Int where 0 <= it < bay_count
pub type Spare = Int where 1 <= it <= 2

// What the console knows about a stripe's piece in one bay.
pub type Piece =
  | unused    // The stripe keeps nothing in this bay.
  | sound     // It's readable, as far as anyone knows.
  | bad_spot  // A read of it has failed.
  | missing   // Its disk is dead.
  | blank     // Its disk is a replacement, and it hasn't been rebuilt there yet.

pub table is_lost(piece: Piece) -> Bool {
  :unused or :sound               => false
  :bad_spot or :missing or :blank => true
}

// A lost piece can be written again only where there's a working disk to write it to.
pub table can_be_rewritten(piece: Piece) -> Bool {
  :bad_spot or :blank           => true
  :unused or :sound or :missing => false
}

pub type Stripe {
  pub readonly spare: Spare,
  pub readonly pieces: [Piece; bay_count],
  // These are the bad spots that no read has met. They're private, so the only way to learn of
  // them is to read the stripe.
  hidden_spots: [Bool; bay_count],
}
  claim @pieces.count(piece => piece != :unused) == data_pieces + @spare
  claim every bay in 0..bay_count {
    if @hidden_spots[bay] { @pieces[bay] == :sound }
  }

// Makes a whole stripe, with a piece in each bay that's marked. Five bays give it one spare piece,
// and six give it two.
pub fn Stripe.new(uses_bay: [Bool; bay_count]) -> Stripe? {
  claim if result is some(stripe) { stripe.true_lost_count() == 0 }

  var pieces = [Piece.unused; bay_count]
  for bay in 0..bay_count {
    if uses_bay[bay] { pieces[bay] = :sound }
  }

  spare = try Spare.of(pieces.count(piece => piece != :unused) - data_pieces)
  Stripe { spare, pieces, hidden_spots: [false; bay_count] }
}

pub fn Stripe.lost_count(self) -> Int { @pieces.count(is_lost) }

// This counts the hidden bad spots too. Only a claim can ask for it.
pub spec fn Stripe.true_lost_count(self) -> Int {
  @lost_count() + @hidden_spots.count(is_bad => is_bad)
}

pub spec fn Stripe.hides_spot(self, bay: Bay) -> Bool { @hidden_spots[bay] }

// Every spot that was hidden is now known, and nothing else has changed.
pub spec fn is_read(after: Stripe, before: Stripe) -> Bool {
  after.spare == before.spare and every bay in 0..bay_count {
    not after.hides_spot(bay)
      and after.pieces[bay] == if before.hides_spot(bay) { :bad_spot } else { before.pieces[bay] }
  }
}

// Enough pieces are really good to work out the rest, whatever the console believes.
pub spec fn Stripe.is_really_readable(self) -> Bool { @true_lost_count() <= @spare }

// Every piece on a working disk is now really good, and those on dead disks are still missing.
pub spec fn is_rewritten(after: Stripe, before: Stripe) -> Bool {
  after.spare == before.spare and every bay in 0..bay_count {
    was = before.pieces[bay]
    not after.hides_spot(bay)
      and after.pieces[bay] == if was is :unused | :missing { was } else { :sound }
  }
}

// It's all mended if enough of its pieces were really good, and otherwise it has only been read.
pub spec fn is_repaired(after: Stripe, before: Stripe) -> Bool {
  after.is_unreadable() != before.is_really_readable()
    and if before.is_really_readable() {
      is_rewritten(after, before)
    } else {
      is_read(after, before)
    }
}

// Any piece in this bay has gone, leaving `left`. The other bays are as they were, out of sight
// too.
pub spec fn loses_only(bay: Bay, left: Piece, after: Stripe, before: Stripe) -> Bool {
  after.spare == before.spare
    and after.pieces[bay] == (if before.pieces[bay] == :unused { :unused } else { left })
    and every other in 0..bay_count {
      other == bay
        or (after.pieces[other] == before.pieces[other]
          and after.hides_spot(other) == before.hides_spot(other))
    }
}

// The piece in this bay now hides a bad spot, if it was sound, and nothing else has changed.
pub spec fn spoils_only(bay: Bay, after: Stripe, before: Stripe) -> Bool {
  after.spare == before.spare and after.pieces == before.pieces and every other in 0..bay_count {
    after.hides_spot(other)
      == (before.hides_spot(other) or (other == bay and before.pieces[bay] == :sound))
  }
}

// How many more pieces the stripe is known to be able to lose. It's negative once it's unreadable.
pub fn Stripe.protection(self) -> Int {
  claim result == @pieces.count(piece => piece == :sound) - data_pieces

  @spare - @lost_count()
}

pub fn Stripe.is_unreadable(self) -> Bool {
  claim result == (@lost_count() > @spare)

  // It's never given up while enough pieces are left, and never trusted once too few are.
  claim result == (@pieces.count(piece => piece == :sound) < data_pieces)

  @protection() < 0
}

// Whether losing this one disk would take the stripe from readable to unreadable.
pub fn Stripe.depends_on(self, bay: Bay) -> Bool { @protection() == 0 and @pieces[bay] == :sound }

pub fn Stripe.is_repairable(self) -> Bool {
  claim result == (@protection() >= 0 and (@pieces.has(:bad_spot) or @pieces.has(:blank)))

  not @is_unreadable() and @pieces.any(can_be_rewritten)
}

// A piece goes bad, and nothing that can be seen changes.
pub fn Stripe.hide_bad_spot(edit self, bay: Bay) {
  claim spoils_only(bay, self, old self) and @true_lost_count() >= old @true_lost_count()

  if @pieces[bay] == :sound { @hidden_spots[bay] = true }
}

// Reads every piece, which brings the hidden bad spots to light.
pub fn Stripe.read(edit self) {
  claim is_read(self, old self)
  claim @lost_count() == old @true_lost_count() and @true_lost_count() == @lost_count()

  for bay in 0..bay_count {
    if @hidden_spots[bay] { @pieces[bay] = :bad_spot }
    @hidden_spots[bay] = false
  }
}

pub fn Stripe.lose_disk(edit self, bay: Bay) {
  claim loses_only(bay, :missing, self, old self) and @true_lost_count() >= old @true_lost_count()
  claim @is_unreadable() == (old @is_unreadable() or old @depends_on(bay))

  @take_away(bay, :missing)
}

// The new disk is empty, so the stripe is no better protected until it has been rebuilt.
pub fn Stripe.replace_disk(edit self, bay: Bay) {
  claim loses_only(bay, :blank, self, old self) and @true_lost_count() >= old @true_lost_count()
  claim @protection() <= old @protection()
  claim @is_unreadable() == (old @is_unreadable() or old @depends_on(bay))
  claim @pieces[bay] == :blank or @pieces[bay] == :unused

  @take_away(bay, :blank)
}

fn Stripe.take_away(edit self, bay: Bay, left: Piece) {
  proved require is_lost(left)
  claim loses_only(bay, left, self, old self)

  if @pieces[bay] == :unused { return }
  @pieces[bay] = left
  @hidden_spots[bay] = false
}

// Reads the stripe, and works out its lost pieces from the rest if enough of those turn out good.
pub fn Stripe.repair(edit self) {
  claim @spare == old @spare
  claim @is_unreadable() == (old @true_lost_count() > @spare)
  claim if not @is_unreadable() {
    @true_lost_count() == old @pieces.count(it => it == :missing)
  }

  // No piece is ever made up from too little.
  claim is_repaired(self, old self)

  @read()
  if not @is_unreadable() { @rewrite() }
}

// Writing a copy back only helps if there are enough working disks to hold it.
pub fn Stripe.can_be_restored(self) -> Bool {
  @is_unreadable() and @pieces.count(piece => piece == :missing) <= @spare
}

// Writes the stripe afresh onto every working disk, from a copy that was kept elsewhere.
pub fn Stripe.restore(edit self) {
  claim is_rewritten(self, old self)
  claim old @can_be_restored() == (old @is_unreadable() and not @is_unreadable())

  @read()
  @rewrite()
}

fn Stripe.rewrite(edit self) {
  claim @spare == old @spare and @hidden_spots == old @hidden_spots
  claim @lost_count() == old @pieces.count(piece => piece == :missing)
  claim every bay in 0..bay_count {
    @pieces[bay] == if can_be_rewritten(old @pieces[bay]) { Piece.sound } else { old @pieces[bay] }
  }

  for bay in 0..bay_count {
    if can_be_rewritten(@pieces[bay]) { @pieces[bay] = :sound }
  }
}
