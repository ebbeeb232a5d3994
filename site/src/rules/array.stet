// The disk array: eight bays, and the stripes that are spread over them.
import ./repair_order
import ./stripe { Bay, Stripe, bay_count }

pub type Disk = aging | clicking | dead | replacement

pub type DiskArray { pub readonly disks: [Disk; bay_count], pub readonly stripes: List<Stripe> }
  // Nothing is ever counted as being on a dead disk, or as missing from one that works.
  claim every each_stripe in @stripes { agrees_with(each_stripe, @disks) }
  // A replacement has no bad spots, known or hidden.
  claim every each_stripe in @stripes {
    every bay in 0..bay_count {
      if @disks[bay] == :replacement {
        each_stripe.pieces[bay] != :bad_spot and not each_stripe.hides_spot(bay)
      }
    }
  }

spec fn agrees_with(subject: Stripe, disks: [Disk; bay_count]) -> Bool {
  every bay in 0..bay_count {
    subject.pieces[bay] == :unused or (subject.pieces[bay] == :missing) == (disks[bay] == :dead)
  }
}

// Every piece that's sound afterward was sound before.
pub spec fn gains_nothing(after: [Stripe], before: [Stripe]) -> Bool {
  after.size == before.size and every at in 0..after.size { not gains_piece(after[at], before[at]) }
}

pub spec fn gains_piece(after: Stripe, before: Stripe) -> Bool {
  any bay in 0..bay_count { after.pieces[bay] == :sound and before.pieces[bay] != :sound }
}

// If nothing was gained after the middle, whatever was gained overall had been gained by then.
pub proof fn gains_came_earlier(after: [Stripe], middle: [Stripe], before: [Stripe]) {
  require gains_nothing(after, middle) and middle.size == before.size
  claim every at in 0..after.size {
    if gains_piece(after[at], before[at]) { gains_piece(middle[at], before[at]) }
  }
}

pub spec fn differs_only_at(changed: Int, after: [Stripe], before: [Stripe]) -> Bool {
  after.size == before.size
    and every at in 0..after.size { at == changed or after[at] == before[at] }
}

// The disk in this bay is now `disk`, and the others are as they were.
spec fn becomes(bay: Bay, disk: Disk, after: [Disk; bay_count], before: [Disk; bay_count]) -> Bool {
  every other in 0..bay_count {
    after[other] == if other == bay { disk } else { before[other] }
  }
}

pub fn DiskArray.new() -> DiskArray { DiskArray { disks: [Disk.aging; bay_count], stripes: [] } }

// Adds a stripe over the marked bays, which have to be five or six.
pub fn DiskArray.add_stripe(edit self, uses_bay: [Bool; bay_count]) {
  require not @disks.has(:dead)

  @stripes.push(Stripe(uses_bay) else panic("a stripe has five or six pieces"))
}

pub fn DiskArray.hide_bad_spot(edit self, at: Int, bay: Bay) {
  proved require @disks[bay] != :replacement
  claim every other in 0..@stripes.size { @stripes[other].pieces == old @stripes[other].pieces }
  claim stripe.spoils_only(bay, @stripes[at], old @stripes[at])
  claim differs_only_at(at, @stripes, old @stripes) and @disks == old @disks

  @stripes[at].hide_bad_spot(bay)
}

pub fn DiskArray.read(edit self, at: Int) {
  claim stripe.is_read(@stripes[at], old @stripes[at]) and @disks == old @disks
  claim @stripes[at].lost_count()
    == old @stripes[at].true_lost_count()
    == @stripes[at].true_lost_count()
  claim gains_nothing(@stripes, old @stripes) and differs_only_at(at, @stripes, old @stripes)

  @stripes[at].read()
}

pub fn DiskArray.start_clicking(edit self, bay: Bay) {
  claim @stripes == old @stripes
  claim becomes(
    bay,
    if old @disks[bay] == :aging { :clicking } else { old @disks[bay] },
    @disks,
    old @disks,
  )

  if @disks[bay] == :aging { @disks[bay] = :clicking }
}

pub fn DiskArray.lose_disk(edit self, bay: Bay) {
  claim gains_nothing(@stripes, old @stripes) and becomes(bay, :dead, @disks, old @disks)
  claim every at in 0..@stripes.size {
    was = (old @stripes)[at]
    stripe.loses_only(bay, :missing, @stripes[at], was)
      and @stripes[at].is_unreadable() == (was.is_unreadable() or was.depends_on(bay))
      and @stripes[at].true_lost_count() >= was.true_lost_count()
  }

  @disks[bay] = :dead
  for edit each_stripe in @stripes { each_stripe.lose_disk(bay) }
}

// Whatever was in the bay goes, even if it still worked, and the new disk holds nothing yet.
pub fn DiskArray.replace_disk(edit self, bay: Bay) {
  claim gains_nothing(@stripes, old @stripes) and becomes(bay, :replacement, @disks, old @disks)
  claim every each_stripe in @stripes { each_stripe.pieces[bay] != :sound }
  claim every at in 0..@stripes.size {
    was = (old @stripes)[at]
    stripe.loses_only(bay, :blank, @stripes[at], was)
      and @stripes[at].is_unreadable() == (was.is_unreadable() or was.depends_on(bay))
      and @stripes[at].true_lost_count() >= was.true_lost_count()
  }

  @disks[bay] = :replacement
  for edit each_stripe in @stripes { each_stripe.replace_disk(bay) }
}

// Repairs one stripe, and returns its position. A caller gets a say only among the least protected.
pub fn DiskArray.repair_next(edit self, hurried: Set<Int>) -> Int? {
  claim (result is none) == not (old @stripes).any(it => it.is_repairable())
  claim if result is none { @stripes == old @stripes }
  claim if result is some(chosen) {
    differs_only_at(chosen, @stripes, old @stripes)
      and not @stripes[chosen].is_repairable()
      and repair_order.is_first(chosen, old @stripes, hurried)
      and (old @stripes)[chosen].is_repairable()
      and every other in old @stripes {
        if other.is_repairable() { (old @stripes)[chosen].protection() <= other.protection() }
      }
  }

  claim if result is some(chosen) { stripe.is_repaired(@stripes[chosen], old @stripes[chosen]) }
  claim @disks == old @disks

  chosen = try repair_order.next(@stripes, hurried)
  @stripes[chosen].repair()
  chosen
}

pub fn DiskArray.restore(edit self, at: Int) {
  claim stripe.is_rewritten(@stripes[at], old @stripes[at])
  claim if old @stripes[at].can_be_restored() { not @stripes[at].is_unreadable() }
  claim differs_only_at(at, @stripes, old @stripes) and @disks == old @disks

  @stripes[at].restore()
}
