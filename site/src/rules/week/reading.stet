// Reading a stripe, which is the only way that a hidden bad spot comes to light.
part of week

fn Week.read(edit self, at: Int, reader: Reader) {
  claim stripe.is_read(@array.stripes[at], old @array.stripes[at])
  claim @array.stripes[at].lost_count()
    == old @array.stripes[at].true_lost_count()
    == @array.stripes[at].true_lost_count()
  claim differs_only_at(at, @array.stripes, old @array.stripes)
  claim @reports_read(at, reader, old @array.stripes[at])
  claim @last_read == (old @last_read).with_item_at(at, @now) and @array.disks == old @array.disks

  before = @array.stripes[at]
  @array.read(at)
  @harms[at].read(Finding { reader, tick: @now })
  @last_read[at] = @now

  for bay in 0..bay_count {
    invariant every earlier in 0..bay {
      if before.hides_spot(earlier) { @has_logged(:bad_spot_found(at, earlier, reader)) }
    }

    invariant if any earlier in 0..bay { before.hides_spot(earlier) } {
      @declares_truly()
    } else {
      @fates == old @fates
    }

    if @array.stripes[at].pieces[bay] != before.pieces[bay] {
      @note(:bad_spot_found(at, bay, reader))
      @note_fates()
    }
  }
}

// The stripe has just been read, and the log says that this reader found each spot that it hid.
spec fn Week.reports_read(self, at: Int, reader: Reader, before: Stripe) -> Bool {
  @is_just_read(at) and every bay in 0..bay_count {
    if before.hides_spot(bay) { @has_logged(:bad_spot_found(at, bay, reader)) }
  }
}

spec fn Week.is_just_read(self, at: Int) -> Bool {
  @last_read[at] == @now and every bay in 0..bay_count { not @array.stripes[at].hides_spot(bay) }
}

// Nothing stays hidden at the end, so it never pays to avoid looking.
fn Week.audit(edit self) {
  claim gains_nothing(@array.stripes, old @array.stripes)
  claim every at in 0..@array.stripes.size { @is_just_read(at) }

  for at in 0..@array.stripes.size { @read(at, :audit) }
}
