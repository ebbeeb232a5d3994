// What the scenario's script has in store: bad spots, failing disks and the staff's visits.
part of week

fn Week.follow_script(edit self) {
  claim gains_nothing(@array.stripes, old @array.stripes)

  for cue in @script.filter(cue => cue.tick == @now) { @undergo(cue.happening) }
}

// The script is about the old disks, so a replacement is spared whatever was coming to its bay.
fn Week.undergo(edit self, happening: Happening) {
  require if happening is :opened(at) | :edited(at) { 0 <= at < catalog.stripe_count }
  claim gains_nothing(@array.stripes, old @array.stripes)
  claim if happening is :opened(at) | :edited(at) {
    @reports_read(at, :staff, old @array.stripes[at])
  }

  // Only an edit outdates a copy, and the staff can edit only what they can read.
  claim if happening is :edited(at)
      and old @array.stripes[at].is_really_readable()
      and old @tape.backups[at] == :current {
    @tape.backups == (old @tape.backups).with_item_at(at, :outdated)
  } else {
    @tape.backups == old @tape.backups
  }

  // A disk dies only at its own failure, after it has clicked.
  claim every bay in 0..bay_count {
    was = old @array.disks[bay]
    (@array.disks[bay] == :dead)
      == (was == :dead or (was == :clicking and happening == :failure(bay)))
  }

  match happening {
    :bad_spot(at, bay) => if @array.disks[bay] != :replacement {
      @array.hide_bad_spot(at, bay)
      @harms[at].hide_bad_spot(bay, @now)
    }
    :clicking(bay) => if @array.disks[bay] == :aging {
      @array.start_clicking(bay)
      @note(:disk_clicking(bay))
    }
    :failure(bay) => if @array.disks[bay] == :clicking { @lose_disk(bay) }
    :opened(at) => @read(at, :staff)
    :edited(at) => {
      @read(at, :staff)
      if not @array.stripes[at].is_unreadable() { @tape.outdate(at) }
    }
  }
}

fn Week.lose_disk(edit self, bay: Bay) {
  proved require @array.disks[bay] != :replacement
  claim every at in 0..@array.stripes.size {
    stripe.loses_only(bay, :missing, @array.stripes[at], old @array.stripes[at])
  }

  claim if old @declares_truly() { was_foretold(self, old self) }
  claim every other in 0..bay_count {
    @array.disks[other] == if other == bay { :dead } else { old @array.disks[other] }
  }

  @array.lose_disk(bay)
  for edit harms in @harms { harms.lose_disk(bay, :failed, @now) }
  @note(:disk_failed(bay))
  @note_fates()
  proof losses_were_foretold(bay, self, old self)
}
