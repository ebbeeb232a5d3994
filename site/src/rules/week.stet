// One week at the office: its state, and what always holds of it. Each thing that happens in it has
// a part in week/. The parts share this file's imports, and only they can see its private fields.
import ./alarm { Alarm }
import ./array { DiskArray, differs_only_at, gains_nothing, gains_piece }
import ./calendar { Shift }
import ./catalog
import ./file_state { Condition, Fate }
import ./harm { Finding, Harms }
import ./journal { Entry, Event, Reader }
import ./losses { Losses }
import ./office
import ./plan { Job, Plan, Shares, Split }
import ./post_mortem { LostStripe }
import ./repair_order
import ./risk
import ./scenario { Cue, Happening, Scenario }
import ./stripe { Bay, Stripe, bay_count }
import ./tape { Tape }

part week/moves, week/tick, week/jobs, week/mishaps, week/reading, week/log
part week/warnings, week/hindsight

pub type Week {
  pub readonly now: Int = 0,
  pub readonly array: DiskArray,
  pub readonly tape: Tape,
  pub readonly plan: Plan = Plan.factory(),
  // The stripes of the files whose boxes are ticked, whether or not a job has work on them. A file
  // is pinned by "Back up first", and hurried by "Rebuild sooner".
  pub readonly pinned: Set<Int> = Set(),
  pub readonly hurried: Set<Int> = Set(),
  pub readonly books: office.Books = office.Books {},
  // This is none while there's a spare disk on the shelf.
  pub readonly spare_due: Int? = none,
  pub readonly last_read: List<Int?> = List.filled(catalog.stripe_count, none),
  pub readonly fates: List<Fate> = List.filled(catalog.files.size, Fate.readable),
  // Why the clock has stopped, until that's been acknowledged. A new week has none.
  pub readonly alarm: Alarm = Alarm {},
  pub readonly journal: List<Entry> = [],
  pub readonly history: List<Sample> = [],
  // For each job, the effort that has gone toward its next stripe.
  efforts: [Int; 3] = [0; 3],
  next_to_check: Int = 0,
  // For each bay, whether it has a new disk whose rebuild the log hasn't yet called over.
  is_filling: [Bool; bay_count] = [false; bay_count],
  // For each stripe, what has taken its pieces.
  harms: List<Harms>,
  script: List<Cue>,
}
  claim @array.stripes.size == @tape.backups.size == @last_read.size == catalog.stripe_count
  claim @fates.size == catalog.files.size and @harms.size == catalog.stripe_count
  // No job saves up more than a stripe's worth of effort.
  claim every job: Job { 0 <= @efforts[Int(job)] < job.cost }
  // A replacement never clicks or fails.
  claim every method { keeps_replacements(@array, old @array) }
  // No copy is ever lost, and a stripe that's past saving is never copied and never comes back.
  claim every method { respects_tape(self, old self) }
  // A piece is left blank only when the technician puts in a disk.
  claim every method except [make, replace_disk] {
    blanks_nothing(@array.stripes, old @array.stripes)
  }
  // What's declared of each file keeps up with its stripes. It starts out true, in `Week.new`.
  claim every method {
    if old @declares_truly() { @declares_truly() }
  }
  // Each piece that isn't really good has a harm on record. So the record is right about the
  // present, and for a stripe with no copy, it never changes its word on the past.
  claim every at in 0..catalog.stripe_count { @harms[at].mirrors(@array.stripes[at], @now) }
  claim every method { keeps_the_past(self, old self) }
  // Only the technician ticks or clears a box.
  claim every method except [make] { @pinned == old @pinned and @hurried == old @hurried }
  // The log is only ever added to.
  claim every method { @journal.starts_with(old @journal) }

spec fn keeps_replacements(after: DiskArray, before: DiskArray) -> Bool {
  every bay in 0..bay_count {
    if before.disks[bay] == :replacement { after.disks[bay] == :replacement }
  }
}

spec fn respects_tape(after: Week, before: Week) -> Bool {
  every at in 0..catalog.stripe_count {
    if before.tape.backups[at] != :absent {
      after.tape.backups[at] != :absent
    } else if not before.array.stripes[at].is_really_readable() {
      after.tape.backups[at] == :absent and not after.array.stripes[at].is_really_readable()
    }
  }
}

spec fn blanks_nothing(after: [Stripe], before: [Stripe]) -> Bool {
  after.size == before.size and every at in 0..after.size {
    every bay in 0..bay_count {
      if after[at].pieces[bay] == :blank { before[at].pieces[bay] == :blank }
    }
  }
}

spec fn keeps_the_past(after: Week, before: Week) -> Bool {
  every at in 0..catalog.stripe_count {
    if after.tape.backups[at] == :absent {
      after.harms[at].agrees_until(after.now, before.harms[at])
    }
  }
}

pub fn Week.new(chosen: Scenario, seed: Int) -> Week {
  claim result.declares_truly() and result.pinned.is_empty() and result.hurried.is_empty()

  setup = scenario.set_up(chosen, seed)
  harms = setup.array.stripes.map(Harms.on_monday)
  var week = Week { array: setup.array, tape: setup.tape, harms, script: setup.script }
  week.note(:disk_failed(setup.dead_bay))
  week
}

pub fn Week.is_over(self) -> Bool { @now >= calendar.deadline }

pub fn Week.condition_of(self, file: catalog.OfficeFile) -> Condition {
  file_state.condition_of(file, @array.stripes, @tape)
}

fn Week.note(edit self, event: Event) {
  @journal.push(Entry { id: @journal.size, tick: @now, event })
}

spec fn Week.has_logged(self, event: Event) -> Bool {
  any entry in @journal { entry.event == event and entry.tick == @now }
}
