// One week at the office: the technician's moves, and all that happens as the clock runs.
import ./array { DiskArray, differs_only_at, gains_nothing, gains_piece }
import ./calendar { Shift }
import ./catalog
import ./harm { Finding, Harms }
import ./journal { Entry, Event, Fate, Reader }
import ./losses { Losses }
import ./office
import ./plan { Job, Plan, Shares, Split }
import ./post_mortem { LostStripe }
import ./repair_order
import ./risk
import ./scenario { Cue, Happening, Scenario }
import ./stripe { Bay, Stripe, bay_count }
import ./tape { Tape }

pub const courier_hours = 26

pub type Move =
  | replace_disk(Bay)
  | give(shift: Shift, job: Job, shares: Shares)
  | pin(file: catalog.FileId, is_pinned: Bool)
  | hurry(file: catalog.FileId, is_hurried: Bool)

// How one tick went: the staff's work during it, and the number of files at risk when it began.
pub data Sample { work: Int, at_risk: Int }

pub type Week {
  pub readonly now: Int = 0,
  pub readonly array: DiskArray,
  pub readonly tape: Tape,
  pub readonly plan: Plan = Plan.factory(),
  // The stripes that the technician has asked to have rebuilt sooner, whether or not they need it.
  pub readonly hurried: Set<Int> = Set(),
  pub readonly books: office.Books = office.Books {},
  // This is none while there's a spare disk on the shelf.
  pub readonly spare_due: Int? = none,
  pub readonly last_read: List<Int?> = List.filled(catalog.stripe_count, none),
  pub readonly fates: List<Fate> = List.filled(catalog.files.size, Fate.readable),
  // The files that the last tick left worse off, or a pull since, until they've been acknowledged.
  pub readonly new_losses: Losses = Losses {},
  pub readonly journal: List<Entry> = [],
  pub readonly history: List<Sample> = [],
  // For each job, the effort that has gone toward its next stripe.
  efforts: [Int; 3] = [0; 3],
  next_to_check: Int = 0,
  // For each bay, whether it has a new disk whose rebuild the log hasn't yet called over.
  is_filling: [Bool; bay_count] = [false; bay_count],
  // For each stripe, what has taken its pieces.
  harms: List<Harms>,
  script: List<Cue>,
}
  claim @array.stripes.size == @tape.backups.size == @last_read.size == catalog.stripe_count
  claim @fates.size == catalog.files.size and @harms.size == catalog.stripe_count
  // No job saves up more than a stripe's worth of effort.
  claim every job: Job { 0 <= @efforts[Int(job)] < job.cost }
  // A replacement never clicks or fails.
  claim every method { keeps_replacements(@array, old @array) }
  // No copy is ever lost, and a stripe that's past saving is never copied and never comes back.
  claim every method { respects_tape(self, old self) }
  // A piece is left blank only when the technician puts in a disk.
  claim every method except [make, replace_disk] {
    blanks_nothing(@array.stripes, old @array.stripes)
  }
  // What's declared of each file keeps up with its stripes. It starts out true, in `Week.new`.
  claim every method {
    if old @declares_truly() { @declares_truly() }
  }
  // Each piece that isn't really good has a harm on record. So the record is right about the
  // present, and for a stripe with no copy, it never changes its word on the past.
  claim every at in 0..catalog.stripe_count { @harms[at].mirrors(@array.stripes[at], @now) }
  claim every method { keeps_the_past(self, old self) }
  // Only the technician says what's to be rebuilt sooner.
  claim every method except [make, hurry] { @hurried == old @hurried }
  // The log is only ever added to.
  claim every method { @journal.starts_with(old @journal) }

pub fn Week.new(chosen: Scenario, seed: Int) -> Week {
  claim result.declares_truly() and result.hurried.is_empty()

  setup = scenario.set_up(chosen, seed)
  harms = setup.array.stripes.map(Harms.on_monday)
  var week = Week { array: setup.array, tape: setup.tape, harms, script: setup.script }
  week.note(:disk_failed(setup.dead_bay))
  week
}

pub fn Week.is_over(self) -> Bool { @now >= calendar.deadline }

pub fn Week.can_replace_disk(self) -> Bool { @spare_due is none and not @is_over() }

pub fn Week.files_at_risk(self) -> List<catalog.OfficeFile> {
  risk.files_at_risk(catalog.files, @array.stripes, @tape)
}

// What would be lost if this bay's disk failed or were pulled now, going by what's known.
pub fn Week.losses_without(self, bay: Bay) -> Losses {
  claim @is_warning_for(bay, result)
  claim never uses Stripe.read

  var supposed = @array
  supposed.lose_disk(bay)
  losses.between(@fates, catalog.files.map(file => journal.fate_of(file, supposed.stripes, @tape)))
}

// The file's stripes that are unreadable and have no copy, and how each came to be so.
pub fn Week.post_mortem(self, file: catalog.OfficeFile) -> List<LostStripe> {
  claim every told in result {
    file.holds(told.at) and @tape.is_gone_for_good(@array.stripes, told.at)
  }

  claim every at in file.start..file.end {
    if @tape.is_gone_for_good(@array.stripes, at) {
      any told in result { told.at == at }
    }
  }

  // Until the week is over, it names no spot that a read hasn't found.
  claim if not @is_over() {
    every told in result {
      every piece in told.pieces {
        piece.cause != :bad_spot(none) and stripe.is_lost(@array.stripes[told.at].pieces[piece.bay])
      }
    }
  }

  // After the audit, its time of passing saving is the one on record.
  claim every told in result {
    if @is_over() and @is_just_read(told.at) {
      every moment: Int {
        (told.passed_saving <= moment) == @harms[told.at].was_short_by(moment)
      }
    }
  }

  var lost = List<LostStripe>()
  for at in file.start..file.end {
    if @tape.is_gone_for_good(@array.stripes, at) {
      lost.push(post_mortem.explain(at, @harms[at], @is_over()))
    }
  }

  lost
}

pub fn Week.make(edit self, move: Move) {
  // Nothing that the technician does protects a stripe by itself. That takes a rebuild or a
  // restore.
  claim gains_nothing(@array.stripes, old @array.stripes)

  // If there's a spare, it goes into just the bay that was asked for. No other move touches the
  // array.
  claim if move is :replace_disk(bay) and old @can_replace_disk() {
    @array.disks[bay] == :replacement
      and not @can_replace_disk()
      and every at in 0..@array.stripes.size {
        stripe.loses_only(bay, :blank, @array.stripes[at], old @array.stripes[at])
      }
  } else {
    @array == old @array
  }

  // No move makes or outdates a copy, and a pull takes only files that were listed as at risk.
  claim @tape.backups == old @tape.backups
  claim if old @declares_truly() { was_foretold(self, old self) }

  // The warning before a pull names just the files whose fate it changes, under their new fates.
  claim if move is :replace_disk(bay) and old @can_replace_disk() {
    (old @losses_without(bay)).names_changes(old @fates, @fates)
  }

  // Those files join the new losses. The rest stay, though one may go from on tape to gone.
  claim keeps_up_losses(self, old self)

  // Hurrying a file marks or clears just its stripes, and no other move does.
  claim if move is :hurry(id, is_hurried) and not old @is_over() {
    every at: Int {
      @hurried.has(at)
        == if catalog.files[id].holds(at) { is_hurried } else { old @hurried.has(at) }
    }
  } else {
    @hurried == old @hurried
  }

  // It changes nothing else. So the rebuild neither gains time nor loses any, and the tape's order
  // stays.
  claim if move is :hurry(..) { identical(self, Week { ..old self, hurried: @hurried }) }

  if @is_over() { return }
  match move {
    :replace_disk(bay) => @replace_disk(bay)
    :give(shift, job, shares) => @plan.set(shift, job, shares)
    :pin(id, is_pinned) => {
      file = catalog.files[id]
      for at in file.start..file.end { @tape.set_pinned(at, is_pinned) }
    }
    :hurry(id, is_hurried) => @hurry(catalog.files[id], is_hurried)
  }
}

fn Week.hurry(edit self, file: catalog.OfficeFile, is_hurried: Bool) {
  claim every at: Int {
    @hurried.has(at) == if file.holds(at) { is_hurried } else { old @hurried.has(at) }
  }

  for at in file.start..file.end {
    if is_hurried { @hurried.add(at) } else { @hurried.swap_remove(at) }
  }
}

fn Week.replace_disk(edit self, bay: Bay) {
  claim if old @declares_truly() { was_foretold(self, old self) }
  claim if old @can_replace_disk() { (old @losses_without(bay)).names_changes(old @fates, @fates) }

  if not @can_replace_disk() { return }
  fates_before = @fates
  @array.replace_disk(bay)
  for edit harms in @harms { harms.lose_disk(bay, :pulled, @now) }
  @spare_due = @now + courier_hours * calendar.ticks_per_hour
  @is_filling[bay] = true
  @note(:disk_replaced(bay))
  @note_fates()
  @note_rebuilt_disks()
  @new_losses = @new_losses.followed_by(losses.between(fates_before, @fates))
  proof losses_were_foretold(bay, self, old self)
  proof warning_came_true(bay, old @losses_without(bay), self, old self)
}

pub fn Week.acknowledge_losses(edit self) { @new_losses = Losses {} }

// The stripes that a job has yet to do, in order. The check goes round and round.
pub fn Week.queue(self, job: Job) -> List<Int> {
  count = @array.stripes.size
  match job {
    :rebuild => repair_order.queue(@array.stripes, @hurried)
    :check => List.filled_by(count, step => (@next_to_check + step) % count)
    :backup => @tape.queue(@array.stripes)
  }
}

// The effort that it will take for the job to get through its queue.
pub fn Week.effort_left(self, job: Job) -> Int {
  waiting = @queue(job).size
  if waiting == 0 { 0 } else { waiting * job.cost - @efforts[Int(job)] }
}

// When the job will have got through its queue, if nothing changes.
pub fn Week.finish_time(self, job: Job) -> Int? { @plan.finish_time(job, @now, @effort_left(job)) }

// A job that has nothing to do leaves its share to the staff.
pub fn Week.split_in_use(self, shift: Shift) -> Split {
  claim every job: Job {
    result.shares_for(job)
      == if @queue(job).is_empty() { 0 } else { @plan.during(shift).shares_for(job) }
  }

  var split = @plan.during(shift)
  for job in Job.all {
    if @queue(job).is_empty() { split = split.giving(job, 0) }
  }

  split
}

// Lets ten minutes go by.
pub fn Week.advance(edit self) {
  // A piece becomes sound only by a repair of the least protected stripe, or from a copy on tape.
  claim every at in 0..@array.stripes.size {
    if gains_piece(@array.stripes[at], old @array.stripes[at]) {
      old @may_gain(at, @split_planned())
    }
  }

  // Time passes, and a rebuild that has been given a stripe's worth of it does fill that stripe.
  claim if old @is_over() { identical(self, old self) } else { @now == old @now + 1 }
  claim if not old @is_over() and old @can_afford(:rebuild, @split_planned().rebuild) {
    has_filled_next(self, old self)
  }

  // The staff get what's left by the jobs that have work to do, no more and no less.
  claim if not old @is_over() {
    left_over = old @split_in_use(calendar.shift_of(@now)).left_over()
    @history.last() is some(sample)
      and sample.work == office.work_done(old @now, left_over, old office.hindrance(@array.stripes))
  }

  // The new losses go by how each file stands at the end of the tick, whatever happened on the way.
  claim if not old @is_over() { @new_losses.names_changes(old @fates, @fates) }

  // Every read goes through a function that's proved to log what it finds.
  claim never uses Stripe.read except [Week.read, Week.rebuild, Week.back_up]

  // The closing audit leaves nothing hidden, in any stripe.
  claim if @is_over() and not old @is_over() {
    every at in 0..@array.stripes.size { @is_just_read(at) }
  }

  if @is_over() { return }
  split = @split_in_use(calendar.shift_of(@now))
  work = office.work_done(@now, split.left_over(), office.hindrance(@array.stripes))
  @books.add(work)
  @history.push(Sample { work, at_risk: @files_at_risk().size })

  fates_before = @fates
  @now += 1
  @run_jobs(split)

  // Only the jobs write, so what's true of their gains is true of the whole tick's.
  spec worked = @array.stripes
  @follow_script()
  if @spare_due == @now {
    @spare_due = none
    @note(:spare_arrived)
  }

  if @is_over() { @audit() }
  @note_rebuilt_disks()
  @new_losses = losses.between(fates_before, @fates)
  proof array.gains_came_earlier(@array.stripes, worked, old @array.stripes)
}

fn Week.run_jobs(edit self, split: Split) {
  claim every at in 0..@array.stripes.size {
    if gains_piece(@array.stripes[at], old @array.stripes[at]) { old @may_gain(at, split) }
  }

  claim if old @can_afford(:rebuild, split.rebuild) { has_filled_next(self, old self) }

  for turn, job in Job.all {
    invariant if turn == 0 { @array == old @array and @efforts == old @efforts }
    invariant if turn > 0 and old @can_afford(:rebuild, split.rebuild) {
      has_filled_next(self, old self)
    }

    invariant if turn <= 2 { @tape == old @tape }
    invariant every at in 0..@array.stripes.size {
      is_only_read(@array.stripes[at], old @array.stripes[at]) or old @may_gain(at, split)
    }

    @run(job, split.shares_for(job))
  }
}

fn Week.follow_script(edit self) {
  claim gains_nothing(@array.stripes, old @array.stripes)

  for cue in @script.filter(cue => cue.tick == @now) { @undergo(cue.happening) }
}

// Nothing stays hidden at the end, so it never pays to avoid looking.
fn Week.audit(edit self) {
  claim gains_nothing(@array.stripes, old @array.stripes)
  claim every at in 0..@array.stripes.size { @is_just_read(at) }

  for at in 0..@array.stripes.size { @read(at, :audit) }
}

// A job picks its stripe only once the effort is there, so it always acts on the latest news.
fn Week.run(edit self, job: Job, shares: Shares) {
  claim if job != :backup { @tape == old @tape }
  claim every at in 0..@array.stripes.size {
    is_only_read(@array.stripes[at], old @array.stripes[at])
      or (shares > 0 and old @may_write(job, at))
  }

  claim if job == :rebuild and old @can_afford(job, shares) { has_filled_next(self, old self) }

  var effort = @efforts[Int(job)] + shares
  while effort >= job.cost {
    invariant 0 <= effort <= old @efforts[Int(job)] + shares
    invariant if job == :rebuild and old @can_afford(job, shares) and effort < job.cost {
      has_filled_next(self, old self)
    }

    invariant if job != :check and effort >= job.cost {
      @array == old @array and @tape == old @tape
    }

    invariant every at in 0..@array.stripes.size {
      is_only_read(@array.stripes[at], old @array.stripes[at])
        or (shares > 0 and old @may_write(job, at))
    }

    at = @queue(job).first() else break
    effort -= job.cost
    match job {
      :rebuild => @rebuild(at)
      :check => @check(at)
      :backup => @back_up(at)
    }
  }

  @efforts[Int(job)] = if @queue(job).is_empty() { 0 } else { effort }
}

fn Week.rebuild(edit self, at: Int) {
  proved require repair_order.is_first(at, @array.stripes, @hurried)

  // The stripe that's read is the one that's repaired. A read can only make it more urgent, so it's
  // still next unless it's beyond repair.
  claim stripe.is_repaired(@array.stripes[at], old @array.stripes[at])
  claim differs_only_at(at, @array.stripes, old @array.stripes)
  claim @reports_read(at, :rebuild, old @array.stripes[at])

  @read(at, :rebuild)
  if not @array.stripes[at].is_repairable() { return }
  spec found = @array.stripes
  proof harm.short_means_short(@harms[at], found[at], @now)
  _ = @array.repair_next(@hurried)
  prove differs_only_at(at, @array.stripes, found)
    and stripe.is_rewritten(@array.stripes[at], found[at])
  prove every other in 0..catalog.stripe_count {
    @array.stripes[other].is_unreadable() == found[other].is_unreadable()
  }

  @harms[at].forget_mended(@array.stripes[at])
}

fn Week.check(edit self, at: Int) {
  require 0 <= at < catalog.stripe_count
  claim stripe.is_read(@array.stripes[at], old @array.stripes[at])
    and is_only_read(@array.stripes[at], old @array.stripes[at])
  claim differs_only_at(at, @array.stripes, old @array.stripes) and @tape == old @tape
  claim @reports_read(at, :check, old @array.stripes[at])

  @read(at, :check)
  @next_to_check = (at + 1) % @array.stripes.size
}

fn Week.back_up(edit self, at: Int) {
  claim is_only_read(@array.stripes[at], old @array.stripes[at]) or old @may_write(:backup, at)
  claim differs_only_at(at, @array.stripes, old @array.stripes)
  claim @reports_read(at, :backup, old @array.stripes[at])

  @read(at, :backup)
  loses_changes = @array.stripes[at].can_be_restored() and @tape.backups[at] == :outdated
  @tape.work_on(edit @array, at)
  @harms[at].forget_mended(@array.stripes[at])
  if loses_changes { @books.lose_changes() }
  @note_fates()
}

// The script is about the old disks, so a replacement is spared whatever was coming to its bay.
fn Week.undergo(edit self, happening: Happening) {
  require if happening is :opened(at) | :edited(at) { 0 <= at < catalog.stripe_count }
  claim gains_nothing(@array.stripes, old @array.stripes)
  claim if happening is :opened(at) | :edited(at) {
    @reports_read(at, :staff, old @array.stripes[at])
  }

  // Only an edit outdates a copy, and the staff can edit only what they can read.
  claim if happening is :edited(at)
      and old @array.stripes[at].is_really_readable()
      and old @tape.backups[at] == :current {
    @tape.backups == (old @tape.backups).with_item_at(at, :outdated)
  } else {
    @tape.backups == old @tape.backups
  }

  // A disk dies only at its own failure, after it has clicked.
  claim every bay in 0..bay_count {
    was = old @array.disks[bay]
    (@array.disks[bay] == :dead)
      == (was == :dead or (was == :clicking and happening == :failure(bay)))
  }

  match happening {
    :bad_spot(at, bay) => if @array.disks[bay] != :replacement {
      @array.hide_bad_spot(at, bay)
      @harms[at].hide_bad_spot(bay, @now)
    }
    :clicking(bay) => if @array.disks[bay] == :aging {
      @array.start_clicking(bay)
      @note(:disk_clicking(bay))
    }
    :failure(bay) => if @array.disks[bay] == :clicking { @lose_disk(bay) }
    :opened(at) => @read(at, :staff)
    :edited(at) => {
      @read(at, :staff)
      if not @array.stripes[at].is_unreadable() { @tape.outdate(at) }
    }
  }
}

fn Week.lose_disk(edit self, bay: Bay) {
  proved require @array.disks[bay] != :replacement
  claim every at in 0..@array.stripes.size {
    stripe.loses_only(bay, :missing, @array.stripes[at], old @array.stripes[at])
  }

  claim if old @declares_truly() { was_foretold(self, old self) }
  claim every other in 0..bay_count {
    @array.disks[other] == if other == bay { :dead } else { old @array.disks[other] }
  }

  @array.lose_disk(bay)
  for edit harms in @harms { harms.lose_disk(bay, :failed, @now) }
  @note(:disk_failed(bay))
  @note_fates()
  proof losses_were_foretold(bay, self, old self)
}

fn Week.read(edit self, at: Int, reader: Reader) {
  claim stripe.is_read(@array.stripes[at], old @array.stripes[at])
  claim @array.stripes[at].lost_count()
    == old @array.stripes[at].true_lost_count()
    == @array.stripes[at].true_lost_count()
  claim differs_only_at(at, @array.stripes, old @array.stripes)
  claim @reports_read(at, reader, old @array.stripes[at])
  claim @last_read == (old @last_read).with_item_at(at, @now) and @array.disks == old @array.disks

  before = @array.stripes[at]
  @array.read(at)
  @harms[at].read(Finding { reader, tick: @now })
  @last_read[at] = @now

  for bay in 0..bay_count {
    invariant every earlier in 0..bay {
      if before.hides_spot(earlier) { @has_logged(:bad_spot_found(at, earlier, reader)) }
    }

    invariant if any earlier in 0..bay { before.hides_spot(earlier) } {
      @declares_truly()
    } else {
      @fates == old @fates
    }

    if @array.stripes[at].pieces[bay] != before.pieces[bay] {
      @note(:bad_spot_found(at, bay, reader))
      @note_fates()
    }
  }
}

fn Week.note_fates(edit self) {
  claim @declares_truly()
  claim every id in 0..@fates.size {
    if @fates[id] != old @fates[id] { @has_logged(:file_became(id, @fates[id])) }
  }

  proof catalog.files_lie_end_to_end()
  for done, file in catalog.files {
    invariant every id in 0..done {
      journal.is_fate(@fates[id], catalog.files[id], @array.stripes, @tape)
    }

    invariant every id in 0..@fates.size {
      if @fates[id] != old @fates[id] { id < done and @has_logged(:file_became(id, @fates[id])) }
    }

    fate = journal.fate_of(file, @array.stripes, @tape)
    if fate != @fates[file.id] { @note(:file_became(file.id, fate)) }
    @fates[file.id] = fate
  }
}

// A rebuild is over when nothing waits for it, whether the last stripe was rebuilt or lost.
fn Week.note_rebuilt_disks(edit self) {
  for bay in 0..bay_count {
    is_waiting = @array.stripes.any(it => it.pieces[bay] == :blank and it.is_repairable())
    if @is_filling[bay] and not is_waiting {
      @is_filling[bay] = false
      @note(:disk_rebuilt(bay))
    }
  }
}

fn Week.note(edit self, event: Event) {
  @journal.push(Entry { id: @journal.size, tick: @now, event })
}

// The rest of this file is the claims' vocabulary. None of it runs.

spec fn keeps_replacements(after: DiskArray, before: DiskArray) -> Bool {
  every bay in 0..bay_count {
    if before.disks[bay] == :replacement { after.disks[bay] == :replacement }
  }
}

spec fn respects_tape(after: Week, before: Week) -> Bool {
  every at in 0..catalog.stripe_count {
    if before.tape.backups[at] != :absent {
      after.tape.backups[at] != :absent
    } else if not before.array.stripes[at].is_really_readable() {
      after.tape.backups[at] == :absent and not after.array.stripes[at].is_really_readable()
    }
  }
}

spec fn keeps_the_past(after: Week, before: Week) -> Bool {
  every at in 0..catalog.stripe_count {
    if after.tape.backups[at] == :absent {
      after.harms[at].agrees_until(after.now, before.harms[at])
    }
  }
}

spec fn blanks_nothing(after: [Stripe], before: [Stripe]) -> Bool {
  after.size == before.size and every at in 0..after.size {
    every bay in 0..bay_count {
      if after[at].pieces[bay] == :blank { before[at].pieces[bay] == :blank }
    }
  }
}

// Each file is declared readable, on tape or gone exactly as its stripes and the tape have it.
pub spec fn Week.declares_truly(self) -> Bool {
  every id, file in catalog.files { journal.is_fate(@fates[id], file, @array.stripes, @tape) }
}

// No file's fate has changed unless the console had it listed as at risk.
spec fn was_foretold(after: Week, before: Week) -> Bool {
  every id, file in catalog.files {
    if after.fates[id] != before.fates[id] { before.files_at_risk().has(file) }
  }
}

proof fn losses_were_foretold(bay: Bay, after: Week, before: Week) {
  require after.declares_truly() and after.tape == before.tape
  require every at, was in before.array.stripes {
    after.array.stripes[at].is_unreadable() == (was.is_unreadable() or was.depends_on(bay))
  }

  claim if before.declares_truly() { was_foretold(after, before) }

  if not before.declares_truly() { return }
  prove every id, file in catalog.files {
    (after.fates[id] != before.fates[id])
      == risk.is_fatal(bay, file, before.array.stripes, before.tape)
  }
}

spec fn keeps_up_losses(after: Week, before: Week) -> Bool {
  every id, file in catalog.files {
    (was, fate) = (before.fates[id], after.fates[id])
    is_newly_gone = fate == :gone and was != :gone
    is_newly_on_tape = fate == :on_tape and was != :on_tape
    after.new_losses.gone.has(file) == (before.new_losses.gone.has(file) or is_newly_gone)
      and after.new_losses.on_tape.has(file)
        == ((before.new_losses.on_tape.has(file) or is_newly_on_tape) and not is_newly_gone)
  }
}

proof fn warning_came_true(bay: Bay, warning: Losses, after: Week, before: Week) {
  require before.is_warning_for(bay, warning)
  require after.declares_truly() and after.tape == before.tape
  require every at in 0..catalog.stripe_count {
    after.array.stripes[at].is_unreadable() == before.is_short_without(bay, at)
  }

  claim warning.names_changes(before.fates, after.fates)
}

// A file is named under the fate that it would have without this disk, unless it has that already.
spec fn Week.is_warning_for(self, bay: Bay, warning: Losses) -> Bool {
  every id, file in catalog.files {
    is_unreadable = any at in file.start..file.end { @is_short_without(bay, at) }
    is_gone = any at in file.start..file.end {
      @is_short_without(bay, at) and @tape.backups[at] == :absent
    }

    warning.gone.has(file) == (is_gone and @fates[id] != :gone)
      and warning.on_tape.has(file) == (is_unreadable and not is_gone and @fates[id] != :on_tape)
  }
}

spec fn Week.is_short_without(self, bay: Bay, at: Int) -> Bool {
  @array.stripes[at].is_unreadable() or @array.stripes[at].depends_on(bay)
}

spec fn Week.split_planned(self) -> Split { @plan.during(calendar.shift_of(@now)) }

// The rebuild may write only the stripe that's first in its order, and only if enough of it is
// really good. The tape may write only a stripe that's past repair, and only if it has a copy.
spec fn Week.may_write(self, job: Job, at: Int) -> Bool {
  match job {
    :rebuild => repair_order.is_first(at, @array.stripes, @hurried)
      and @array.stripes[at].is_really_readable()
    :check => false
    :backup => not @array.stripes[at].is_really_readable() and @tape.backups[at] != :absent
  }
}

// Some job has time in this split, and may write this stripe.
spec fn Week.may_gain(self, at: Int, split: Split) -> Bool {
  any job: Job { split.shares_for(job) > 0 and @may_write(job, at) }
}

spec fn Week.can_afford(self, job: Job, shares: Shares) -> Bool {
  @efforts[Int(job)] + shares >= job.cost
}

// The stripe that was next for repair has no blank piece left, unless it was past repair.
spec fn has_filled_next(after: Week, before: Week) -> Bool {
  every at in 0..catalog.stripe_count {
    if before.may_write(:rebuild, at) {
      every bay in 0..bay_count { after.array.stripes[at].pieces[bay] != :blank }
    }
  }
}

spec fn Week.is_just_read(self, at: Int) -> Bool {
  @last_read[at] == @now and every bay in 0..bay_count { not @array.stripes[at].hides_spot(bay) }
}

// The stripe has just been read, and the log says that this reader found each spot that it hid.
spec fn Week.reports_read(self, at: Int, reader: Reader, before: Stripe) -> Bool {
  @is_just_read(at) and every bay in 0..bay_count {
    if before.hides_spot(bay) { @has_logged(:bad_spot_found(at, bay, reader)) }
  }
}

spec fn Week.has_logged(self, event: Event) -> Bool {
  any entry in @journal { entry.event == event and entry.tick == @now }
}

// At most, hidden spots have come to light.
spec fn is_only_read(after: Stripe, before: Stripe) -> Bool {
  not gains_piece(after, before) and after.is_really_readable() == before.is_really_readable()
}
