// What the technician can do.
part of week

pub const courier_hours = 26

// Saved weeks have these names in them, so they can't change.
pub type Move =
  | replace_disk(Bay)
  | give(shift: Shift, job: Job, shares: Shares)
  | pin(file: catalog.FileId, is_pinned: Bool)
  | hurry(file: catalog.FileId, is_hurried: Bool)

pub fn Week.can_replace_disk(self) -> Bool { @spare_due is none and not @is_over() }

pub fn Week.make(edit self, move: Move) {
  // Nothing that the technician does protects a stripe by itself. That takes a rebuild or a
  // restore.
  claim gains_nothing(@array.stripes, old @array.stripes)

  // If there's a spare, it goes into just the bay that was asked for. No other move touches the
  // array.
  claim if move is :replace_disk(bay) and old @can_replace_disk() {
    @array.disks[bay] == :replacement
      and not @can_replace_disk()
      and every at in 0..@array.stripes.size {
        stripe.loses_only(bay, :blank, @array.stripes[at], old @array.stripes[at])
      }
  } else {
    @array == old @array
  }

  // No move makes or outdates a copy, and a pull takes only files that were listed as at risk.
  claim @tape.backups == old @tape.backups
  claim if old @declares_truly() { was_foretold(self, old self) }

  // The warning before a pull names just the files whose fate it changes, under their new fates.
  claim if move is :replace_disk(bay) and old @can_replace_disk() {
    (old @losses_without(bay)).names_changes(old @fates, @fates)
  }

  // Those files join the alarm's. The rest stay, though one may go from on tape to gone.
  claim keeps_up_losses(self, old self)

  // A file's box marks or clears just that file's stripes, and no other move does.
  claim if move is :pin(id, is_ticked) and not old @is_over() {
    marks_only(catalog.files[id], is_ticked, @pinned, old @pinned)
  } else {
    @pinned == old @pinned
  }

  claim if move is :hurry(id, is_ticked) and not old @is_over() {
    marks_only(catalog.files[id], is_ticked, @hurried, old @hurried)
  } else {
    @hurried == old @hurried
  }

  // It changes nothing else. So no job gains time or loses any, and the other box stays as it is.
  claim if move is :pin(..) { identical(self, Week { ..old self, pinned: @pinned }) }
  claim if move is :hurry(..) { identical(self, Week { ..old self, hurried: @hurried }) }

  if @is_over() { return }
  match move {
    :replace_disk(bay) => @replace_disk(bay)
    :give(shift, job, shares) => @plan.set(shift, job, shares)
    :pin(id, is_ticked) => mark(edit @pinned, catalog.files[id], is_ticked)
    :hurry(id, is_ticked) => mark(edit @hurried, catalog.files[id], is_ticked)
  }
}

spec fn keeps_up_losses(after: Week, before: Week) -> Bool {
  every id, file in catalog.files {
    (was, fate) = (before.fates[id], after.fates[id])
    is_newly_gone = fate == :gone and was != :gone
    is_newly_on_tape = fate == :on_tape and was != :on_tape
    after.alarm.files.gone.has(file) == (before.alarm.files.gone.has(file) or is_newly_gone)
      and after.alarm.files.on_tape.has(file)
        == ((before.alarm.files.on_tape.has(file) or is_newly_on_tape) and not is_newly_gone)
  }
}

fn mark(edit marked: Set<Int>, file: catalog.OfficeFile, is_ticked: Bool) {
  claim marks_only(file, is_ticked, marked, old marked)

  for at in file.start..file.end {
    if is_ticked { marked.add(at) } else { marked.swap_remove(at) }
  }
}

spec fn marks_only(
  file: catalog.OfficeFile,
  is_ticked: Bool,
  after: Set<Int>,
  before: Set<Int>,
) -> Bool {
  every at: Int {
    after.has(at) == if file.holds(at) { is_ticked } else { before.has(at) }
  }
}

fn Week.replace_disk(edit self, bay: Bay) {
  claim gains_nothing(@array.stripes, old @array.stripes) and keeps_up_losses(self, old self)
  claim if old @can_replace_disk() {
    @array.disks[bay] == :replacement
      and @spare_due is not none
      and every at in 0..@array.stripes.size {
        stripe.loses_only(bay, :blank, @array.stripes[at], old @array.stripes[at])
      }
  } else {
    identical(self, old self)
  }

  claim if old @declares_truly() { was_foretold(self, old self) }
  claim if old @can_replace_disk() { (old @losses_without(bay)).names_changes(old @fates, @fates) }

  if not @can_replace_disk() { return }
  fates_before = @fates
  @array.replace_disk(bay)
  for edit harms in @harms { harms.lose_disk(bay, :pulled, @now) }
  @spare_due = @now + courier_hours * calendar.ticks_per_hour
  @is_filling[bay] = true
  @note(:disk_replaced(bay))
  @note_fates()
  @note_rebuilt_disks()
  @alarm.add_pull(losses.between(fates_before, @fates))
  proof losses_were_foretold(bay, self, old self)
  proof warning_came_true(bay, old @losses_without(bay), self, old self)
}
