// Ten minutes of the clock: the staff work, the jobs run, and then the mishaps come.
part of week

// How one tick went: the staff's work during it, and the number of files at risk when it began.
pub data Sample { work: Int, at_risk: Int }

// Lets ten minutes go by.
pub fn Week.advance(edit self) {
  // A piece becomes sound only by a repair of the least protected stripe, or from a copy on tape.
  claim every at in 0..@array.stripes.size {
    if gains_piece(@array.stripes[at], old @array.stripes[at]) {
      old @may_gain(at, @split_planned())
    }
  }

  // Time passes, and a rebuild that has been given a stripe's worth of it does fill that stripe.
  claim if old @is_over() { identical(self, old self) } else { @now == old @now + 1 }
  claim if not old @is_over() and old @can_afford(:rebuild, @split_planned().rebuild) {
    has_filled_next(self, old self)
  }

  // The staff get what's left by the jobs that have work to do, no more and no less.
  claim if not old @is_over() {
    left_over = old @split_in_use(calendar.shift_of(@now)).left_over()
    @history.last() is some(sample)
      and sample.work == office.work_done(old @now, left_over, old office.hindrance(@array.stripes))
  }

  // The alarm goes by how each file stands at the end of the tick, whatever happened on the way.
  claim if not old @is_over() { @alarm.files.names_changes(old @fates, @fates) }

  // Every read goes through a function that's proved to log what it finds.
  claim never uses Stripe.read except [Week.read, Week.rebuild, Week.back_up]

  // The closing audit leaves nothing hidden, in any stripe.
  claim if @is_over() and not old @is_over() {
    every at in 0..@array.stripes.size { @is_just_read(at) }
  }

  if @is_over() { return }
  split = @split_in_use(calendar.shift_of(@now))
  work = office.work_done(@now, split.left_over(), office.hindrance(@array.stripes))
  @books.add(work)
  @history.push(Sample { work, at_risk: @files_at_risk().size })

  (fates_before, already_logged) = (@fates, @journal.size)
  @now += 1
  @run_jobs(split)
  prove keeps_the_past(self, old self)

  // Only the jobs write, so what's true of their gains is true of the whole tick's.
  spec worked = @array.stripes
  @follow_script()
  prove keeps_the_past(self, old self)
  if @spare_due == @now {
    @spare_due = none
    @note(:spare_arrived)
  }

  if @is_over() { @audit() }
  prove keeps_the_past(self, old self)
  @note_rebuilt_disks()
  lost = losses.between(fates_before, @fates)
  @alarm = alarm.after_tick(@now, @journal[already_logged..], @array.disks, lost)
  proof array.gains_came_earlier(@array.stripes, worked, old @array.stripes)
}

spec fn Week.split_planned(self) -> Split { @plan.during(calendar.shift_of(@now)) }

pub fn Week.acknowledge_alarm(edit self) { @alarm = Alarm {} }

// After a reload, and in a tab that only follows, the alarm names just the files.
pub fn Week.forget_disk_news(edit self) { @alarm.disks = [] }
