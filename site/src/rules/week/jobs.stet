// The rebuild, the check and the backup: what each has waiting, and how it spends its time.
part of week

// The stripes that a job has yet to do, in order. The check goes round and round.
pub fn Week.queue(self, job: Job) -> List<Int> {
  count = @array.stripes.size
  match job {
    :rebuild => repair_order.queue(@array.stripes, @hurried)
    :check => List.filled_by(count, step => (@next_to_check + step) % count)
    :backup => @tape.queue(@array.stripes, @pinned)
  }
}

// The effort that it will take for the job to get through its queue.
pub fn Week.effort_left(self, job: Job) -> Int {
  waiting = @queue(job).size
  if waiting == 0 { 0 } else { waiting * job.cost - @efforts[Int(job)] }
}

// When the job will have got through its queue, if nothing changes.
pub fn Week.finish_time(self, job: Job) -> Int? { @plan.finish_time(job, @now, @effort_left(job)) }

// A job that has nothing to do leaves its share to the staff.
pub fn Week.split_in_use(self, shift: Shift) -> Split {
  claim every job: Job {
    result.shares_for(job)
      == if @queue(job).is_empty() { 0 } else { @plan.during(shift).shares_for(job) }
  }

  var split = @plan.during(shift)
  for job in Job.all {
    if @queue(job).is_empty() { split = split.giving(job, 0) }
  }

  split
}

fn Week.run_jobs(edit self, split: Split) {
  claim every at in 0..@array.stripes.size {
    if gains_piece(@array.stripes[at], old @array.stripes[at]) { old @may_gain(at, split) }
  }

  claim if old @can_afford(:rebuild, split.rebuild) { has_filled_next(self, old self) }

  for turn, job in Job.all {
    invariant if turn == 0 { @array == old @array and @efforts == old @efforts }
    invariant if turn > 0 and old @can_afford(:rebuild, split.rebuild) {
      has_filled_next(self, old self)
    }

    invariant if turn <= 2 { @tape == old @tape }
    invariant every at in 0..@array.stripes.size {
      is_only_read(@array.stripes[at], old @array.stripes[at]) or old @may_gain(at, split)
    }

    @run(job, split.shares_for(job))
  }
}

// A job picks its stripe only once the effort is there, so it always acts on the latest news.
fn Week.run(edit self, job: Job, shares: Shares) {
  claim if job != :backup { @tape == old @tape }
  claim every at in 0..@array.stripes.size {
    is_only_read(@array.stripes[at], old @array.stripes[at])
      or (shares > 0 and old @may_write(job, at))
  }

  claim if job == :rebuild and old @can_afford(job, shares) { has_filled_next(self, old self) }

  var effort = @efforts[Int(job)] + shares
  while effort >= job.cost {
    invariant 0 <= effort <= old @efforts[Int(job)] + shares
    invariant if job == :rebuild and old @can_afford(job, shares) and effort < job.cost {
      has_filled_next(self, old self)
    }

    invariant if job != :check and effort >= job.cost {
      @array == old @array and @tape == old @tape
    }

    invariant every at in 0..@array.stripes.size {
      is_only_read(@array.stripes[at], old @array.stripes[at])
        or (shares > 0 and old @may_write(job, at))
    }

    at = @queue(job).first() else break
    effort -= job.cost
    match job {
      :rebuild => @rebuild(at)
      :check => @check(at)
      :backup => @back_up(at)
    }
  }

  @efforts[Int(job)] = if @queue(job).is_empty() { 0 } else { effort }
}

// The rebuild may write only the stripe that's first in its order, and only if enough of it is
// really good. The tape may write only a stripe that's past repair, and only if it has a copy.
spec fn Week.may_write(self, job: Job, at: Int) -> Bool {
  match job {
    :rebuild => repair_order.is_first(at, @array.stripes, @hurried)
      and @array.stripes[at].is_really_readable()
    :check => false
    :backup => not @array.stripes[at].is_really_readable() and @tape.backups[at] != :absent
  }
}

// Some job has time in this split, and may write this stripe.
spec fn Week.may_gain(self, at: Int, split: Split) -> Bool {
  any job: Job { split.shares_for(job) > 0 and @may_write(job, at) }
}

spec fn Week.can_afford(self, job: Job, shares: Shares) -> Bool {
  @efforts[Int(job)] + shares >= job.cost
}

// The stripe that was next for repair has no blank piece left, unless it was past repair.
spec fn has_filled_next(after: Week, before: Week) -> Bool {
  every at in 0..catalog.stripe_count {
    if before.may_write(:rebuild, at) {
      every bay in 0..bay_count { after.array.stripes[at].pieces[bay] != :blank }
    }
  }
}

// At most, hidden spots have come to light.
spec fn is_only_read(after: Stripe, before: Stripe) -> Bool {
  not gains_piece(after, before) and after.is_really_readable() == before.is_really_readable()
}

fn Week.rebuild(edit self, at: Int) {
  proved require repair_order.is_first(at, @array.stripes, @hurried)

  // The stripe that's read is the one that's repaired. A read can only make it more urgent, so it's
  // still next unless it's beyond repair.
  claim stripe.is_repaired(@array.stripes[at], old @array.stripes[at])
  claim differs_only_at(at, @array.stripes, old @array.stripes)
  claim @reports_read(at, :rebuild, old @array.stripes[at])

  @read(at, :rebuild)
  if not @array.stripes[at].is_repairable() { return }
  spec found = @array.stripes
  proof harm.short_means_short(@harms[at], found[at], @now)
  _ = @array.repair_next(@hurried)
  prove differs_only_at(at, @array.stripes, found)
    and stripe.is_rewritten(@array.stripes[at], found[at])
  prove every other in 0..catalog.stripe_count {
    @array.stripes[other].is_unreadable() == found[other].is_unreadable()
  }

  @harms[at].forget_mended(@array.stripes[at])
}

fn Week.check(edit self, at: Int) {
  require 0 <= at < catalog.stripe_count
  claim stripe.is_read(@array.stripes[at], old @array.stripes[at])
    and is_only_read(@array.stripes[at], old @array.stripes[at])
  claim differs_only_at(at, @array.stripes, old @array.stripes) and @tape == old @tape
  claim @reports_read(at, :check, old @array.stripes[at])

  @read(at, :check)
  @next_to_check = (at + 1) % @array.stripes.size
}

fn Week.back_up(edit self, at: Int) {
  claim is_only_read(@array.stripes[at], old @array.stripes[at]) or old @may_write(:backup, at)
  claim differs_only_at(at, @array.stripes, old @array.stripes)
  claim @reports_read(at, :backup, old @array.stripes[at])

  @read(at, :backup)
  loses_changes = @array.stripes[at].can_be_restored() and @tape.backups[at] == :outdated
  @tape.work_on(edit @array, at)
  @harms[at].forget_mended(@array.stripes[at])
  if loses_changes { @books.lose_changes() }
  @note_fates()
}
