// The one thing that most needs the technician's attention, going only by what the console knows.
import ./calendar
import ./catalog { OfficeFile }
import ./office
import ./plan { Job, all_shares }
import ./stripe { Bay }
import ./array { Disk }
import ./tape
import ./week { Week }

pub type Advice =
  | week_is_over
  | replace(Bay)
  | start_restore
  | wait_for_spare(bay: Bay, due: Int)
  | expect_failure(Bay)
  | start_rebuild
  | use_the_night(percent: Int)
  | ease_off
  | start_check
  | start_backup
  | fall_short
  | carry_on

pub fn most_pressing(played: Week, returns_expected: Int) -> Advice {
  // Nobody is told that all is well while a job with work to do will never get to run.
  claim if result == :carry_on {
    returns_expected >= office.returns_due
      and every job: Job { played.queue(job).is_empty() or will_run(job, played) }
  }

  // What's advised can be done, and a file that the tape could bring back is never left waiting.
  claim if result is :replace(bay) {
    played.array.disks[bay] == :dead and played.can_replace_disk()
  }

  claim if played.declares_truly() and result is not :week_is_over | :replace(_) {
    (result == :start_restore)
      == (not will_run(:backup, played)
        and any file in catalog.files { could_come_back(file, played) })
  }

  // The staff are only to be left more of the day if they need it, and a job is taking some of it.
  claim if result == :ease_off {
    returns_expected < office.returns_due and any job: Job { takes_office_hours(job, played) }
  }

  // They're only given up on when they have the whole day, and no job is waiting to be given time.
  claim if result == :fall_short {
    returns_expected < office.returns_due and every job: Job {
      not takes_office_hours(job, played)
        and (played.queue(job).is_empty() or will_run(job, played))
    }
  }

  if played.is_over() { return :week_is_over }
  dead = bay_with(played, :dead)
  if dead is some(bay) and played.can_replace_disk() { return :replace(bay) }
  needs_restore = catalog.files.any(file => is_ready_to_restore(played, file))
  if needs_restore and not played.plan.has_time_for(:backup, played.now) { return :start_restore }
  if (dead, played.spare_due) is (some(bay), some(due)) { return :wait_for_spare(bay, due) }
  if bay_with(played, :clicking) is some(bay) { return :expect_failure(bay) }
  if is_neglected(played, :rebuild) { return :start_rebuild }

  unused = played.split_in_use(:night).left_over()
  has_night_left = played.now < calendar.tick_at(:friday, 7)
  if unused >= 3 and has_night_left { return :use_the_night(unused * 10) }
  is_short = returns_expected < office.returns_due
  if is_short and played.split_in_use(:day).left_over() < all_shares { return :ease_off }
  if is_neglected(played, :check) { return :start_check }
  if is_neglected(played, :backup) { return :start_backup }
  if is_short { :fall_short } else { :carry_on }
}

fn bay_with(played: Week, disk: Disk) -> Bay? { Bay.of(try played.array.disks.find(disk)) }

// With two disks dead, a stripe may have nowhere to be restored to.
fn is_ready_to_restore(played: Week, file: OfficeFile) -> Bool {
  played.fates[file.id] == :on_tape
    and file.stripes_in(played.array.stripes)
      .all(it => not it.is_unreadable() or it.can_be_restored())
}

// The job has work to do, and no time left in which to do it.
fn is_neglected(played: Week, job: Job) -> Bool {
  not played.queue(job).is_empty() and not played.plan.has_time_for(job, played.now)
}

spec fn will_run(job: Job, played: Week) -> Bool {
  any tick in played.now..calendar.deadline {
    played.plan.during(calendar.shift_of(tick)).shares_for(job) > 0
  }
}

spec fn takes_office_hours(job: Job, played: Week) -> Bool {
  played.plan.day.shares_for(job) > 0 and not played.queue(job).is_empty()
}

// It's waiting for the tape, and enough disks work to hold each stripe that it needs.
spec fn could_come_back(file: OfficeFile, played: Week) -> Bool {
  played.fates[file.id] == :on_tape and every at in file.start..file.end {
    subject = played.array.stripes[at]
    not subject.is_unreadable() or tape.is_restorable(subject, played.tape.backups[at])
  }
}
