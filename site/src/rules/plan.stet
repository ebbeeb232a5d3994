// How the technician shares out the array's time. It's counted in tenths, and the staff get the
// rest.
import ./calendar { Shift }

pub const all_shares = 10

pub type Shares = Int where 0 <= it <= all_shares

// A job's cost is the number of shares that one stripe takes, added up over the ticks.
pub table Job | label: Str | cost: Int {
  rebuild     | "Rebuild"  | 14
  check       | "Check"    | 4
  backup      | "Back up"  | 12
}

pub type Split {
  pub readonly rebuild: Shares,
  pub readonly check: Shares,
  pub readonly backup: Shares,
}
  // The array never gives more time than it has.
  claim @rebuild + @check + @backup <= all_shares

pub fn Split.idle() -> Split { Split { rebuild: 0, check: 0, backup: 0 } }

pub fn Split.shares_for(self, job: Job) -> Shares {
  match job {
    :rebuild => @rebuild
    :check => @check
    :backup => @backup
  }
}

pub fn Split.left_over(self) -> Shares { all_shares - @rebuild - @check - @backup }

// The job gets what's asked for. If that doesn't fit, the others give way, and the rebuild last.
pub fn Split.giving(self, job: Job, shares: Shares) -> Split {
  claim result.shares_for(job) == shares
  claim every other: Job {
    other == job or result.shares_for(other) <= @shares_for(other)
  }

  // The others give up no more than they have to.
  claim result.left_over() == max(0, @left_over() + @shares_for(job) - shares)

  room = all_shares - shares
  match job {
    :rebuild => {
      backup = min(@backup, room)
      Split { rebuild: shares, backup, check: min(@check, room - backup) }
    }
    :check => {
      rebuild = min(@rebuild, room)
      Split { check: shares, rebuild, backup: min(@backup, room - rebuild) }
    }
    :backup => {
      rebuild = min(@rebuild, room)
      Split { backup: shares, rebuild, check: min(@check, room - rebuild) }
    }
  }
}

pub data Plan { day: Split, night: Split }

// The controller's own settings are gentle enough that nobody would notice a rebuild.
pub fn Plan.factory() -> Plan {
  Plan { day: Split.idle().giving(:rebuild, 1), night: Split.idle().giving(:rebuild, 3) }
}

pub fn Plan.during(self, shift: Shift) -> Split {
  if shift == :day { @day } else { @night }
}

// Whether the job gets any time between now and the deadline. On Friday, no night is left.
pub fn Plan.has_time_for(self, job: Job, now: Int) -> Bool {
  claim result
    == any tick in now..calendar.deadline { @during(calendar.shift_of(tick)).shares_for(job) > 0 }

  for tick in now..calendar.deadline {
    if @during(calendar.shift_of(tick)).shares_for(job) > 0 { return true }
  }

  false
}

pub fn Plan.set(edit self, shift: Shift, job: Job, shares: Shares) {
  match shift {
    :day => @day = @day.giving(job, shares)
    :night => @night = @night.giving(job, shares)
  }
}

// When a job will have been given this much effort, or none if that's after the deadline.
pub fn Plan.finish_time(self, job: Job, now: Int, effort: Int) -> Int? {
  var left = effort
  for tick in now..calendar.deadline {
    left -= @during(calendar.shift_of(tick)).shares_for(job)
    if left <= 0 { return tick + 1 }
  }

  none
}
