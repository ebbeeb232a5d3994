// The tape drive, which holds a copy of some stripes, and is the only way back for an unreadable
// one.
import ./array { DiskArray }
import ./stripe { Stripe }

// What the tape holds of one stripe. A copy is outdated once the staff have changed the stripe.
pub type Backup = absent | outdated | current

pub type Tape {
  pub readonly backups: List<Backup>,
  // The stripes that the technician has asked to have copied first.
  pub readonly pinned: Set<Int> = Set(),
}

pub fn Tape.new(backups: List<Backup>) -> Tape { Tape { backups } }

pub fn Tape.set_pinned(edit self, at: Int, is_pinned: Bool) {
  if is_pinned { @pinned.add(at) } else { @pinned.swap_remove(at) }
}

pub fn Tape.outdate(edit self, at: Int) {
  if @backups[at] == :current { @backups[at] = :outdated }
}

pub fn Tape.is_gone_for_good(self, stripes: [Stripe], at: Int) -> Bool {
  stripes[at].is_unreadable() and @backups[at] == :absent
}

// The positions of the stripes that the drive has work on. Restores come first, and then what's
// pinned. After that it's what has no copy at all, and the least protected before the rest.
pub fn Tape.queue(self, stripes: [Stripe]) -> List<Int> {
  var waiting = List<Int>()
  for at, subject in stripes {
    if has_work(subject, @backups[at]) { waiting.push(at) }
  }

  waiting.sort_by(at => {
    subject = stripes[at]
    (not subject.is_unreadable(), not @pinned.has(at), Int(@backups[at]), subject.protection())
  })

  waiting
}

fn has_work(subject: Stripe, backup: Backup) -> Bool {
  if subject.is_unreadable() {
    backup != :absent and subject.can_be_restored()
  } else {
    backup != :current
  }
}

// Restores the stripe if it's unreadable, and otherwise copies it.
pub fn Tape.work_on(edit self, edit array: DiskArray, at: Int) {
  // A stripe that was never copied doesn't come back.
  claim if old @is_gone_for_good(array.stripes, at) { @is_gone_for_good(array.stripes, at) }

  // No copy is ever made from a stripe that can't be read, even if nobody knew that it couldn't.
  claim if array.stripes[at].true_lost_count() > array.stripes[at].spare {
    @backups == old @backups
  }

  if not has_work(array.stripes[at], @backups[at]) { return }
  if array.stripes[at].is_unreadable() { array.restore(at) } else { array.read(at) }
  if not array.stripes[at].is_unreadable() { @backups[at] = :current }
}
