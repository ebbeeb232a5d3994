// The tape drive, which holds a copy of some stripes, and is the only way back for an unreadable
// one.
import ./array { DiskArray, differs_only_at, gains_nothing }
import ./stripe { Stripe, data_pieces }

// What the tape holds of one stripe. A copy is outdated once the staff have changed the stripe.
pub type Backup = absent | outdated | current

pub type Tape { pub readonly backups: List<Backup> }

pub fn Tape.new(backups: List<Backup>) -> Tape { Tape { backups } }

pub fn Tape.outdate(edit self, at: Int) {
  claim @backups == (old @backups).with_item_at(at, @backups[at])
  claim @backups[at] == if old @backups[at] == :absent { :absent } else { :outdated }

  if @backups[at] == :current { @backups[at] = :outdated }
}

pub fn Tape.is_gone_for_good(self, stripes: [Stripe], at: Int) -> Bool {
  claim result
    == (stripes[at].pieces.count(piece => piece == :sound) < data_pieces
      and @backups[at] == :absent)

  stripes[at].is_unreadable() and @backups[at] == :absent
}

// The positions of the stripes that the drive has work on. Restores come first, and then what's
// pinned. After that it's what has no copy at all, and the least protected before the rest.
pub fn Tape.queue(self, stripes: [Stripe], pinned: Set<Int>) -> List<Int> {
  var waiting = List<Int>()
  for at, subject in stripes {
    if has_work(subject, @backups[at]) { waiting.push(at) }
  }

  waiting.sort_by(at => {
    subject = stripes[at]
    (not subject.is_unreadable(), not pinned.has(at), Int(@backups[at]), subject.protection())
  })

  waiting
}

fn has_work(subject: Stripe, backup: Backup) -> Bool {
  if subject.is_unreadable() {
    backup != :absent and subject.can_be_restored()
  } else {
    backup != :current
  }
}

// The stripe can't be read, there's a copy of it, and enough disks work to hold it again.
pub spec fn is_restorable(subject: Stripe, backup: Backup) -> Bool {
  subject.is_unreadable()
    and backup != :absent
    and subject.pieces.count(piece => piece == :missing) <= subject.spare
}

// Restores the stripe if it's unreadable, and otherwise copies it.
pub fn Tape.work_on(edit self, edit array: DiskArray, at: Int) {
  // A stripe that was never copied doesn't come back.
  claim if old @is_gone_for_good(array.stripes, at) { @is_gone_for_good(array.stripes, at) }

  // No copy is ever made from a stripe that can't be read, even if nobody knew that it couldn't.
  claim if array.stripes[at].true_lost_count() > array.stripes[at].spare {
    @backups == old @backups
  }

  // No piece is written unless its stripe was unreadable and had a copy, and no other is touched.
  claim if not old is_restorable(array.stripes[at], @backups[at]) {
    gains_nothing(array.stripes, old array.stripes)
  }

  claim differs_only_at(at, array.stripes, old array.stripes) and array.disks == old array.disks
  claim @backups == (old @backups).with_item_at(at, @backups[at])

  // What can be restored is, and what needs a copy gets one if enough of its pieces are really
  // good.
  claim {
    (was, had) = (old array.stripes[at], old @backups[at])
    if is_restorable(was, had) {
      stripe.is_rewritten(array.stripes[at], was)
        and not array.stripes[at].is_unreadable()
        and @backups[at] == :current
    } else if was.is_unreadable() or had == :current {
      array.stripes[at] == was and @backups[at] == had
    } else {
      stripe.is_read(array.stripes[at], was)
        and @backups[at] == if was.is_really_readable() { :current } else { had }
    }
  }

  if not has_work(array.stripes[at], @backups[at]) { return }
  if array.stripes[at].is_unreadable() { array.restore(at) } else { array.read(at) }
  if not array.stripes[at].is_unreadable() { @backups[at] = :current }
}
