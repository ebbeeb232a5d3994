// Why the clock has stopped. It stops for an alarm, so that there's time to think, and the alarm
// stands until it's run again.
import ./array { Disk }
import ./calendar
import ./journal { Entry, Event }
import ./losses { Losses }

pub data Alarm {
  // What the last tick brought that calls for a decision about a disk, in the log's order.
  disks: List<Event> = [],
  // The files that the last tick left worse off, or a pull since.
  files: Losses = Losses {},
}

pub fn Alarm.is_raised(self) -> Bool { not @disks.is_empty() or not @files.is_empty() }

// The alarm for the tick that has brought the clock to `now`, given what it logged and how it left
// the disks. Files go by how they stand at its end, and not by the log, since one may be back.
pub fn after_tick(now: Int, logged: [Entry], disks: [Disk], take lost: Losses) -> Alarm {
  claim result.files == lost

  // At the deadline, nothing is left to decide about a disk.
  if now >= calendar.deadline { return Alarm { files: lost } }
  events = logged.map(entry => entry.event)
  Alarm { disks: events.filter(event => needs_a_decision(event, disks)), files: lost }
}

fn needs_a_decision(event: Event, disks: [Disk]) -> Bool {
  match event {
    :disk_clicking(_) | :disk_failed(_) => true

    // A delivery is only worth stopping for if there's a disk to use it on.
    :spare_arrived => disks.any(disk => disk is :dead | :clicking)
    :disk_replaced(_) | :disk_rebuilt(_) | :bad_spot_found(..) | :file_became(..) => false
  }
}

// A pull adds the files that it takes, and drops nothing.
pub fn Alarm.add_pull(edit self, lost: Losses) { @files = @files.followed_by(lost) }
