// What the staff would get done if the plan stayed as it is, and nothing else went wrong.
import ./calendar
import ./office { Hindrance }
import ./plan { Job, all_shares }
import ./stripe { Stripe }
import ./week { Week }

// The console can't know what the staff will edit, so it supposes one stripe at each of these
// hours.
const edit_hours = [8, 10, 12, 14, 16, 18, 20]

// The work in each tick from now until the deadline.
pub fn work_ahead(played: Week) -> List<Int> {
  // It doesn't find a hidden bad spot, or what's still to come, by trying them out on a copy.
  claim never uses Stripe.read
  claim never uses Week.advance

  held_back = hindrances_ahead(played)
  var to_rebuild = played.effort_left(:rebuild), to_back_up = played.effort_left(:backup)
  var work = List<Int>()
  for tick in played.now..calendar.deadline {
    if tick > played.now and brings_an_edit(tick) { to_back_up += Job.backup.cost }

    // The check is never idle, since it starts over after each pass.
    split = played.plan.during(calendar.shift_of(tick))
    rebuild = if to_rebuild > 0 { split.rebuild } else { 0 }
    backup = if to_back_up > 0 { split.backup } else { 0 }
    left_over = all_shares - rebuild - split.check - backup
    work.push(office.work_done(tick, left_over, held_back[to_rebuild.ceil_div(Job.rebuild.cost)]))

    // As in the week itself, a job that runs out of work can't save up the rest of its tick.
    to_rebuild = max(0, to_rebuild - rebuild)
    to_back_up = max(0, to_back_up - backup)
  }

  work
}

fn brings_an_edit(tick: Int) -> Bool {
  tick % calendar.ticks_per_hour == 0 and edit_hours.has(calendar.hour_of(tick))
}

// What the array will cost the staff, by the number of stripes that the rebuild has still to do.
fn hindrances_ahead(played: Week) -> List<Hindrance> {
  stripes = played.array.stripes
  var hindrances: List<Hindrance> = [office.hindrance(stripes)]
  var slow = stripes.count(office.is_slow)
  for at in played.queue(:rebuild) {
    if not stripes[at].pieces.has(:missing) { slow -= 1 }
    hindrances.push(Hindrance { ..hindrances[0], drag: office.drag_of(slow, stripes.size) })
  }

  hindrances.reversed()
}

pub fn returns_after(played: Week, work: [Int]) -> Int {
  var books = played.books
  books.add(work.sum())
  books.returns_filed()
}
