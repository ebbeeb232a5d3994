// What the staff would get done if the plan stayed as it is, and nothing else went wrong.
import ./calendar
import ./office
import ./plan { Job, all_shares }
import ./week { Week }

// The work in each tick from now until the deadline.
pub fn work_ahead(played: Week) -> List<Int> {
  held_back = office.hindrance(played.array.stripes)
  busy_until = Job.all.map(job => end_of(played, job))
  List.filled_by(calendar.deadline - played.now, step => {
    tick = played.now + step
    split = played.plan.during(calendar.shift_of(tick))
    taken = Job.all.sum(job => if tick < busy_until[Int(job)] { split.shares_for(job) } else { 0 })
    office.work_done(tick, all_shares - taken, held_back)
  })
}

// The check never ends, since it starts over after each pass.
fn end_of(played: Week, job: Job) -> Int {
  if job == :check { return calendar.deadline }
  if played.queue(job).is_empty() { return played.now }
  played.finish_time(job) else calendar.deadline
}

pub fn returns_after(played: Week, work: [Int]) -> Int {
  var books = played.books
  books.add(work.sum())
  books.returns_filed()
}
