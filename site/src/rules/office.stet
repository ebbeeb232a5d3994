// The staff's work, which goes only as fast as the array lets it.
import ./calendar
import ./catalog
import ./plan { Shares }
import ./stripe { Stripe }

pub const returns_due = 200

// Work is counted in percent of the array's speed, for one tick.
pub const work_per_return = 125

// An array on which every stripe has lost a piece is this many percent slower, since each read has
// to work that piece out.
const worst_drag = 15

// What the state of the array costs the staff, in percent.
pub data Hindrance { drag: Int, blocked: Int }

pub fn is_slow(subject: Stripe) -> Bool { subject.lost_count() > 0 }

pub fn drag_of(slow_stripes: Int, all_stripes: Int) -> Int {
  worst_drag * slow_stripes / all_stripes
}

pub fn hindrance(stripes: [Stripe]) -> Hindrance {
  working = catalog.files.filter(file => file.use == :working)
  unreadable = working.count(file => file.stripes_in(stripes).any(it => it.is_unreadable()))
  Hindrance {
    drag: drag_of(stripes.count(is_slow), stripes.size),
    blocked: 100 * unreadable / working.size,
  }
}

// The work that gets done in one tick, given the shares that the jobs have left over.
pub fn work_done(tick: Int, shares: Shares, held_back: Hindrance) -> Int {
  speed = shares * 10 * (100 - held_back.drag) / 100
  min(speed, calendar.demand_at(tick)) * (100 - held_back.blocked) / 100
}

// The work that's been done toward the returns, and the work that has to be done over first.
pub data Books { work: Int = 0, rework: Int = 0 }

pub fn Books.add(edit self, work: Int) {
  redone = min(work, @rework)
  @rework -= redone
  @work += work - redone
}

// A stripe has come back from an outdated copy, and the changes since then must be typed in again.
pub fn Books.lose_changes(edit self) { @rework += work_per_return }

pub fn Books.returns_filed(self) -> Int { min(@work / work_per_return, returns_due) }

test "the staff get what they ask for, up to what's left" {
  (lunch, afternoon) = (calendar.tick_at(:wednesday, 12), calendar.tick_at(:wednesday, 15))
  healthy = Hindrance { drag: 0, blocked: 0 }
  expect work_done(lunch, 7, healthy) == 60 and work_done(afternoon, 7, healthy) == 70
  expect work_done(afternoon, 7, Hindrance { drag: 10, blocked: 0 }) == 63
  expect work_done(lunch, 7, Hindrance { drag: 10, blocked: 50 }) == 30
}

test "lost changes are made again before any more returns are filed" {
  var books = Books {}
  books.add(2 * work_per_return)
  books.lose_changes()
  books.add(work_per_return)
  expect books.returns_filed() == 2
  books.add(work_per_return)
  expect books.returns_filed() == 3
}
