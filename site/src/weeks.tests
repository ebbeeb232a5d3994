// How a page test describes a week: in the order that it was played, with disks and files as the
// screen names them. Each move is made at the moment that the description has reached, as in
//
//     tax_week().replace_disk(8).until(time(:tuesday, 10, 0)).slider(:day, :rebuild, 10)
import ./rules/calendar { Day, Shift }
import ./rules/catalog { FileId }
import ./rules/plan { Job, Shares }
import ./rules/record { Record, TimedMove }
import ./rules/scenario { Scenario, WeekNumber }
import ./rules/week { Move, Week }

pub type WeekSoFar { pub readonly saved: Record }

pub fn time(day: Day, hour: Int, minute: Int) -> Int { calendar.tick_at(day, hour) + minute / 10 }

pub fn kind_week(number: WeekNumber = 1) -> WeekSoFar { on_monday(:kind, number) }

// In number 1, disk 8 is the dead one. Disk 4 starts to click on Tuesday at 16:40, and fails on
// Wednesday at 06:20.
pub fn tax_week(number: WeekNumber = 1) -> WeekSoFar { on_monday(:busy, number) }

pub fn week_from_hell(number: WeekNumber = 1) -> WeekSoFar { on_monday(:cursed, number) }

fn on_monday(chosen: Scenario, number: WeekNumber) -> WeekSoFar {
  WeekSoFar { saved: Record { scenario: chosen, number } }
}

pub fn WeekSoFar.until(self, moment: Int) -> WeekSoFar {
  require moment >= @saved.now

  WeekSoFar { saved: Record { ..@saved, now: moment } }
}

// On the way there, each dead disk is replaced as soon as there's a spare for it.
pub fn WeekSoFar.replacing_disks_until(self, moment: Int) -> WeekSoFar {
  var so_far = self, played = @played()
  loop {
    if played.array.disks.find(:dead) is some(bay) and played.can_replace_disk() {
      played.make(:replace_disk(bay))
      so_far = so_far.until(played.now).replace_disk(bay + 1)
    }

    if played.now >= moment { return so_far.until(moment) }
    played.advance()
  }
}

// The disk is the one with this number on its caddy, from 1 to 8.
pub fn WeekSoFar.replace_disk(self, disk: Int) -> WeekSoFar { @after(:replace_disk(disk - 1)) }

// A slider counts in tenths, here and when a test types into it.
pub fn WeekSoFar.slider(self, shift: Shift, job: Job, shares: Shares) -> WeekSoFar {
  @after(:give(shift, job, shares))
}

// Sets a shift's Rebuild, Check and Back up.
pub fn WeekSoFar.sliders(self, shift: Shift, shares: [Shares; 3]) -> WeekSoFar {
  var so_far = self
  for job in Job.all { so_far = so_far.slider(shift, job, shares[Int(job)]) }
  so_far
}

pub fn WeekSoFar.back_up_first(self, name: Str) -> WeekSoFar { @after(:pin(id_of(name), true)) }

fn id_of(name: Str) -> FileId {
  catalog.files.first_where(file => file.name == name)?.id else panic("no file has that name")
}

fn WeekSoFar.after(self, move: Move) -> WeekSoFar {
  var saved = @saved
  saved.moves.push(TimedMove { tick: saved.now, move })
  WeekSoFar { saved }
}

pub fn WeekSoFar.having_gone_back(self, times: Size) -> WeekSoFar {
  WeekSoFar { saved: Record { ..@saved, times_gone_back: times } }
}

// The week as the rules have it, for a test to work out what the page should show.
pub fn WeekSoFar.played(self) -> Week { @saved.replay() }

test "a description is saved as its moves, each at its own moment" {
  described =
    kind_week(number: 2).replace_disk(8).until(time(:monday, 9, 30)).back_up_first("Deeds")
  expect described.until(time(:tuesday, 0, 0)).saved == Record {
    scenario: :kind,
    number: 2,
    moves: [
      TimedMove { tick: 0, move: :replace_disk(7) },
      TimedMove { tick: 9, move: :pin(22, true) },
    ],
    now: 96,
  }
}
