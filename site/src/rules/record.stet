// A week is saved as the moves that were made in it. Playing those again brings everything back,
// hidden bad spots included, and can't produce an array that breaks the rules.
import json { Json }
import ./calendar
import ./goals { Score }
import ./scenario { Scenario, WeekNumber }
import ./week { Move, Week }

pub type Tick = Int where 0 <= it <= calendar.deadline

pub data TimedMove { tick: Tick, move: Move }

pub data Record {
  scenario: Scenario = :busy,
  number: WeekNumber = 1,
  moves: List<TimedMove> = [],
  now: Tick = 0,
  times_gone_back: Size = 0,
}

pub Record is Json

pub fn Record.is_practice(self) -> Bool { @times_gone_back > 0 }

pub fn Record.has_begun(self) -> Bool { @now > 0 or not @moves.is_empty() or @is_practice() }

pub fn Record.replay(self) -> Week {
  claim result.declares_truly()

  @play(_ => {})
}

// The score at each moment from Monday to now, as the clock reached it.
pub fn Record.scores(self) -> List<Score> {
  var scores = List<Score>()
  _ = @play(played => scores.push(goals.score(played)))
  scores
}

// Shows `visit` each moment as the clock reaches it, before any move is made in it.
fn Record.play(self, visit: fn(Week)) -> Week {
  claim result.declares_truly()

  var played = Week(@scenario, @number)
  visit(played)
  for timed in @moves {
    while played.now < timed.tick {
      played.advance()
      visit(played)
    }

    played.make(timed.move)
  }

  while played.now < @now {
    played.advance()
    visit(played)
  }

  played
}

// Going back has to undo something: either time, or moves just made that don't cancel out.
pub fn Record.can_go_back_to(self, moment: Tick) -> Bool {
  claim if moment != @now { result == (moment < @now) }
  claim if moment == @now and result {
    any timed in @moves { timed.tick >= moment }
  }

  if moment != @now { return moment < @now }
  @moves.any(timed => timed.tick >= moment) and @up_to(moment).replay() != @replay()
}

// Returns false if it's refused.
pub fn Record.go_back(edit self, moment: Tick) -> Bool {
  claim result == old @can_go_back_to(moment)
  claim if not result { identical(self, old self) }
  claim if result {
    (@scenario, @number, @now) == (old @scenario, old @number, moment)
      and @moves == (old @moves).filter(timed => timed.tick < moment)
      and @times_gone_back == old @times_gone_back + 1
  }

  // It's never a way to skip ahead, or to come by a fresh week that would count for the best stars.
  claim @now <= old @now and if result { @is_practice() and @has_begun() }

  if not @can_go_back_to(moment) { return false }
  self = Record { ..@up_to(moment), times_gone_back: @times_gone_back + 1 }
  true
}

fn Record.up_to(self, moment: Tick) -> Record {
  Record { ..self, moves: @moves.filter(timed => timed.tick < moment), now: moment }
}
