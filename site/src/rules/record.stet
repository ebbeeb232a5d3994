// A week is saved as the moves that were made in it. Playing those again brings everything back,
// hidden bad spots included, and can't produce an array that breaks the rules.
import json { Json }
import ./calendar
import ./scenario { Scenario, WeekNumber }
import ./week { Move, Week }

pub type Tick = Int where 0 <= it <= calendar.deadline

pub data TimedMove { tick: Tick, move: Move }

pub data Record {
  scenario: Scenario = :busy,
  number: WeekNumber = 1,
  moves: List<TimedMove> = [],
  now: Tick = 0,
}

pub Record is Json

pub fn Record.has_begun(self) -> Bool { @now > 0 or not @moves.is_empty() }

pub fn Record.replay(self) -> Week {
  claim result.declares_truly()

  var played = Week(@scenario, @number)
  for timed in @moves {
    while played.now < timed.tick { played.advance() }
    played.make(timed.move)
  }

  while played.now < @now { played.advance() }
  played
}
