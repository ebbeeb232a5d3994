// The most stars that this browser has earned in each scenario.
import json { Json }
import storage
import ./rules/scenario { Scenario }

type Stars = Int where 0 <= it <= 3

data Results { stars: Map<Text, Stars> = Map() }

Results is Json

live results = storage.slot("best", Results {})

pub fn stars_for(played: Scenario) -> Int? { Int(try @results.value.stars.get(played.name)) }

pub fn note(played: Scenario, stars: Stars) {
  @results.change(it => it.stars[played.name] = max(stars, it.stars.get(played.name) else 0))
}
