// Two weeks that differ only in what nobody can know have to be told the same things.
import random
import ../calendar { Shift }
import ../catalog
import ../forecast
import ../plan { Job }
import ../scenario { Scenario }
import ../stripe { Bay, bay_count }
import ../week { Week, befall, dead_bay, extra_mishaps, run_until, set_script }

// A week that has gone some way, and a twin that differs from it only in what nobody can know.
fn twins_from(seed: Int) -> (Week, Week) {
  var rng = random.new(seed)
  var week = Week(Scenario.all[rng.below(3)], seed)
  for _ in 0..8 {
    week.make(:give(Shift.all[rng.below(2)], Job.all[rng.below(3)], rng.below(11)))
  }

  week.make(:replace_disk(if rng.below(2) == 0 { dead_bay(week) } else { rng.below(bay_count) }))
  run_until(edit week, rng.below(calendar.deadline))

  var twin = week
  set_script(edit twin, extra_mishaps(edit rng))
  for _ in 0..200 {
    befall(edit twin, :bad_spot(rng.below(catalog.stripe_count), rng.below(bay_count)))
  }

  (week, twin)
}

test "no forecast or warning gives away a hidden bad spot, or what's still to come" (seed: u32) {
  set_time_limit(2m)
  (week, twin) = twins_from(seed)
  expect forecast.work_ahead(week) == forecast.work_ahead(twin)
  for bay in 0..bay_count { expect week.losses_without(bay) == twin.losses_without(bay) }
}

test "no post-mortem gives away a spot that's hidden, or that went unread with its disk" (
  seed: u32,
  pulled: Bay,
) {
  set_time_limit(2m)
  (one, other) = twins_from(seed)
  var week = one, twin = other
  week.make(:replace_disk(pulled))
  twin.make(:replace_disk(pulled))
  for file in catalog.files { expect week.post_mortem(file) == twin.post_mortem(file) }
}
