// A scenario and a seed settle all that chance has in store for the week, before it begins. So the
// same week can be tried again with another plan.
import random { Rng }
import ./array { DiskArray }
import ./calendar { tick_at, ticks_per_hour }
import ./catalog
import ./stripe { Bay, bay_count, data_pieces }
import ./tape { Backup, Tape }

pub table Scenario | title: Str           | about: Str                                  | old_spots: Int | new_spots: Int {
  kind             | "A kind week"        | "One dead disk, and a few bad spots."       | 8              | 8
  busy             | "Tax week"           | "The other disks came from the same batch." | 16             | 16
  cursed           | "The week from hell" | "The air conditioning has failed too."      | 20             | 20
}

// The seed, which people see as the week's number.
pub type WeekNumber = Int where 1 <= it <= 9999

pub type Happening =
  | bad_spot(at: Int, bay: Bay)
  | clicking(Bay)
  | failure(Bay)
  | opened(at: Int)
  | edited(at: Int)

pub data Cue { tick: Int, happening: Happening }

pub data Setup { array: DiskArray, tape: Tape, dead_bay: Bay, script: List<Cue> }

pub fn set_up(scenario: Scenario, seed: Int) -> Setup {
  claim result.array.stripes.size == result.tape.backups.size == catalog.stripe_count
  claim every subject in result.array.stripes { not subject.is_unreadable() }

  var rng = random.new(seed)
  var array = lay_stripes(edit rng)
  doomed = shuffled_bays(edit rng)
  array.lose_disk(doomed[0])
  hide_old_spots(edit array, scenario.old_spots, edit rng)

  script = failures(scenario, doomed[1..], edit rng)
    + new_spots(array, scenario.new_spots, edit rng)
    + staff_visits(edit rng)
  Setup { array, tape: last_backup(edit rng), dead_bay: doomed[0], script }
}

fn shuffled_bays(edit rng: Rng) -> List<Bay> {
  var bays = List<Bay>()
  for bay in 0..bay_count { bays.push(bay) }
  rng.shuffle(edit bays)
  bays
}

fn lay_stripes(edit rng: Rng) -> DiskArray {
  claim result.stripes.size == catalog.stripe_count and not result.disks.has(:replacement)
  claim every subject in result.stripes { subject.lost_count() == 0 }

  var array = DiskArray()
  for done, file in catalog.files {
    invariant array.stripes.size == catalog.stripes_before(done)

    for at in file.start..file.end {
      invariant array.stripes.size == at

      var uses_bay = [false; bay_count]
      for bay in shuffled_bays(edit rng)[..data_pieces + file.spare] { uses_bay[bay] = true }
      array.add_stripe(uses_bay)
    }
  }

  array
}

fn any_sound_bay(array: DiskArray, at: Int, edit rng: Rng) -> Bay {
  shuffled_bays(edit rng).first_where(bay => array.stripes[at].pieces[bay] == :sound)
    else panic("a readable stripe has sound pieces")
}

// Each goes in a different stripe that can still spare a piece, so no file is lost before the week
// has begun.
fn hide_old_spots(edit array: DiskArray, count: Int, edit rng: Rng) {
  proved require not array.disks.has(:replacement)

  var candidates = List<Int>()
  for at, subject in array.stripes {
    if subject.protection() > 0 { candidates.push(at) }
  }

  for at in rng.sample(candidates, count) {
    bay = any_sound_bay(array, at, edit rng)
    array.hide_bad_spot(at, bay)
  }
}

// The first comes after the technician has had a night to work, and the last leaves a night in
// which it can be found.
fn new_spots(array: DiskArray, count: Int, edit rng: Rng) -> List<Cue> {
  var cues = List<Cue>()
  for _ in 0..count {
    at = rng.below(array.stripes.size)
    tick = rng.between(tick_at(:tuesday, 2), tick_at(:thursday, 20))
    cues.push(Cue { tick, happening: :bad_spot(at, any_sound_bay(array, at, edit rng)) })
  }

  cues
}

// A disk clicks for ten to sixteen hours before it dies.
fn failures(scenario: Scenario, doomed: [Bay], edit rng: Rng) -> List<Cue> {
  var cues = List<Cue>()
  for turn, earliest in failure_times(scenario) {
    tick = earliest + rng.below(10 * ticks_per_hour)
    warning = rng.between(10 * ticks_per_hour, 16 * ticks_per_hour)
    cues.push(Cue { tick: tick - warning, happening: :clicking(doomed[turn]) })
    cues.push(Cue { tick, happening: :failure(doomed[turn]) })
  }

  cues
}

fn failure_times(scenario: Scenario) -> List<Int> {
  match scenario {
    :kind => []
    :busy => [tick_at(:wednesday, 6)]
    :cursed => [tick_at(:wednesday, 2), tick_at(:thursday, 12)]
  }
}

// In office hours someone opens a working stripe every forty minutes or so, and often changes it.
fn staff_visits(edit rng: Rng) -> List<Cue> {
  working = catalog.files.filter(file => file.use == :working)
  var cues = List<Cue>()
  for tick in 0..calendar.deadline {
    if calendar.shift_of(tick) == :night or rng.below(4) > 0 { continue }
    file = working[rng.below(working.size)]
    at = file.start + rng.below(file.size())
    cues.push(Cue { tick, happening: if rng.below(3) == 0 { :edited(at) } else { :opened(at) } })
  }

  cues
}

// The nightly backup broke months ago, and had only ever covered some of the files.
fn last_backup(edit rng: Rng) -> Tape {
  claim result.backups.size == catalog.stripe_count

  covered = rng.sample(catalog.files, 6)
  var backups = List<Backup>()
  for done, file in catalog.files {
    invariant backups.size == catalog.stripes_before(done)

    kept = if file.use == :archive { Backup.current } else { Backup.outdated }
    backups.grow_by(file.size(), if covered.has(file) { kept } else { :absent })
  }

  Tape(backups)
}
