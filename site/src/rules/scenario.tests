test "a week begins with one dead disk, and nothing lost even out of sight" (
  scenario: Scenario,
  seed: u32,
) {
  var setup = set_up(scenario, seed)
  expect setup.array.disks.count(disk => disk == :dead) == 1
  expect setup.array.disks[setup.dead_bay] == :dead
  expect setup.tape.backups.size == catalog.stripe_count

  for at in 0..catalog.stripe_count { setup.array.read(at) }
  expect setup.array.stripes.sum(it => it.pieces.count(piece => piece == :bad_spot))
    == scenario.old_spots
  expect not setup.array.stripes.any(it => it.is_unreadable())
}

test "every later failure is of another disk, and comes with ten hours' warning" (seed: u32) {
  setup = set_up(:cursed, seed)
  var failed = Set.of([setup.dead_bay])
  for cue in setup.script {
    expect 0 <= cue.tick < calendar.deadline
    :failure(bay) = cue.happening else continue
    failed.add(bay)
    expect setup.script.any(it => it.happening == :clicking(bay) and it.tick <= cue.tick - 60)
  }

  expect failed.size == 3
}

expect set_up(:busy, 7) == set_up(:busy, 7)
expect set_up(:busy, 7).script != set_up(:busy, 8).script

test "each file has the spares that the catalog says, and only an archive's old copy is current" (
  seed: u32,
) {
  setup = set_up(:busy, seed)
  for at, subject in setup.array.stripes {
    file = catalog.file_of(at)
    expect subject.spare == file.spare and setup.tape.backups[at] == setup.tape.backups[file.start]
    expect setup.tape.backups[at] != if file.use == :archive { Backup.outdated } else { :current }
  }

  expect catalog.files.count(file => setup.tape.backups[file.start] != :absent) == 6
}
