fn disk_news(now: Int, events: [Event], other_disk: Disk) -> List<Event> {
  logged = events.map(event => Entry { id: 0, tick: now, event })
  after_tick(now, logged, [:replacement, other_disk], Losses {}).disks
}

test "a disk that clicks or fails is news until the deadline, and the rest of the log isn't" {
  events: List<Event> = [
    :bad_spot_found(4, 1, :check),
    :disk_failed(3),
    :file_became(4, :gone),
    :disk_clicking(0),
    :disk_rebuilt(7),
  ]

  expect disk_news(calendar.deadline - 1, events, :aging) == [:disk_failed(3), :disk_clicking(0)]
  expect disk_news(calendar.deadline, events, :aging).is_empty()
}

test "a delivery is news only if a disk is clicking or dead" {
  needy = Disk.all.filter(disk => not disk_news(1, [:spare_arrived], disk).is_empty())
  expect needy == [:clicking, :dead]
}
