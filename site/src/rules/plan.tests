fn shares_of(split: Split) -> List<Int> { Job.all.map(job => Int(split.shares_for(job))) }

test "a job that doesn't fit takes from the others, and from the rebuild last" {
  split = Split.idle().giving(:rebuild, 4).giving(:check, 3).giving(:backup, 2)
  expect shares_of(split) == [4, 3, 2] and split.left_over() == 1
  expect shares_of(split.giving(:backup, 5)) == [4, 1, 5]
  expect shares_of(split.giving(:check, 8)) == [2, 8, 0]
  expect shares_of(split.giving(:rebuild, 7)) == [7, 1, 2]
}

test "a finish time counts the day's shares, and then the night's" {
  plan = Plan.factory()

  // From 08:00 to 22:00 there are 84 ticks at one share, and an hour at three shares adds 18.
  expect plan.finish_time(:rebuild, 0, 84 + 18).map(calendar.stamp) == "Mon 23:00"
  expect plan.finish_time(:rebuild, 0, 84 + 19).map(calendar.stamp) == "Mon 23:10"
  expect plan.finish_time(:check, 0, 1) is none
}
