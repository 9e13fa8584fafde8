import ./job { Fleet }

fn fleet(count: Size) -> Fleet { Fleet { sizes: List.filled(count, 20) } }

test "six trucks are limited by their round trip" {
  job = Job { trucks: fleet(6) }
  expect tightest_limit(job) == :trucks

  // A truck is away from the hopper for 51.75 minutes, while 100 + 8 tonnes are laid.
  expect steady_pace(job) == 28_750
}

test "a lone truck has to get around while the paver lays one hopperful" {
  expect steady_pace(Job { trucks: fleet(1) }) == 388_125
}

test "more trucks don't help once the plant or the hopper is the limit" {
  expect tightest_limit(Job { trucks: fleet(30) }) == :plant
  expect tightest_limit(Job { trucks: fleet(30), hopper: 1 }) == :changeovers
}

test "with no minutes in hand, a hundredth more speed stops the paver" {
  job = Job { length: 5000, early: 0 }
  expect haulage.find_stops(schedule(job, steady_pace(job))).is_empty()
  expect not haulage.find_stops(schedule(job, steady_pace(job) * 100 / 101)).is_empty()
}
