import ./job { Fleet, Speeds }

fn fleet(count: Size) -> Fleet { Fleet { sizes: List.filled(count, 20) } }

test "six trucks are limited by their round trip" {
  job = Job { trucks: fleet(6) }
  expect tightest_limit(job) == :trucks

  // A truck is away from the hopper for 51.75 minutes, while 100 + 8 tonnes are laid.
  expect sustained_pace(job) == 28_750
}

test "a lone truck has to get around while the paver lays one hopperful" {
  expect sustained_pace(Job { trucks: fleet(1) }) == 388_125
}

test "more trucks don't help once the plant or the hopper is the limit" {
  expect tightest_limit(Job { trucks: fleet(30), passes: 1 }) == :plant
  expect tightest_limit(Job { trucks: fleet(30), hopper: 1, passes: 1 }) == :changeovers
}

test "with no minutes in hand, a hundredth more speed stops the paver" {
  job = Job { length: 5000, early: 0 }
  expect haulage.find_stops(haulage.schedule(job, sustained_pace(job))).is_empty()
  expect not haulage.find_stops(haulage.schedule(job, sustained_pace(job) * 100 / 101)).is_empty()
}

test "one slow roller holds the paver back" {
  job = Job { width: 4, rollers: Speeds { speeds: [3.6] } }
  expect tightest_limit(job) == :rollers

  // It makes 13 passes of 36 seconds while 30 meters, or 14,400 kg, are laid.
  expect sustained_pace(job) == 32_500
}

test "the paver slows down if that lets the rollers reach the mat while it's warm" {
  job = Job { rollers: Speeds { speeds: [3.6] }, cooling: 4 }
  steady = steady_night(job)
  expect not Night(job, sustained_pace(job)).cold.is_empty()
  expect steady.cold.is_empty() and steady.pace > sustained_pace(job)
  expect reason_for_speed(steady) == "the cooling of the mat"
}

test "the paver doesn't slow down if that saves nothing" {
  job = Job { length: 100, haul: 360 }
  steady = steady_night(job)
  expect steady.cold.size == steady.patch_count() and steady.pace == sustained_pace(job)
}

test "hurrying brings stops and cold patches" {
  steady = steady_night(Job {})
  hurried = hurried_night(steady, none) else panic("twice the speed is faster")
  expect steady.stops.is_empty() and steady.cold.is_empty()
  expect hurried.stops.size == 3 and not hurried.cold.is_empty()
}

test "with asphalt to spare, it's the rollers that fall behind a hurried paver" {
  steady = steady_night(Job { trucks: fleet(30), plant: 1000 })
  hurried = hurried_night(steady, 14) else panic("the rollers limit it to 8.56 m/min")
  expect hurried.stops.is_empty() and hurried.cold.size > hurried.patch_count() / 2
}
