import ./samples { CloseCall, fleet_of, made_up_night, plain_night }
import ./speeds { Speeds }

test "six trucks are limited by their round trip" {
  job = Job { trucks: fleet_of(6) }
  expect tightest_limit(job) == :trucks

  // A truck is away from the hopper for 51.75 minutes, while 100 + 8 tonnes are laid.
  expect sustained_pace(job) == 28_750
}

test "a lone truck has to get around while the paver lays one hopperful" {
  expect sustained_pace(Job { trucks: fleet_of(1) }) == 388_125
}

test "more trucks don't help once the plant or the hopper is the limit" {
  expect tightest_limit(Job { trucks: fleet_of(30), passes: 1 }) == :plant
  expect tightest_limit(Job { trucks: fleet_of(30), hopper: 1, passes: 1 }) == :changeovers
}

test "with no minutes in hand, a hundredth more speed stops the paver" {
  job = Job { length: 5000, early: 0 }
  expect plain_night(job, sustained_pace(job)).stops.is_empty()
  expect not plain_night(job, sustained_pace(job) * 100 / 101).stops.is_empty()
}

test "one slow roller holds the paver back" {
  job = Job { width: 4, rollers: Speeds { speeds: [3.6] } }
  expect tightest_limit(job) == :rollers

  // It makes 13 passes of 36 seconds while 30 meters, or 14,400 kg, are laid.
  expect sustained_pace(job) == 32_500
}

test "the paver slows down if that lets the rollers reach the mat while it's warm" {
  job = Job { rollers: Speeds { speeds: [3.6] }, cooling: 4 }
  steady = steady_night(job)
  expect not plain_night(job, sustained_pace(job)).cold.is_empty()
  expect steady.cold.is_empty() and steady.pace > sustained_pace(job)
  expect reason_for_speed(steady) == "the cooling of the mat"
}

test "the paver doesn't slow down if that saves nothing" {
  job = Job { length: 100, haul: 360 }
  steady = steady_night(job)
  expect steady.cold.size == steady.patch_count() and steady.pace == sustained_pace(job)
}

test "hurrying brings stops and cold patches" {
  steady = steady_night(Job {})
  hurried = hurried_night(steady, none) else panic("twice the speed is faster")
  expect steady.stops.is_empty() and steady.cold.is_empty()
  expect hurried.stops.size == 3 and not hurried.cold.is_empty()
}

test "with asphalt to spare, it's the rollers that fall behind a hurried paver" {
  steady = steady_night(Job { trucks: fleet_of(30), plant: 1000 })
  hurried = hurried_night(steady, 14) else panic("the rollers limit it to 8.56 m/min")
  expect hurried.stops.is_empty() and hurried.cold.size > hurried.patch_count() / 2
}

test "one more roller never leaves more patches cold" (call: CloseCall) {
  job = call.job()
  for count in 1..job.rollers.speeds.size {
    expect steady_night(job.with_first_rollers(count + 1)).cold.size
      <= steady_night(job.with_first_rollers(count)).cold.size
  }
}

// The model plans every list, with none of the short cuts.
test "the choice of rollers matches a slow model" (call: CloseCall) {
  job = call.job()
  nights = List.filled_by(job.rollers.speeds.size, last => night_at_best_speed(Job {
    ..job,
    rollers: Speeds { speeds: job.rollers.speeds[..last + 1] },
  }))

  fewest = nights.filter(night => nights.all(other => night.cold.size <= other.cold.size))
  longest = fewest.last_where(night => fewest.all(other => night.pace <= other.pace))
    else panic("one of them is fastest")

  // Their jobs may differ in rollers that have no passes, which nothing shows.
  steady = steady_night(job)
  expect (steady.pace, steady.trips, steady.stops) == (longest.pace, longest.trips, longest.stops)
  expect (steady.rows, steady.lanes) == (longest.rows, longest.lanes)
  expect (steady.shifts, steady.cold) == (longest.shifts, longest.cold)
  expect reason_for_speed(steady) == reason_for_speed(longest)
  expect hurried_night(steady, none)?.shifts == hurried_night(longest, none)?.shifts
}

test "a roller keeps its number when one ahead of it has no passes" {
  job = Job { cooling: 6, rollers: Speeds { speeds: [4.5, 0.5, 4, 4] }, passes: 1 }
  expect steady_night(job).shifts.map(shift => shift.roller.number) == [1, 3, 4]
}

// The model plans all eleven speeds, each with its own loads.
fn check_speed(job: Job) {
  nights = List.filled_by(11, tenths => {
    pace = sustained_pace(job) * (10 + tenths) / 10
    made_up = made_up_night(job, pace)
    if made_up.stops.is_empty() { made_up } else { plain_night(job, pace) }
  })

  best = nights.min_by(night => (night.cold.size, night.pace)) else panic("there are nights")
  chosen = night_at_best_speed(job)
  expect (chosen.pace, chosen.trips) == (best.pace, best.trips)
}

type Haul = Int where 5 <= it <= 45
type TinyKg = Int where 1 <= it <= 4000

test "the speed matches a slow model, where the last load is tiny" (
  call: CloseCall,
  haul: Haul,
  last_kg: TinyKg,
) {
  // One truck goes twice, and a meter takes 444 kg.
  length = (call.trucks * 20_000 + last_kg).ceil_div(444)
  check_speed(Job { ..call.job(), length, haul, early: 0, min_load: 10 })
}
