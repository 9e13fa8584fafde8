import ./fleet { Fleet }
import ./loads { plain_loads }

// It takes 48 tonnes. A full truck takes 4 minutes to load and 2 to tip.
const small_job = Job {
  length: 100,
  width: 4,
  trucks: Fleet { sizes: [20, 20] },
  haul: 10,
  early: 5,
}

const two_tonnes_a_minute = 30_000

fn seconds(trip: Trip) -> List<Int> {
  times = [trip.loading_at, trip.leaves_at, trip.arrives_at, trip.tipping_at, trip.emptied_at]
  times.map(at => at / second)
}

test "a schedule that was worked out by hand" {
  trips = schedule(small_job, two_tonnes_a_minute, plain_loads(small_job))
  expect trips.map(trip => seconds(trip)) == [
    [0, 240, 840, 1185, 1545],       // It's held until 12 of its 20 tonnes are laid.
    [600, 840, 1440, 1590, 2145],    // It's timed for the paver, and queues behind the first.
    [2145, 2241, 2841, 2886, 2934],  // It goes late, as soon as the first truck is back.
  ]
  expect trips.map(trip => trip.laying_at / second) == [1185, 1785, 2886]
  expect find_stops(trips) == [Stop { laid_kg: 40_000, from: 2385 * second, until: 2886 * second }]
}

test "the supply is limited by the trucks or by the plant" {
  expect round_trip(small_job) == 26 * minute + 45 * second
  expect supply_pace(small_job) == round_trip(small_job) / 40_000
  expect supply_pace(Job { ..small_job, trucks: Fleet { sizes: List.filled(30, 20) } }) == 12_000
}
