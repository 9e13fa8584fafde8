import ./fleet { Fleet }
import ./pacing
import ./samples { Everyday }
import ./units { minute }

fn choice(hired: Int, length: Int, cold: Int) -> Choice {
  Choice { hired, length, speed: 1, cold, patches: 1000 }
}

test "a lower whole percent of cold patches wins, then a longer part, then fewer trucks" {
  expect choice(1, 100, 9).beats(choice(0, 200, 10))
  expect choice(1, 200, 19).beats(choice(0, 100, 10))
  expect choice(0, 100, 9).beats(choice(1, 100, 0))
}

test "the foreman's own trucks may stand idle, but no hired one" {
  (_, hiring) = choose(Job { length: 100 }, [20, 20], none) else panic("hiring none is a choice")
  expect hiring.choices.map(each => each.hired) == [0]
}

type Offer = Fleet where it.sizes.size <= 4
type OpensAfter = Int where 20 <= it <= 200

// The model keeps every night, and narrows them down by one rule at a time.
test "the hiring matches a slow model" (
  everyday: Everyday,
  offer: Offer,
  opens_after: OpensAfter?,
) {
  // The command refuses a minimum load that doesn't suit the offer.
  job = Job {
    ..everyday.job(),
    min_load: if offer.can_make_up(everyday.min_load) { everyday.min_load } else { none },
  }

  opening = opens_after.map(minutes => Opening { at: minutes * minute, clear: 5 })
  var left = List<(Int, Night)>()
  for hired in 0..=offer.sizes.size {
    trucks = Fleet { sizes: job.trucks.sizes + offer.sizes[..hired] }
    whole = pacing.steady_night(Job { ..job, trucks })
    night = if opening is some(due) { due.longest_part(whole) else continue } else { whole }
    if hired == 0 or night.trips.size >= trucks.sizes.size { left.push((hired, night)) }
  }

  chosen = choose(job, offer.sizes, opening)
  expect (chosen is none) == left.is_empty()
  (plan, hiring) = chosen else return
  expect hiring.choices.map(each => (each.hired, each.length, each.cold))
    == left.map(((hired, night)) => (hired, Int(night.job.length), night.cold.size))

  lowest = left.map(((_, night)) => percent_cold(night)).min()
  left.retain(((_, night)) => percent_cold(night) == lowest)
  longest = left.map(((_, night)) => night.job.length).max()
  left.retain(((_, night)) => night.job.length == longest)
  expect (hiring.hired, plan.steady) == left[0]
}

fn percent_cold(night: Night) -> Int {
  night.cold.size * 100 / (night.rows.size * night.lanes.size)
}
