// Makes up a last load that's under the plant's minimum, and decides when to.
import ./haulage { Trip, can_keep_up, find_stops, is_schedule_of, never_wait, schedule }
import ./job { Job }
import ./loads { Load, LoadKg, plain_loads }
import ./units { Pace }

// The trips that suit this pace. A small last load is made up unless that would stop the paver,
// which it can: the last truck is needed sooner, and the load before it may not last while the
// trucks change.
pub fn choose_trips(job: Job, pace: Pace) -> List<Trip> {
  claim is_schedule_of(result, job, pace) and carry_the_loads(result, job)
  claim if can_keep_up(job, pace) { never_wait(result) }
  claim heed_the_minimum(result, job, pace)
  claim if made_up_trips(job, pace) returns tried {
    if tried is some(made_up) and never_wait(made_up) {
      result == made_up
    } else {
      result.map(trip => trip.load) == plain_loads(job)
    }
  }

  if made_up_trips(job, pace) is some(made_up) and find_stops(made_up).is_empty() { return made_up }
  schedule(job, pace, plain_loads(job))
}

// Returns none if there's nothing to make up.
pub fn made_up_trips(job: Job, pace: Pace) -> List<Trip>? {
  claim if result is some(trips) {
    is_schedule_of(trips, job, pace)
      and carry_the_loads(trips, job)
      and not send_too_small_a_load(trips, job)
  }

  min_kg = try job.min_load_kg()
  schedule(job, pace, try make_up(plain_loads(job), min_kg))
}

// Moves asphalt from the load before the last, so that the last weighs `min_kg`. Returns none if
// it's heavy enough already, or is the only one.
fn make_up(take loads: List<Load>, min_kg: LoadKg) -> List<Load>? {
  require loads.size < 2 or loads[loads.size - 2].kg >= min_kg
  claim is_made_up_from(result else old loads, old loads, min_kg)
  claim if result is some(made_up) {
    made_up.sum(load => load.kg) == (old loads).sum(load => load.kg)
  }

  [.., before, last] = loads else return none
  short_kg = min_kg - last.kg
  if short_kg <= 0 { return none }
  loads[loads.size - 2].kg = before.kg - short_kg
  loads[loads.size - 1] = Load { ..last, kg: min_kg, before_kg: last.before_kg - short_kg }
  loads
}

pub fn is_under_the_minimum(trips: [Trip], job: Job) -> Bool {
  claim result == send_too_small_a_load(trips, job)

  min_kg = job.min_load_kg() else return false
  trips.any(trip => trip.load.kg < min_kg)
}

// What the load before the last gave up to it.
pub fn made_up_by_kg(trips: [Trip], job: Job) -> Int {
  [.., before, _] = trips else return 0
  job.trucks.sizes_kg()[before.load.truck] - before.load.kg
}

// They're the loads that the job would have with no minimum, or those with the last made up.
pub spec fn carry_the_loads(trips: [Trip], job: Job) -> Bool {
  loads = trips.map(trip => trip.load)
  plain_loads(job) returns _
    and (loads == plain_loads(job)
      or (job.min_load is some(least)
        and is_made_up_from(loads, plain_loads(job), least.units * 100)))
}

// The same trucks go in the same order, and only the last two loads differ. If the last was too
// small and isn't the only one, it's now just the minimum, and the one before is that much less.
pub spec fn is_made_up_from(loads: [Load], plain: [Load], min_kg: Int) -> Bool {
  last = plain.size - 1
  short_kg = if last < 1 { 0 } else { max(min_kg - plain[last].kg, 0) }
  loads.size == plain.size and every index, load in loads {
    load.truck == plain[index].truck
      and load.kg
        == plain[index].kg
          + if index == last { short_kg } else if index == last - 1 { -short_kg } else { 0 }
      and load.before_kg == plain[index].before_kg - if index == last { short_kg } else { 0 }
  }
}

pub spec fn send_too_small_a_load(trips: [Trip], job: Job) -> Bool {
  job.min_load is some(least) and any trip in trips { trip.load.kg < least.units * 100 }
}

// A load is only under the minimum if it's the only one, or if making it up would stop the paver at
// this very pace.
pub spec fn heed_the_minimum(trips: [Trip], job: Job, pace: Pace) -> Bool {
  if send_too_small_a_load(trips, job) and trips.size > 1 {
    if made_up_trips(job, pace) returns tried { tried is some(made_up) and not never_wait(made_up) }
  }
}
