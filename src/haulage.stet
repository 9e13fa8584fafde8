// Schedules each load's trip from the plant to the road, for a paver that keeps to a given pace.
import ./job { Job }
import ./loads { Load, are_loads_of, fits_its_truck, go_in_full_rounds }
import ./units { Micros, Pace, minute, second }

// The time for one truck to pull away from the paver and the next to back in.
pub const changeover = 45 * second

// A truck tips ten tonnes a minute, if the hopper has room.
pub const tipping_pace = minute / 10_000

pub type Trip {
  pub readonly load: Load,
  pub readonly loading_at: Micros,
  pub readonly leaves_at: Micros,
  pub readonly arrives_at: Micros,  // It joins the queue.
  pub readonly tipping_at: Micros,
  pub readonly emptied_at: Micros,
  pub readonly back_at: Micros,
  pub readonly laying_at: Micros,  // The paver lays the load's first kilogram.
  pub readonly laid_at: Micros,
}
  claim 0 <= @loading_at < @leaves_at < @arrives_at < @tipping_at < @emptied_at < @back_at

  // Asphalt isn't laid before it's tipped.
  claim @tipping_at <= @laying_at < @laid_at and @emptied_at <= @laid_at

// The paver stands still, with an empty hopper.
pub data Stop { laid_kg: Int, from: Micros, until: Micros }

// The time for the largest truck to go around once, if it never has to wait.
pub fn round_trip(job: Job) -> Micros {
  job.trucks.largest_kg() * (job.plant_pace() + tipping_pace) + 2 * job.haul_time() + changeover
}

// The road takes more than one load from each truck. If it doesn't, nothing waits for one to
// return.
pub fn sends_a_truck_twice(job: Job) -> Bool { job.total_kg() > job.trucks.total_kg() }

// The average supply: what the plant can load, or what the trucks can bring if that's less.
pub fn supply_pace(job: Job) -> Pace {
  claim every pace: Pace { is_within_supply(job, pace) == (pace >= result) }

  if not sends_a_truck_twice(job) { return job.plant_pace() }
  max(round_trip(job).ceil_div(job.trucks.total_kg()), job.plant_pace())
}

// The paver lays no more in an hour than the plant makes. And unless the fleet holds the whole
// road, any truck can load, drive, tip and return while the paver lays a load from every truck.
pub spec fn is_within_supply(job: Job, pace: Pace) -> Bool {
  pace * job.plant * 1000 >= 3_600_000_000
    and if job.total_kg() > job.trucks.total_kg() {
      every size in job.trucks.sizes {
        job.trucks.total_kg() * pace
          >= size.units * 100 * (job.plant_pace() + tipping_pace)
            + 2 * job.haul * 60_000_000
            + changeover
      }
    }
}

// When the paver sets off. Even the largest truck has had time to get there early.
pub fn paving_starts_at(job: Job) -> Micros {
  job.trucks.largest_kg() * job.plant_pace() + job.haul_time() + changeover + job.early_time()
}

// The plant sends asphalt out at the pace at which the paver lays it, so that none cools for longer
// than it has to. A load goes late if its truck isn't back, or the plant is busy.
pub fn schedule(job: Job, pace: Pace, loads: [Load]) -> List<Trip> {
  proved require are_loads_of(loads, job)
  claim is_schedule_of(result, job, pace) and result.map(trip => trip.load) == loads
  claim if can_keep_up(job, pace) and go_in_full_rounds(loads, job) {
    every trip in result { is_on_time(trip, job, pace) }
  }

  var trips = List<Trip>(), trucks_back_at = List.filled(job.trucks.sizes.size, 0)

  // The first truck waits for the paver to set off, since nothing makes room in the hopper till
  // then.
  starts_at = paving_starts_at(job)
  var free_at = FreeAt { plant: 0, hopper: starts_at - changeover, screed: starts_at }
  for index, load in loads {
    invariant trips.size == index and every done, trip in trips { trip.load == loads[done] }

    // These spare the prover a long search.
    invariant every trip in trips {
      fits_its_truck(trip.load, job)
        and takes_its_time(trip, job, pace)
        and waits_for_room(trip, job, pace)
    }

    invariant every done in 1..trips.size { follows(trips[done - 1], trips[done]) }
    invariant is_in_order(trips) and is_never_double_booked(trips)

    invariant every trip in trips { trip.back_at <= trucks_back_at[trip.load.truck] }
    invariant if trips.last() is some(last) { free_at == free_after(last) }
    invariant free_at.screed - free_at.hopper - changeover <= job.hopper_kg() * pace
    invariant if can_keep_up(job, pace) and go_in_full_rounds(loads, job) and index < loads.size {
      is_free_in_time(free_at, loads[index].before_kg, job, pace)
        and every later in loads[index..] { trucks_back_at[later.truck] <= later.before_kg * pace }
    }

    trip = plan_trip(job, pace, load, trucks_back_at[load.truck], free_at)
    trucks_back_at[load.truck] = trip.back_at
    free_at = free_after(trip)
    trips.push(trip)
  }

  trips
}

// When each of the things that handle one load at a time is done with the last one.
data FreeAt { plant: Micros, hopper: Micros, screed: Micros }

fn free_after(trip: Trip) -> FreeAt {
  FreeAt { plant: trip.leaves_at, hopper: trip.emptied_at, screed: trip.laid_at }
}

fn plan_trip(job: Job, pace: Pace, load: Load, truck_back_at: Micros, free_at: FreeAt) -> Trip {
  claim takes_its_time(result, job, pace)
  claim if free_at.screed - free_at.hopper - changeover <= job.hopper_kg() * pace {
    waits_for_room(result, job, pace)
  }

  // One load that goes on time leaves everything free in time for the next.
  spec goes_on_time = can_keep_up(job, pace)
    and load.kg <= job.trucks.largest_kg()
    and truck_back_at <= load.before_kg * pace
    and is_free_in_time(free_at, load.before_kg, job, pace)
  claim if goes_on_time {
    is_on_time(result, job, pace)
      and if sends_a_truck_twice(job) {
        result.back_at <= (load.before_kg + job.trucks.total_kg()) * pace
      }
  }

  claim if goes_on_time and load.kg >= job.trucks.smallest_kg() {
    is_free_in_time(free_after(result), load.before_kg + load.kg, job, pace)
  }

  loading_at = max(load.before_kg * pace, max(truck_back_at, free_at.plant))
  leaves_at = loading_at + load.kg * job.plant_pace()
  arrives_at = leaves_at + job.haul_time()
  tipping_at = max(arrives_at, free_at.hopper) + changeover
  laying_at = max(tipping_at, free_at.screed)
  laid_at = laying_at + load.kg * pace

  // The truck stays until the paver has made room in the hopper for the last of its load.
  has_room_at = laid_at - job.hopper_kg() * pace
  emptied_at = max(tipping_at + load.kg * min(tipping_pace, pace), has_room_at)
  back_at = emptied_at + job.haul_time()
  Trip {
    load,
    loading_at,
    leaves_at,
    arrives_at,
    tipping_at,
    emptied_at,
    back_at,
    laying_at,
    laid_at,
  }
}

// The loads add up to just what the road needs, and the job's trucks could really bring them so.
pub spec fn is_schedule_of(trips: [Trip], job: Job, pace: Pace) -> Bool {
  trips.size > 0
    and trips.sum(trip => trip.load.kg) == job.total_kg()
    and every trip in trips {
      fits_its_truck(trip.load, job)
        and takes_its_time(trip, job, pace)
        and waits_for_room(trip, job, pace)
    }
    and is_in_order(trips)
    and every index in 1..trips.size { follows(trips[index - 1], trips[index]) }
    and is_never_double_booked(trips)
}

// No truck is in two places at once.
pub spec fn is_never_double_booked(trips: [Trip]) -> Bool {
  every later in 0..trips.size {
    every earlier in 0..later {
      if trips[earlier].load.truck == trips[later].load.truck {
        trips[earlier].back_at <= trips[later].loading_at
      }
    }
  }
}

// Nothing is done faster than the job allows.
pub spec fn takes_its_time(trip: Trip, job: Job, pace: Pace) -> Bool {
  (trip.leaves_at - trip.loading_at) * job.plant * 1000 >= trip.load.kg * 3_600_000_000
    and trip.arrives_at - trip.leaves_at == job.haul * 60_000_000
    and trip.back_at - trip.emptied_at == job.haul * 60_000_000
    and trip.laid_at - trip.laying_at == trip.load.kg * pace
}

// As a truck starts to tip, and as it finishes, the paver has at most a hopperful left to lay.
pub spec fn waits_for_room(trip: Trip, job: Job, pace: Pace) -> Bool {
  trip.laying_at - trip.tipping_at <= job.hopper_kg() * pace
    and trip.laid_at - trip.emptied_at <= job.hopper_kg() * pace
}

// Loads leave and are laid in turn, and each knows the weight of those before it.
pub spec fn is_in_order(trips: [Trip]) -> Bool {
  every later in 0..trips.size {
    trips[later].load.before_kg == trips[..later].sum(trip => trip.load.kg)
      and every earlier in 0..later {
        trips[earlier].leaves_at <= trips[later].leaves_at
          and trips[earlier].laid_at <= trips[later].laid_at
      }
  }
}

// The plant, the hopper and the screed each take one load at a time. The paver only waits if the
// next truck hasn't started to tip.
pub spec fn follows(earlier: Trip, later: Trip) -> Bool {
  later.load.before_kg == earlier.load.before_kg + earlier.load.kg
    and earlier.leaves_at <= later.loading_at
    and earlier.emptied_at + changeover <= later.tipping_at
    and later.laying_at == max(earlier.laid_at, later.tipping_at)
}

// The plant, the hopper and the fleet can each handle asphalt as fast as the paver lays it.
pub spec fn can_keep_up(job: Job, pace: Pace) -> Bool {
  pace >= job.plant_pace()
    and has_time_to_change(job, pace)
    and if sends_a_truck_twice(job) { has_time_to_return(job, pace) }
}

// The hopper doesn't run out while one truck makes way for the next.
pub spec fn has_time_to_change(job: Job, pace: Pace) -> Bool {
  job.hopper_kg() * pace >= changeover
    and job.trucks.smallest_kg() * (pace - tipping_pace) >= changeover
}

// A truck is back by its next turn, whether it tips at once or a full hopper holds it.
pub spec fn has_time_to_return(job: Job, pace: Pace) -> Bool {
  (fleet_kg, largest_kg) = (job.trucks.total_kg(), job.trucks.largest_kg())
  away = paving_starts_at(job) + job.haul_time()
  fleet_kg * pace >= away + largest_kg * tipping_pace
    and (fleet_kg - largest_kg + job.hopper_kg()) * pace >= away
}

// The paver reaches this load just when it would if it had never stopped.
pub spec fn is_on_time(trip: Trip, job: Job, pace: Pace) -> Bool {
  trip.laying_at == paving_starts_at(job) + trip.load.before_kg * pace
}

spec fn is_free_in_time(free_at: FreeAt, before_kg: Int, job: Job, pace: Pace) -> Bool {
  needed_at = paving_starts_at(job) + before_kg * pace
  free_at.plant <= before_kg * pace
    and free_at.hopper + changeover <= needed_at
    and free_at.screed == needed_at
}

// The paver starts on each load just as it finishes the last.
pub spec fn never_wait(trips: [Trip]) -> Bool {
  every index in 1..trips.size { trips[index].laying_at == trips[index - 1].laid_at }
}

// There's one stop for each time that the paver waits between two loads.
pub spec fn are_the_stops(stops: [Stop], trips: [Trip]) -> Bool {
  stops.size == range_list(1, trips.size).count(index => waits_for(trips, index))
    and every stop in stops {
      any index in 1..trips.size { is_wait_between(stop, trips[index - 1], trips[index]) }
    }
    and every index in 1..trips.size {
      not waits_for(trips, index)
        or any stop in stops { is_wait_between(stop, trips[index - 1], trips[index]) }
    }
}

pub spec fn waits_for(trips: [Trip], index: Int) -> Bool {
  1 <= index < trips.size and trips[index - 1].laid_at < trips[index].laying_at
}

pub spec fn is_wait_between(stop: Stop, earlier: Trip, later: Trip) -> Bool {
  stop.from == earlier.laid_at
    and stop.until == later.laying_at
    and stop.from < stop.until
    and stop.laid_kg == later.load.before_kg
}

pub fn find_stops(trips: [Trip]) -> List<Stop> {
  claim are_the_stops(result, trips)
  claim result.is_empty()
    == every index in 1..trips.size { trips[index].laying_at <= trips[index - 1].laid_at }

  var stops = List<Stop>()
  for index in 1..trips.size {
    (earlier, later) = (trips[index - 1], trips[index])
    if earlier.laid_at < later.laying_at {
      stops.push(Stop {
        laid_kg: later.load.before_kg,
        from: earlier.laid_at,
        until: later.laying_at,
      })
    }
  }

  stops
}
