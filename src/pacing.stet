// Picks the speed that the crew can keep up all night, and the rollers that work at it.
import ./haulage {
  changeover, is_within_supply, paving_starts_at, sends_a_truck_twice, tipping_pace,
}
import ./job { Job, PaverSpeed }
import ./lanes
import ./night { Night, heeds_the_minimum, never_stops }
import ./roller { share_passes, usual_stretch_m }
import ./units { Micros, Pace }

// What can hold the paver back.
pub table Limit | description: Str {
  trucks        | "the trucks' round trip"
  plant         | "the plant's output"
  changeovers   | "the time to change trucks"
  rollers       | "the rollers"
}

// The fastest pace that one limit allows.
fn fastest_pace(job: Job, limit: Limit) -> Pace {
  match limit {
    :trucks => trucks_pace(job)
    :plant => job.plant_pace()
    :changeovers => changeovers_pace(job)
    :rollers => rollers_pace(job)
  }
}

// A truck's round includes the minutes that it has in hand, and the time that a full hopper holds
// it, so this is slower than the bare average supply. If no truck goes twice, any pace will do.
fn trucks_pace(job: Job) -> Pace {
  claim every pace: Pace {
    if pace >= result and sends_a_truck_twice(job) { haulage.has_time_to_return(job, pace) }
  }

  if not sends_a_truck_twice(job) { return 1 }
  (fleet_kg, largest_kg) = (job.trucks.total_kg(), job.trucks.largest_kg())
  away = paving_starts_at(job) + job.haul_time()
  if_tipped_at_once = pace_to_last(away + largest_kg * tipping_pace, fleet_kg)
  if_held = pace_to_last(away, fleet_kg - largest_kg + job.hopper_kg())
  max(if_tipped_at_once, if_held)
}

fn changeovers_pace(job: Job) -> Pace {
  claim every pace: Pace {
    if pace >= result { haulage.has_time_to_change(job, pace) }
  }

  to_tip_the_smallest = tipping_pace + pace_to_last(changeover, job.trucks.smallest_kg())
  max(to_tip_the_smallest, pace_to_last(changeover, job.hopper_kg()))
}

// The fastest pace at which this much asphalt lasts this long.
fn pace_to_last(time: Micros, kg: Int) -> Pace {
  require time > 0, kg > 0
  claim every pace: Int { (kg * pace >= time) == (pace >= result) }

  time.ceil_div(kg)
}

// The pace at which the busiest roller just keeps up, if it works in stretches of the usual length.
fn rollers_pace(job: Job) -> Pace {
  rollers = share_passes(job, lanes.plan_lanes(job).size)
  stretch_times = rollers.map(roller => roller.pattern.size * roller.pass_time(usual_stretch_m))
  longest = stretch_times.max() else panic("some roller has work")
  (longest * job.length).ceil_div(usual_stretch_m * job.total_kg())
}

pub fn tightest_limit(job: Job) -> Limit {
  claim every limit: Limit { fastest_pace(job, limit) <= fastest_pace(job, result) }

  Limit.all.max_by(limit => fastest_pace(job, limit)) else panic("there are limits")
}

// The fastest pace that all the limits allow.
pub fn sustained_pace(job: Job) -> Pace {
  claim is_within_supply(job, result) and haulage.can_keep_up(job, result)

  pace = fastest_pace(job, tightest_limit(job))
  proof keeping_up_is_within_supply(job, pace)
  pace
}

proof fn keeping_up_is_within_supply(job: Job, pace: Pace) {
  require haulage.can_keep_up(job, pace)
  claim is_within_supply(job, pace)
}

// A round trip that no truck makes holds nothing back. The top speed is one that another limit
// sets, and the supply is all that the plant makes.
pub proof fn only_a_second_load_waits_for_a_truck(night: Night) {
  require every later in 0..night.trips.size {
    every earlier in 0..later {
      night.trips[earlier].load.truck != night.trips[later].load.truck
    }
  }

  claim tightest_limit(night.job) != :trucks
  claim sustained_pace(night.job)
    == max(night.job.plant_pace(), max(changeovers_pace(night.job), rollers_pace(night.job)))
  claim haulage.supply_pace(night.job) == night.job.plant_pace()

  spec fleet_size = night.job.trucks.sizes.size
  prove if sends_a_truck_twice(night.job) {
    night.trips.size > fleet_size
      and night.trips[fleet_size].load.truck == night.trips[0].load.truck
  }

  prove not sends_a_truck_twice(night.job)
}

// Rollers that keep up can still trail too far behind a mat that cools quickly. So if patches go
// cold, this tries slower paces, down to half the speed, and keeps the first that leaves fewest.
fn night_at_best_speed(job: Job) -> Night {
  claim result.job == job and sustained_pace(job) <= result.pace <= 2 * sustained_pace(job)
  claim is_within_supply(job, result.pace) and haulage.can_keep_up(job, result.pace)
  claim never_stops(result) and heeds_the_minimum(result)

  // No step from the sustained speed down to half of it does better.
  claim every tenths in 0..11 { is_no_worse_than_step(result, job, tenths) }

  sustained = sustained_pace(job)
  var best = Night.with_own_loads(job, sustained)
  for tenths in 1..=10 {
    invariant never_stops(best)  // This spares the prover a long search.
    invariant best.pace <= sustained + sustained * (tenths - 1) / 10
    invariant every tried in 0..tenths { is_no_worse_than_step(best, job, tried) }

    if best.cold.is_empty() { break }
    slower_pace = sustained + sustained * tenths / 10
    proof slower_keeps_up_too(job, sustained, slower_pace)
    slower = Night.with_own_loads(job, slower_pace)
    if slower.cold.size < best.cold.size { best = slower }
  }

  best
}

// Taking this many tenths longer over each kilogram, with the loads that suit that pace, leaves
// more patches cold, or as many and is no faster.
spec fn is_no_worse_than_step(night: Night, job: Job, tenths: Int) -> Bool {
  pace = sustained_pace(job) * (10 + tenths) / 10
  if 1 <= pace <= Int.max_value() and Night.with_own_loads(job, pace) returns other {
    (night.cold.size, night.pace) <= (other.cold.size, other.pace)
  }
}

proof fn slower_keeps_up_too(job: Job, pace: Pace, slower: Pace) {
  require slower >= pace, haulage.can_keep_up(job, pace)
  claim haulage.can_keep_up(job, slower)
}

// Each roller waits for the one ahead, so another can make the last passes later. This drops
// rollers from the end of the list if that gives a better night, whose job then lists the rest.
pub fn steady_night(job: Job) -> Night {
  // The chosen speed never outruns the average supply, and the paver never stops.
  claim is_within_supply(job, result.pace) and haulage.can_keep_up(job, result.pace)
  claim never_stops(result)
  claim heeds_the_minimum(result)

  // It's the night of one of the choices, and no other choice beats it.
  claim is_choice(job, result.job.rollers.speeds.size) returns _
    and is_choice(job, result.job.rollers.speeds.size)
  claim result.job == job.with_first_rollers(result.job.rollers.speeds.size)
  claim night_at_best_speed(result.job) returns _ and night_at_best_speed(result.job) == result
  claim every count: Int {
    if is_choice(job, count) returns true {
      if night_at_best_speed(job.with_first_rollers(count)) returns other {
        not beats(other, result)
      }
    }
  }

  var best: Night? = none
  for count in reverse 1..job.rollers.speeds.size + 1 {
    invariant if best is some(kept) { kept.job.rollers.speeds.size >= count }
    invariant every tried: Int {
      if tried >= count and is_choice(job, tried) returns true {
        if night_at_best_speed(job.with_first_rollers(tried)) returns other {
          best is some(kept) and not beats(other, kept)
        }
      }
    }

    if not is_choice(job, count) { continue }
    choice = job.with_first_rollers(count)

    // Only a faster night can beat one with no cold patches, so most jobs plan just one night.
    if best is some(kept) and kept.cold.is_empty() and kept.pace <= sustained_pace(choice) {
      continue
    }

    night = night_at_best_speed(choice)
    if best is some(kept) and not beats(night, kept) { continue }
    best = night
  }

  best else panic("the first roller alone is a choice")
}

// A list whose last roller gets no passes gives the same night as the list without it, so it isn't
// planned again.
fn is_choice(job: Job, count: Int) -> Bool {
  if not (1 <= count <= job.rollers.speeds.size) { return false }
  working = share_passes(job.with_first_rollers(count), lanes.plan_lanes(job).size)
  working.any(roller => roller.number == count)
}

// Fewer cold patches win, then the faster pace, and then the longer list of rollers.
fn beats(night: Night, other: Night) -> Bool {
  (night.cold.size, night.pace, -night.job.rollers.speeds.size)
    < (other.cold.size, other.pace, -other.job.rollers.speeds.size)
}

// Adding rollers to the end of a list never leaves more patches cold.
pub proof fn more_rollers_do_no_harm(job: Job, count: Int) {
  require 1 <= count <= job.rollers.speeds.size
  claim if steady_night(job) returns with_more {
    if steady_night(job.with_first_rollers(count)) returns with_fewer {
      with_more.cold.size <= with_fewer.cold.size
    }
  }

  // Whatever is chosen from the shorter list is a choice for the longer one too.
  fewer = job.with_first_rollers(count)
  if steady_night(fewer) returns night {
    chosen = night.job.rollers.speeds.size
    prove identical(fewer.with_first_rollers(chosen), job.with_first_rollers(chosen))
  }
}

// What set the speed of a steady night.
pub fn reason_for_speed(steady: Night) -> Str {
  if steady.pace > sustained_pace(steady.job) { return "the cooling of the mat" }
  tightest_limit(steady.job).description
}

// The same job and loads at a speed that nobody should choose, which is twice the steady one unless
// it's given. Returns none if that speed is no faster.
pub fn hurried_night(steady: Night, speed: PaverSpeed?) -> Night? {
  claim if result is some(hurried) { hurried.job == steady.job and hurried.pace < steady.pace }
  claim if result is some(hurried) {
    hurried.trips.size == steady.trips.size
      and every index, trip in hurried.trips { trip.load == steady.trips[index].load }
  }

  // It's at the speed that was asked for, to within a microsecond a kilogram.
  claim if speed is some(given) {
    (result is none) == steady.job.can_reach(steady.pace, given)
      and if result is some(hurried) {
        steady.job.can_reach(hurried.pace, given)
          and not steady.job.can_reach(hurried.pace + 1, given)
      }
  } else {
    result is some(hurried) and hurried.pace * 2 <= steady.pace <= hurried.pace * 2 + 1
  }

  // Just the speeds up to the one that a refusal names are refused.
  claim if speed is some(given) {
    (result is none) == (given <= steady.job.speed_at(steady.pace))
  }

  pace = if speed is some(given) { steady.job.pace_at(given) } else { steady.pace / 2 }
  if pace >= steady.pace { return none }
  steady.at_pace(pace)
}
