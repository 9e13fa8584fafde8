// Picks the speed that the crew can keep up all night.
import ./haulage { changeover, paving_starts_at, tipping_pace }
import ./job { Job, PaverSpeed }
import ./lanes { usual_stretch_m }
import ./night { Night, never_stops }
import ./units { Micros, Pace }

// What can hold the paver back.
pub table Limit | description: Str {
  trucks        | "the trucks' round trip"
  plant         | "the plant's output"
  changeovers   | "the time to change trucks"
  rollers       | "the rollers"
}

// The fastest pace that one limit allows.
fn fastest_pace(job: Job, limit: Limit) -> Pace {
  match limit {
    :trucks => trucks_pace(job)
    :plant => job.plant_pace()
    :changeovers => changeovers_pace(job)
    :rollers => rollers_pace(job)
  }
}

// A truck's round includes the minutes that it has in hand, and the time that a full hopper holds
// it, so this is slower than the bare average supply.
fn trucks_pace(job: Job) -> Pace {
  claim every pace: Pace {
    if pace >= result { haulage.has_time_to_return(job, pace) }
  }

  (fleet_kg, largest_kg) = (job.trucks.total_kg(), job.trucks.largest_kg())
  away = paving_starts_at(job) + job.haul_time()
  if_tipped_at_once = pace_to_last(away + largest_kg * tipping_pace, fleet_kg)
  if_held = pace_to_last(away, fleet_kg - largest_kg + job.hopper_kg())
  max(if_tipped_at_once, if_held)
}

fn changeovers_pace(job: Job) -> Pace {
  claim every pace: Pace {
    if pace >= result { haulage.has_time_to_change(job, pace) }
  }

  to_tip_the_smallest = tipping_pace + pace_to_last(changeover, job.trucks.smallest_kg())
  max(to_tip_the_smallest, pace_to_last(changeover, job.hopper_kg()))
}

// The fastest pace at which this much asphalt lasts this long.
fn pace_to_last(time: Micros, kg: Int) -> Pace {
  require time > 0, kg > 0
  claim every pace: Int { (kg * pace >= time) == (pace >= result) }

  time.ceil_div(kg)
}

// The pace at which the busiest roller just keeps up, if it works in stretches of the usual length.
fn rollers_pace(job: Job) -> Pace {
  rollers = lanes.share_passes(job, lanes.plan_lanes(job).size)
  stretch_times = rollers.map(roller => roller.pattern.size * roller.pass_time(usual_stretch_m))
  longest = stretch_times.max() else panic("some roller has work")
  (longest * job.length).ceil_div(usual_stretch_m * job.total_kg())
}

pub fn tightest_limit(job: Job) -> Limit {
  claim every limit: Limit { fastest_pace(job, limit) <= fastest_pace(job, result) }

  Limit.all.max_by(limit => fastest_pace(job, limit)) else panic("there are limits")
}

// The fastest pace that all the limits allow.
pub fn sustained_pace(job: Job) -> Pace {
  claim is_within_supply(job, result) and haulage.can_keep_up(job, result)

  pace = fastest_pace(job, tightest_limit(job))
  proof keeping_up_is_within_supply(job, pace)
  pace
}

proof fn keeping_up_is_within_supply(job: Job, pace: Pace) {
  require haulage.can_keep_up(job, pace)
  claim is_within_supply(job, pace)
}

// In the time that the paver takes to lay a load from every truck, any truck can load, drive, tip
// and return. And the paver lays no more in an hour than the plant makes.
pub spec fn is_within_supply(job: Job, pace: Pace) -> Bool {
  pace * job.plant * 1000 >= 3_600_000_000 and every size in job.trucks.sizes {
    job.trucks.total_kg() * pace
      >= size.units * 100 * (job.plant_pace() + tipping_pace)
        + 2 * job.haul * 60_000_000
        + changeover
  }
}

// Rollers that keep up can still trail too far behind a mat that cools quickly. So if patches go
// cold, this tries slower paces, down to half the speed, and keeps the first that leaves fewest.
pub fn steady_night(job: Job) -> Night {
  // The chosen speed never outruns the average supply, and the paver never stops.
  claim is_within_supply(job, result.pace)
  claim never_stops(result)

  sustained = sustained_pace(job)
  var best = Night(job, sustained)
  for tenths in 1..=10 {
    if best.cold.is_empty() { break }
    slower_pace = sustained + sustained * tenths / 10
    proof slower_keeps_up_too(job, sustained, slower_pace)
    slower = Night(job, slower_pace)
    if slower.cold.size < best.cold.size { best = slower }
  }

  best
}

// Adding rollers to the end of a list never leaves more patches cold.
pub proof fn more_rollers_do_no_harm(job: Job, count: Int) {
  require 1 <= count <= job.rollers.speeds.size
  claim steady_night(job).cold.size <= steady_night(job.with_first_rollers(count)).cold.size
}

proof fn slower_keeps_up_too(job: Job, pace: Pace, slower: Pace) {
  require slower >= pace, haulage.can_keep_up(job, pace)
  claim haulage.can_keep_up(job, slower)
}

// What set the speed of a steady night.
pub fn reason_for_speed(steady: Night) -> Str {
  if steady.pace > sustained_pace(steady.job) { return "the cooling of the mat" }
  tightest_limit(steady.job).description
}

// The same job at a speed that nobody should choose, which is twice the steady one unless it's
// given. Returns none if that speed is no faster.
pub fn hurried_night(steady: Night, speed: PaverSpeed?) -> Night? {
  pace = if speed is some(given) { steady.job.pace_at(given) } else { steady.pace / 2 }
  if pace >= steady.pace { return none }
  Night(steady.job, pace)
}
