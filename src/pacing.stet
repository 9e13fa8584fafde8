// Picks the speed that the crew can keep up all night.
import ./haulage { changeover, paving_starts_at, tipping_pace }
import ./job { Job }
import ./lanes { usual_stretch_m }
import ./night { Night }
import ./units { Pace }

// What can hold the paver back.
pub table Limit | description: Str {
  trucks        | "the trucks' round trip"
  plant         | "the plant's output"
  changeovers   | "the time to change trucks"
  rollers       | "the rollers"
}

// The fastest pace that one limit allows. A truck's round includes the minutes that it has in hand,
// and the time that a full hopper holds it, so this is slower than the bare average supply.
fn fastest_pace(job: Job, limit: Limit) -> Pace {
  match limit {
    :trucks => {
      (fleet_kg, largest_kg) = (job.trucks.total_kg(), job.trucks.largest_kg())
      away = paving_starts_at(job) + job.haul_time()
      if_tipped_at_once = (away + largest_kg * tipping_pace).ceil_div(fleet_kg)
      if_held = away.ceil_div(fleet_kg - largest_kg + job.hopper_kg())
      max(if_tipped_at_once, if_held)
    }
    :plant => job.plant_pace()
    :changeovers => {
      to_tip_the_smallest = tipping_pace + changeover.ceil_div(job.trucks.smallest_kg())
      max(to_tip_the_smallest, changeover.ceil_div(job.hopper_kg()))
    }
    :rollers => rollers_pace(job)
  }
}

// The pace at which the busiest roller just keeps up, if it works in stretches of the usual length.
fn rollers_pace(job: Job) -> Pace {
  rollers = lanes.share_passes(job, lanes.plan_lanes(job).size)
  stretch_times = rollers.map(roller => roller.pattern.size * roller.pass_time(usual_stretch_m))
  longest = stretch_times.max() else panic("some roller has work")
  (longest * job.length).ceil_div(usual_stretch_m * job.total_kg())
}

pub fn tightest_limit(job: Job) -> Limit {
  claim every limit: Limit { fastest_pace(job, limit) <= fastest_pace(job, result) }

  Limit.all.max_by(limit => fastest_pace(job, limit)) else panic("there are limits")
}

pub fn steady_pace(job: Job) -> Pace {
  // The speed never outruns the average supply: in the time that the paver takes to lay a load from
  // every truck, any truck can load, drive, tip and return. Nor does it outrun the plant.
  claim every size in job.trucks.sizes {
    job.trucks.total_kg() * result
      >= size.units * 100 * (job.plant_pace() + tipping_pace)
        + 2 * job.haul * 60_000_000
        + changeover
  }

  claim result * job.plant * 1000 >= 3_600_000_000
  claim haulage.can_keep_up(job, result)

  fastest_pace(job, tightest_limit(job))
}

pub fn steady_night(job: Job) -> Night {
  // The harm that the steady pace is there to prevent.
  claim result.stops.is_empty()

  Night(job, steady_pace(job))
}
