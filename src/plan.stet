// Tonight's work for one fleet: the steady night, on as much of the road as can open on time.
import ./haulage { is_within_supply }
import ./job { Job }
import ./night { Night, heeds_the_minimum, never_stops }
import ./opening { Opening }
import ./pacing
import ./units { Pace }

pub data Plan {
  steady: Night,  // Its job has just tonight's part of the road.
  road_m: Int,
  opening: Opening? = none,

  // These are the whole road's, which the part alone might not give.
  supply: Pace,
  reason_for_speed: Text,
}

// The plan that paves all of a night's road.
pub fn Plan.whole(take steady: Night) -> Plan {
  claim result.steady == old steady and result.road_m == result.steady.job.length
  claim result.supply == haulage.supply_pace(result.steady.job)

  Plan {
    road_m: steady.job.length,
    supply: haulage.supply_pace(steady.job),
    reason_for_speed: pacing.reason_for_speed(steady),
    steady,
  }
}

// Returns none if no part can be ready in time.
pub fn Plan.tonight(job: Job, opening: Opening?) -> Plan? {
  // The speed and the rollers are those of the whole road, and only an opening cuts it.
  claim if pacing.steady_night(job) returns whole {
    result?.steady == if opening is some(due) { due.longest_part(whole) } else { whole }
  }

  claim if result is some(plan) {
    plan.road_m == job.length and plan.opening == opening and plan.steady.job.trucks == job.trucks
  }

  claim if result is some(plan) and opening is some(due) { due.ready_at(plan.steady) <= due.at }

  // The supply is the whole road's. The part never outruns it either, and its paver never stops.
  claim if result is some(plan) {
    plan.supply == haulage.supply_pace(job)
      and is_within_supply(job, plan.steady.pace)
      and never_stops(plan.steady)
  }

  claim if result is some(plan) { heeds_the_minimum(plan.steady) }

  var plan = Plan.whole(pacing.steady_night(job))
  plan.opening = opening
  if opening is some(due) { plan.steady = try due.longest_part(plan.steady) }
  plan
}
