// Tonight's work for one fleet: the steady night, on as much of the road as can open on time.
import ./job { Job }
import ./night { Night }
import ./opening { Opening }
import ./pacing

pub data Plan {
  steady: Night,  // Its job has just tonight's part of the road.
  road_m: Int,
  reason_for_speed: Text,  // The whole road's, which the part alone might not give.
  opening: Opening? = none,
}

// The plan that paves all of a night's road.
pub fn Plan.whole(take steady: Night) -> Plan {
  Plan { road_m: steady.job.length, reason_for_speed: pacing.reason_for_speed(steady), steady }
}

// Returns none if no part can be ready in time.
pub fn Plan.tonight(job: Job, opening: Opening?) -> Plan? {
  var plan = Plan.whole(pacing.steady_night(job))
  plan.opening = opening
  if opening is some(due) { plan.steady = try due.longest_part(plan.steady) }
  plan
}
