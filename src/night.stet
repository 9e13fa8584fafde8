// All that happens in one night, with the paver at one pace.
import ./haulage { Stop, Trip }
import ./job { Job }
import ./lanes { Lane }
import ./mat { Row }
import ./rolling { Shift }
import ./units { Pace }

pub data Night {
  job: Job,
  pace: Pace,
  trips: List<Trip>,
  stops: List<Stop>,
  rows: List<Row>,
  lanes: List<Lane>,
  shifts: List<Shift>,
}

pub fn Night.new(job: Job, pace: Pace) -> Night {
  claim result.pace == pace
  claim if haulage.can_keep_up(job, pace) { result.stops.is_empty() }

  trips = haulage.schedule(job, pace)
  rows = mat.lay_rows(job, pace, trips)
  roller_lanes = lanes.plan_lanes(job)
  shifts = rolling.plan_shifts(job, rows, lanes.share_passes(job, roller_lanes.size))
  Night { job, pace, stops: haulage.find_stops(trips), trips, rows, lanes: roller_lanes, shifts }
}
