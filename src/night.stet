// All that happens in one night, with the paver at one pace.
import ./haulage { Stop, Trip }
import ./job { Job }
import ./mat { Row }
import ./units { Pace }

pub data Night { job: Job, pace: Pace, trips: List<Trip>, stops: List<Stop>, rows: List<Row> }

pub fn Night.new(job: Job, pace: Pace) -> Night {
  trips = haulage.schedule(job, pace)
  Night { job, pace, stops: haulage.find_stops(trips), rows: mat.lay_rows(job, pace, trips), trips }
}
