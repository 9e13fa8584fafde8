// Cuts the mat into rows across the road, and works out when each is laid and when it goes cold.
import ./haulage { Trip }
import ./job { Job }
import ./units { Micros, Pace }

pub const row_meters = 5

// Heaped in a truck or the hopper, asphalt cools this many times more slowly than on the road.
const heap_slowness = 10

pub data Row {
  from_m: Int,
  to_m: Int,
  laying_at: Micros,  // The screed enters the row.
  laid_at: Micros,    // The screed leaves it.
  cold_at: Micros,    // Its oldest asphalt, which is at `from_m`, gets too cold to roll.
}

// The rows run from end to end of the road, and each is 5 m long, apart from the last.
pub spec fn cover_the_road(rows: [Row], job: Job) -> Bool {
  rows.size > 0 and rows[rows.size - 1].to_m == job.length and every index, row in rows {
    row.from_m == index * 5
      and row.from_m < row.to_m
      and row.to_m == min(row.from_m + 5, job.length)
  }
}

pub fn lay_rows(job: Job, pace: Pace, trips: [Trip]) -> List<Row> {
  claim cover_the_road(result, job)

  var rows = List<Row>()
  for index in 0..job.length.ceil_div(row_meters) {
    from_m = index * row_meters
    rows.push(lay_row(job, pace, trips, from_m, min(from_m + row_meters, job.length)))
  }

  rows
}

fn lay_row(job: Job, pace: Pace, trips: [Trip], from_m: Int, to_m: Int) -> Row {
  from_kg = job.total_kg() * from_m / job.length
  to_kg = (job.total_kg() * to_m).ceil_div(job.length)
  first = trips[trips.partition_point(trip => trip.load.after_kg() <= from_kg)]
  last = trips[trips.partition_point(trip => trip.load.after_kg() < to_kg)]
  laying_at = first.laying_at + (from_kg - first.load.before_kg) * pace
  laid_at = last.laying_at + (to_kg - last.load.before_kg) * pace

  // Asphalt that has spent all of its heat on the way is cold as soon as it's laid.
  warm_for = max(warmth_left(job, first, laying_at), 0)
  Row { from_m, to_m, laying_at, laid_at, cold_at: laying_at + warm_for }
}

// How long a load's asphalt would stay warm enough to roll, if it were laid at this time.
pub fn warmth_left(job: Job, trip: Trip, at: Micros) -> Micros {
  job.warm_time() - (at - trip.leaves_at).ceil_div(heap_slowness)
}
