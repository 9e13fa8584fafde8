// Cuts the mat into rows across the road, and works out when each is laid and when it goes cold.
part proofs/mat

import ./haulage { Trip, is_schedule_of }
import ./job { Job }
import ./units { Micros, Pace }

pub const row_meters = 5

// Heaped in a truck or the hopper, asphalt cools this many times more slowly than on the road.
const heap_slowness = 10

pub data Row {
  from_m: Int,
  to_m: Int,
  laying_at: Micros,  // The screed enters the row.
  laid_at: Micros,    // The screed leaves it.
  cold_at: Micros,    // Its oldest asphalt, which is at `from_m`, gets too cold to roll.
}

// The rows run from end to end of the road, and each is 5 m long, apart from the last.
pub spec fn cover_the_road(rows: [Row], job: Job) -> Bool {
  rows.size > 0 and rows[rows.size - 1].to_m == job.length and every index, row in rows {
    row.from_m == index * 5
      and row.from_m < row.to_m
      and row.to_m == min(row.from_m + 5, job.length)
  }
}

// Each row starts where the last one ends, and none is finished before an earlier one.
pub spec fn are_laid_in_turn(rows: [Row]) -> Bool {
  every index in 1..rows.size { rows[index].from_m == rows[index - 1].to_m }
    and every later in 0..rows.size {
      every earlier in 0..later { rows[earlier].laid_at <= rows[later].laid_at }
    }
}

// A row's times are those of its asphalt, taken a kilogram at a time. It's never said to be warm
// when some of that is cold, and never said to go cold more than 2 microseconds too soon.
pub spec fn is_timed_truly(row: Row, job: Job, pace: Pace, trips: [Trip]) -> Bool {
  opaque
  row.laying_at <= row.cold_at
    and every trip in trips {
      every kg in trip.load.before_kg..trip.load.before_kg + trip.load.kg {
        if lands_in(row, job, kg) { allows_for(row, job, trip, lands_at(trip, pace, kg), pace) }
      }
    }
    and any trip in trips {
      any kg in trip.load.before_kg..trip.load.before_kg + trip.load.kg {
        lands_in(row, job, kg)
          and row.laying_at == lands_at(trip, pace, kg)
          and not is_warm(job, trip, row.laying_at, row.cold_at + 2)
      }
    }
    and any trip in trips {
      any kg in trip.load.before_kg..trip.load.before_kg + trip.load.kg {
        lands_in(row, job, kg) and row.laid_at == lands_at(trip, pace, kg) + pace
      }
    }
}

// The job's kilograms are numbered from 0, and spread evenly along the road.
pub spec fn lands_in(row: Row, job: Job, kg: Int) -> Bool {
  row.from_m * job.total_kg() < (kg + 1) * job.length
    and kg * job.length < row.to_m * job.total_kg()
}

pub spec fn lands_at(trip: Trip, pace: Pace, kg: Int) -> Micros {
  trip.laying_at + (kg - trip.load.before_kg) * pace
}

// A kilogram that lands at this time does so while the screed is in the row, and doesn't lie there
// cold before the row is said to be.
pub spec fn allows_for(row: Row, job: Job, trip: Trip, landed_at: Micros, pace: Pace) -> Bool {
  row.laying_at <= landed_at
    and landed_at + pace <= row.laid_at
    and (row.cold_at <= landed_at or is_warm(job, trip, landed_at, row.cold_at))
}

// Asphalt loses `cooling` degrees a minute on the road, and a tenth of that on its way there.
pub spec fn is_warm(job: Job, trip: Trip, landed_at: Micros, at: Micros) -> Bool {
  micros_on_the_way = landed_at - trip.leaves_at
  micros_on_the_road = at - landed_at
  job.cooling.units * (micros_on_the_way + 10 * micros_on_the_road)
    <= (job.mix_temp - job.min_temp) * 100 * 10 * 60_000_000
}

pub fn lay_rows(job: Job, pace: Pace, trips: [Trip]) -> List<Row> {
  proved require is_schedule_of(trips, job, pace)
  claim cover_the_road(result, job)
  claim every row in result { is_timed_truly(row, job, pace, trips) }
  claim are_laid_in_turn(result) by { true_times_are_in_turn(result, job, pace, trips) }

  var rows = List<Row>()
  for index in 0..job.length.ceil_div(row_meters) {
    from_m = index * row_meters
    rows.push(lay_row(job, pace, trips, from_m, min(from_m + row_meters, job.length)))
  }

  rows
}

fn lay_row(job: Job, pace: Pace, trips: [Trip], from_m: Int, to_m: Int) -> Row {
  proved require is_schedule_of(trips, job, pace), 0 <= from_m < to_m <= job.length
  claim result.from_m == from_m and result.to_m == to_m
  claim is_timed_truly(result, job, pace, trips)

  from_kg = job.total_kg() * from_m / job.length
  to_kg = (job.total_kg() * to_m).ceil_div(job.length)
  first_index = trips.partition_point(trip => trip.load.after_kg() <= from_kg)
  last_index = trips.partition_point(trip => trip.load.after_kg() < to_kg)
  (first, last) = (trips[first_index], trips[last_index])
  laying_at = first.laying_at + (from_kg - first.load.before_kg) * pace
  laid_at = last.laying_at + (to_kg - last.load.before_kg) * pace

  // Asphalt that has spent all of its heat on the way is cold as soon as it's laid.
  warm_for = max(warmth_left(job, first, laying_at), 0)
  row = Row { from_m, to_m, laying_at, laid_at, cold_at: laying_at + warm_for }
  proof ends_time_the_row(row, job, pace, trips, first_index, from_kg, last_index, to_kg - 1)
  row
}

// How long a load's asphalt would stay warm enough to roll, if it were laid at this time.
pub fn warmth_left(job: Job, trip: Trip, at: Micros) -> Micros {
  claim is_warm(job, trip, at, at + result) and not is_warm(job, trip, at, at + result + 2)

  job.warm_time() - (at - trip.leaves_at).ceil_div(heap_slowness)
}

// When a load that still hasn't been laid gets too cold to roll.
pub fn heap_cold_at(job: Job, trip: Trip) -> Micros {
  trip.leaves_at + job.warm_time() * heap_slowness
}

// When the last kilogram is on the road, and down to the lowest rolling temperature.
pub fn cooled_at(job: Job, trips: [Trip]) -> Micros {
  require trips.size > 0
  claim is_cooled_at(job, trips[trips.size - 1], result)

  last = trips[trips.size - 1]
  last.laid_at + max(warmth_left(job, last, last.laid_at), 0)
}

// The end of this load is on the road, and cools at this time, to within 2 microseconds, unless it
// was laid colder.
pub spec fn is_cooled_at(job: Job, trip: Trip, at: Micros) -> Bool {
  trip.laid_at <= at
    and (at == trip.laid_at or is_warm(job, trip, trip.laid_at, at))
    and not is_warm(job, trip, trip.laid_at, at + 2)
}
