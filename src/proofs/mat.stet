// Why a row's first and last kilograms give its times.
part of mat

proof fn ends_time_the_row(
  row: Row,
  job: Job,
  pace: Pace,
  trips: [Trip],
  first: Int,
  first_kg: Int,
  last: Int,
  last_kg: Int,
) {
  require is_schedule_of(trips, job, pace)
  require carries(trips, first, first_kg), carries(trips, last, last_kg), first_kg <= last_kg
  require every kg: Int { lands_in(row, job, kg) == (first_kg <= kg <= last_kg) }
  require row.laying_at == lands_at(trips[first], pace, first_kg), row.laying_at <= row.cold_at
  require row.laid_at == lands_at(trips[last], pace, last_kg) + pace
  require row.cold_at == row.laying_at or is_warm(job, trips[first], row.laying_at, row.cold_at)
  require not is_warm(job, trips[first], row.laying_at, row.cold_at + 2)
  claim is_timed_truly(row, job, pace, trips)

  prove lands_in(row, job, first_kg) and lands_in(row, job, last_kg)
  prove every index in 0..trips.size {
    every kg in trips[index].load.before_kg..trips[index].load.before_kg + trips[index].load.kg {
      if lands_in(row, job, kg) {
        allows_for(row, job, trips[index], lands_at(trips[index], pace, kg), pace)
      }
    }
  } by {
    later_asphalt_is_fresher(job, pace, trips, first, first_kg, index, kg)
    later_asphalt_is_fresher(job, pace, trips, index, kg, last, last_kg)
    fresher_is_warm_too(
      job,
      trips[first],
      row.laying_at,
      trips[index],
      lands_at(trips[index], pace, kg),
      row.cold_at,
    )
  }
}

spec fn carries(trips: [Trip], index: Int, kg: Int) -> Bool {
  0 <= index < trips.size and 0 <= kg - trips[index].load.before_kg < trips[index].load.kg
}

proof fn later_asphalt_is_fresher(
  job: Job,
  pace: Pace,
  trips: [Trip],
  earlier: Int,
  earlier_kg: Int,
  later: Int,
  later_kg: Int,
) {
  require is_schedule_of(trips, job, pace)
  require carries(trips, earlier, earlier_kg),
    carries(trips, later, later_kg),
    earlier_kg <= later_kg
  claim trips[earlier].leaves_at <= trips[later].leaves_at
  claim lands_at(trips[earlier], pace, earlier_kg) <= lands_at(trips[later], pace, later_kg)

  if earlier != later {
    loads_take_turns(trips, min(earlier, later), max(earlier, later))
  }
}

proof fn loads_take_turns(trips: [Trip], earlier: Int, later: Int) {
  require 0 <= earlier < later < trips.size
  require every index in 1..trips.size { haulage.follows(trips[index - 1], trips[index]) }
  claim trips[earlier].load.before_kg + trips[earlier].load.kg <= trips[later].load.before_kg
  claim trips[earlier].laid_at <= trips[later].laying_at

  if earlier < later - 1 { loads_take_turns(trips, earlier, later - 1) }
}

proof fn fresher_is_warm_too(
  job: Job,
  older: Trip,
  older_at: Micros,
  fresher: Trip,
  fresher_at: Micros,
  at: Micros,
) {
  require older.leaves_at <= fresher.leaves_at, older_at <= fresher_at
  claim if is_warm(job, older, older_at, at) { is_warm(job, fresher, fresher_at, at) }
}

proof fn true_times_are_in_turn(rows: [Row], job: Job, pace: Pace, trips: [Trip]) {
  require is_schedule_of(trips, job, pace), cover_the_road(rows, job)
  require every row in rows { is_timed_truly(row, job, pace, trips) }
  claim are_laid_in_turn(rows)

  prove every later in 0..rows.size {
    every earlier in 0..later { rows[earlier].laid_at <= rows[later].laid_at }
  } by {
    later_row_is_laid_later(rows[earlier], rows[later], job, pace, trips)
  }
}

proof fn later_row_is_laid_later(earlier: Row, later: Row, job: Job, pace: Pace, trips: [Trip]) {
  require is_schedule_of(trips, job, pace), earlier.to_m <= later.from_m
  require is_timed_truly(earlier, job, pace, trips), is_timed_truly(later, job, pace, trips)
  claim earlier.laid_at <= later.laid_at

  prove every first in 0..trips.size {
    every first_kg in trips[first].load.before_kg
        ..trips[first].load.before_kg + trips[first].load.kg {
      every last in 0..trips.size {
        every last_kg in trips[last].load.before_kg
            ..trips[last].load.before_kg + trips[last].load.kg {
          if lands_in(earlier, job, first_kg) and lands_in(later, job, last_kg) {
            lands_at(trips[first], pace, first_kg) <= lands_at(trips[last], pace, last_kg)
          }
        }
      }
    }
  } by {
    later_asphalt_is_fresher(job, pace, trips, first, first_kg, last, last_kg)
  }
}
