// When the road has to reopen, and how much of it can be ready for traffic by then.
import time { TimeOfDay }
import ./haulage { Trip }
import ./job { Job }
import ./last_load
import ./mat { row_meters }
import ./night { Night, heeds_the_minimum, never_stops, sends_too_small_a_load }
import ./rolling
import ./units { Micros, Pace, hour, minute }
import ./words

pub type ClearMinutes = Int where 0 <= it <= 240

// A time of day with no seconds.
pub data OpenTime { watch: TimeOfDay }

pub OpenTime is Shown {
  fn text(self) -> Text { words.clock(@watch, 0) }
}

pub OpenTime is FromText {
  misfit = "must be a time of day with no seconds, such as 05:00"

  fn read(text: Str) -> OpenTime? {
    if text.count(":") != 1 { return none }
    OpenTime { watch: try TimeOfDay.read(text) }
  }
}

pub data Opening {
  at: Micros,
  clear: ClearMinutes,  // For hardening and lifting the cones.
}

// The first time after the start that a watch shows `open`.
pub fn Opening.new(start: TimeOfDay, open: TimeOfDay, clear: ClearMinutes) -> Opening {
  claim 0 < result.at <= 24 * 3_600_000_000 and result.clear == clear
  claim (words.since_midnight(start) + result.at) % (24 * 3_600_000_000)
    == words.since_midnight(open)

  wait = words.since_midnight(open) - words.since_midnight(start)
  Opening { at: if wait > 0 { wait } else { wait + 24 * hour }, clear }
}

pub fn Opening.ready_at(self, night: Night) -> Micros {
  spec done_at = result - @clear * 60_000_000
  claim done_at == max(night.rolled_at(), mat.cooled_at(night.job, night.trips))

  max(night.rolled_at(), mat.cooled_at(night.job, night.trips)) + @clear * minute
}

// The whole night if it's ready in time, or else its longest multiple of 5 m that would be. A part
// that sends a load under the minimum is the last resort.
pub fn Opening.longest_part(self, take whole: Night) -> Night? {
  claim if @ready_at(old whole) <= @at { result == old whole }
  claim if result is some(part) { @ready_at(part) <= @at and is_part_of(part, old whole) }
  claim if result is some(part) and haulage.can_keep_up((old whole).job, (old whole).pace) {
    if never_stops(old whole) { never_stops(part) }
  }

  claim if result is some(part) and heeds_the_minimum(old whole) { heeds_the_minimum(part) }

  // No longer multiple of 5 m would be ready, unless it sends too small a load and this doesn't.
  claim every rows: Int {
    if (result?.job.length else 0) < rows * 5 < (old whole).job.length {
      if result is some(part) and not sends_too_small_a_load(part) {
        is_late_or_too_small(self, old whole, rows * 5)
      } else {
        is_late(self, old whole, rows * 5)
      }
    }
  }

  // A cut road sends a load under the minimum only if every part that's ready in time would.
  claim if @ready_at(old whole) > @at and result is some(part) and sends_too_small_a_load(part) {
    every rows: Int {
      if 0 < rows * 5 < (old whole).job.length { is_late_or_too_small(self, old whole, rows * 5) }
    }
  }

  if @ready_at(whole) <= @at { return whole }

  // The rollers can finish a longer part sooner, as their stretches fall differently. So this can't
  // be a binary search.
  var last_resort: Night? = none
  for rows in reverse 1..whole.job.length.ceil_div(row_meters) {
    invariant if last_resort is some(part) { part.job.length >= rows * 5 }

    invariant every tried: Int {
      if rows <= tried and 0 < tried * 5 < whole.job.length {
        is_late_or_too_small(self, whole, tried * 5)
      }
    }

    invariant every tried: Int {
      if rows <= tried and (last_resort?.job.length else 0) < tried * 5 < whole.job.length {
        is_late(self, whole, tried * 5)
      }
    }

    job = whole.job.with_first_meters(rows * row_meters)
    trips = @trips_if_cool_in_time(job, whole.pace) else continue

    // Thousands of parts in a row may have a small load, so this is asked before the rollers are
    // planned.
    is_too_small = last_load.is_under_the_minimum(trips, job)
    if is_too_small and last_resort is not none { continue }

    night = Night(job, whole.pace, trips)
    if @ready_at(night) > @at { continue }
    if not is_too_small { return night }
    last_resort = night
  }

  last_resort
}

// It's the same job at the same pace, on the whole road or a multiple of 5 m of it.
pub spec fn is_part_of(part: Night, whole: Night) -> Bool {
  part.pace == whole.pace
    and Job { ..part.job, length: whole.job.length } == whole.job
    and (part == whole or (part.job.length < whole.job.length and part.job.length % 5 == 0))
}

// As a road of its own, at the whole one's pace, this much wouldn't be ready in time.
pub spec fn is_late(opening: Opening, whole: Night, meters: Int) -> Bool {
  if 1 <= meters <= whole.job.length
      and Night.with_own_loads(whole.job.with_first_meters(meters), whole.pace) returns part {
    if opening.ready_at(part) returns ready_at { ready_at > opening.at }
  }
}

// It wouldn't be ready in time, or it would send a load under the minimum.
pub spec fn is_late_or_too_small(opening: Opening, whole: Night, meters: Int) -> Bool {
  if 1 <= meters <= whole.job.length
      and Night.with_own_loads(whole.job.with_first_meters(meters), whole.pace) returns part {
    sends_too_small_a_load(part) or is_late(opening, whole, meters)
  }
}

// A part's trips, or none if its mat wouldn't be cool in time. This rules out most parts without
// planning their rollers, and those that take too long to lay without even scheduling their loads.
fn Opening.trips_if_cool_in_time(self, job: Job, pace: Pace) -> List<Trip>? {
  claim if result is some(trips) {
    last_load.choose_trips(job, pace) returns _ and trips == last_load.choose_trips(job, pace)
  }

  claim if result is none and Night.with_own_loads(job, pace) returns night {
    @ready_at(night) > @at
  } by {
    if Night.with_own_loads(job, pace) returns planned {
      laying_takes_its_time(planned.trips, job, pace, planned.trips.size - 1)
    }
  }

  due_at = @at - @clear * minute
  if job.total_kg() * pace > due_at { return none }
  trips = last_load.choose_trips(job, pace)
  if mat.cooled_at(job, trips) > due_at { return none }
  trips
}

proof fn laying_takes_its_time(trips: [Trip], job: Job, pace: Pace, index: Int) {
  require haulage.is_schedule_of(trips, job, pace), 0 <= index < trips.size
  claim (trips[index].load.before_kg + trips[index].load.kg) * pace <= trips[index].laid_at

  if index > 0 { laying_takes_its_time(trips, job, pace, index - 1) }
}

// While the cones are lifted and after, nothing is being tipped, laid or rolled, and none of the
// road is more than 2 microseconds from cool.
pub proof fn a_ready_road_is_safe(opening: Opening, night: Night) {
  spec clearing_at = opening.ready_at(night) - opening.clear * 60_000_000
  claim every shift in night.shifts {
    every pass in shift.passes { rolling.finishes_at(pass) <= clearing_at }
  }

  claim every trip in night.trips {
    trip.emptied_at <= trip.laid_at <= clearing_at
      and not mat.is_warm(night.job, trip, trip.laid_at, clearing_at + 2)
  }
}
