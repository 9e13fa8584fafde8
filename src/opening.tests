import ./fleet { Fleet }
import ./pacing
import ./samples { Everyday, Sample, fleet_of, made_up_night, plain_night }
import ./speeds { Speeds }
import ./units { second }

fn watch(text: Str) -> TimeOfDay { TimeOfDay.read(text) else panic("that's no time") }

test "the opening is the first such time after the start" {
  expect Opening(watch("21:00"), watch("21:01"), 30).at == minute
  expect Opening(watch("21:00"), watch("05:00"), 30).at == 8 * hour
  expect Opening(watch("21:00"), watch("21:00"), 30).at == 24 * hour
  expect Opening(watch("21:00:30"), watch("21:00"), 30).at == 24 * hour - 30 * second
  expect Opening(watch("21:00:30"), watch("21:01"), 30).at == 30 * second
}

// Its one load leaves the plant after 4 minutes, and is laid from 31.75 minutes to 40.
fn one_load(job: Job) -> Night {
  plain_night(Job { ..job, length: 50, width: 4, density: 2000 }, 24_750)
}

test "a night is ready once its last kilogram has cooled, and the cones are lifted" {
  // That kilogram has 20 minutes of heat, and spends a tenth of 36 minutes on its way.
  night = one_load(Job {})
  expect night.laid_at() == 40 * minute
  expect Opening { at: 0, clear: 0 }.ready_at(night) == 56 * minute + 24 * second
  expect Opening { at: 0, clear: 30 }.ready_at(night) == 86 * minute + 24 * second
}

test "a mat that cools quickly is ready once it's rolled" {
  night = one_load(Job { cooling: 50 })
  expect mat.cooled_at(night.job, night.trips) == night.laid_at()
  expect Opening { at: 0, clear: 5 }.ready_at(night) == night.rolled_at() + 5 * minute
}

fn length_by(whole: Night, at: Micros, clear: ClearMinutes = 0) -> Int? {
  Opening { at, clear }.longest_part(whole)?.job.length
}

test "a road that's ready just as it opens isn't cut, and one that's any later is" {
  whole = pacing.steady_night(Job { length: each(800, 803) })
  ready_at = Opening { at: 0, clear: 0 }.ready_at(whole)
  expect length_by(whole, ready_at) == whole.job.length
  expect length_by(whole, ready_at - 1) == if whole.job.length == 800 { 795 } else { 800 }
}

test "no part is under 5 m, unless it's the whole road" {
  whole = pacing.steady_night(Job { length: each(4, 5) })
  ready_at = Opening { at: 0, clear: 0 }.ready_at(whole)
  expect length_by(whole, ready_at) == whole.job.length
  expect length_by(whole, ready_at - 1) is none
}

test "a part can be ready in time although a shorter one isn't" {
  whole = pacing.steady_night(Job {
    length: 500,
    trucks: fleet_of(10),
    cooling: 20,
    rollers: Speeds { speeds: [3, 3, 3] },
  })

  opening = Opening { at: 55 * minute, clear: 0 }
  expect opening.ready_at(plain_night(whole.job.with_first_meters(120), whole.pace)) > opening.at
  expect length_by(whole, opening.at) == 125
}

// The model looks at every pass, and works out the last kilogram's temperature in degrees.
fn is_ready_by(night: Night, at: Micros) -> Bool {
  (job, last) = (night.job, night.trips[night.trips.size - 1])
  minutes = F64(last.laid_at - last.leaves_at) / 6e8 + F64(at - last.laid_at) / 6e7
  at >= last.laid_at
    and F64(job.mix_temp) - F64(job.cooling) * minutes <= F64(job.min_temp)
    and night.shifts.all(shift => shift.passes.all(pass => pass.ends_at() <= at))
}

fn has_no_small_load(night: Night) -> Bool {
  night.trips.all(trip => trip.load.kg >= (night.job.min_load?.units else 0) * 100)
}

// Opens the road just as each of its parts is ready, and just before. The model tries every part.
fn check_parts(whole: Night, clear: ClearMinutes) {
  var parts = List<Night>()
  for length in 5..whole.job.length by 5 {
    job = Job { ..whole.job, length }
    made_up = made_up_night(job, whole.pace)
    parts.push(if made_up.stops.is_empty() { made_up } else { plain_night(job, whole.pace) })
  }

  parts.push(whole)

  // Times are rounded to microseconds, so the model is asked a little to either side.
  for part in parts {
    ready_at = Opening { at: 0, clear }.ready_at(part)
    for at in [ready_at - 3, ready_at + 3] {
      ready = parts.filter(other => is_ready_by(other, at - clear * minute))
      best = ready.last_where(other => other == whole or has_no_small_load(other)) else ready.last()
      expect Opening { at, clear }.longest_part(whole) == best
    }
  }
}

test "the part matches a slow model, on any job" (sample: Sample, clear: ClearMinutes) {
  check_parts(sample.night(), clear)
}

test "the part matches a slow model, on an everyday job" (everyday: Everyday, clear: ClearMinutes) {
  check_parts(pacing.steady_night(everyday.job()), clear)
}

test "the part matches a slow model, where some parts' last loads can't be made up" {
  job = Job { length: 150, trucks: Fleet { sizes: [14, 14] }, haul: 19, early: 0, min_load: 7 }
  check_parts(pacing.steady_night(job), 0)
}

test "the part matches a slow model, with a high minimum and no minutes in hand" (
  everyday: Everyday,
) {
  check_parts(pacing.steady_night(everyday.tight_job()), 0)
}
