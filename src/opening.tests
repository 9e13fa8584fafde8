import ./job { Job }
import ./units { second }

fn watch(text: Str) -> TimeOfDay { TimeOfDay.read(text) else panic("that's no time") }

test "the opening is the first such time after the start" {
  expect Opening(watch("21:00"), watch("21:01"), 30).at == minute
  expect Opening(watch("21:00"), watch("05:00"), 30).at == 8 * hour
  expect Opening(watch("21:00"), watch("21:00"), 30).at == 24 * hour
  expect Opening(watch("21:00:30"), watch("21:00"), 30).at == 24 * hour - 30 * second
  expect Opening(watch("21:00:30"), watch("21:01"), 30).at == 30 * second
}

// Its one load leaves the plant after 4 minutes, and is laid from 31.75 minutes to 40.
fn one_load(job: Job) -> Night {
  Night(Job { ..job, length: 50, width: 4, density: 2000 }, 24_750)
}

test "a night is ready once its last kilogram has cooled, and the cones are lifted" {
  // That kilogram has 20 minutes of heat, and spends a tenth of 36 minutes on its way.
  night = one_load(Job {})
  expect night.laid_at() == 40 * minute
  expect Opening { at: 0, clear: 0 }.ready_at(night) == 56 * minute + 24 * second
  expect Opening { at: 0, clear: 30 }.ready_at(night) == 86 * minute + 24 * second
}

test "a mat that cools quickly is ready once it's rolled" {
  night = one_load(Job { cooling: 50 })
  expect mat.cooled_at(night.job, night.trips) == night.laid_at()
  expect Opening { at: 0, clear: 5 }.ready_at(night) == night.rolled_at() + 5 * minute
}
