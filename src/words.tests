// From 60,000 t a minute to a kilogram an hour.
type AnyPace = Int where 1 <= it <= 3_600_000_000

test "a speed is written just as it was rounded" (job: Job, pace: AnyPace) {
  written = Speed.read(speed(job, pace).trim_suffix(" m/min")) else 0
  expect written == shown_speed(job, pace)
}
