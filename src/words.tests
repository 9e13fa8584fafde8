// From 60,000 t a minute to a kilogram an hour.
type AnyPace = Int where 1 <= it <= 3_600_000_000

test "a speed is written just as it was rounded" (job: Job, pace: AnyPace) {
  written = Speed.read(speed(job, pace).trim_suffix(" m/min")) else 0
  expect written == shown_speed(job, pace)
}

// The minutes from the midnight before the start, as a reader would take them. +2d is the day after
// tomorrow, and a bare time is the first that the watch shows it.
fn read_clock(start: TimeOfDay, written: Str) -> Int {
  (watch, later) = written.trim_suffix("d").cut('+')
  [some(hours), some(past)] = watch.split(':').map(part => part.to_int()) else panic("no time")
  is_tomorrow = (hours, past) < (Int(start.hour), Int(start.minute))
  days = later?.to_int() else if is_tomorrow { 1 } else { 0 }
  (days * 24 + hours) * 60 + past
}

type UpToAWeek = Int where 0 <= it <= 7 * 24 * hour

test "a time reads back as the minute that it stands for" (start: TimeOfDay, at: UpToAWeek) {
  for time in [at, 24 * hour - 1, 24 * hour] {
    expect read_clock(start, clock(start, time)) == (since_midnight(start) + time) / minute
  }
}

test "a time that's rounded up is never early, nor a minute late" (
  start: TimeOfDay,
  at: UpToAWeek,
) {
  on_the_minute = (since_midnight(start) + at).round_up(minute) - since_midnight(start)
  for time in [at, on_the_minute, on_the_minute + 1] {
    shown = read_clock(start, clock_rounded_up(start, time)) * minute - since_midnight(start)
    expect time <= shown < time + minute
  }
}
