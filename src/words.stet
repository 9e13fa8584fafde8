// Writes quantities as the crew would read them.
import time { TimeOfDay }
import ./job { Job }
import ./units { Micros, Pace, Speed, hour, minute, second }

type TonnesToTheKg = Decimal(3)

// Gives every kilogram, so that a column of these adds up.
pub fn tonnes(kg: Int) -> Text { TonnesToTheKg.units(kg).text().with_commas() }

pub fn road(job: Job) -> Text {
  width = job.width.text().without_trailing_zeros()
  "{job.length.with_commas()} m by {width} m, {job.thickness} mm thick"
}

pub fn speed(job: Job, pace: Pace) -> Text { speed_in_full(shown_speed(job, pace)) }

// Keeps all three decimals, unless they're trailing zeros.
pub fn speed_in_full(shown: Speed) -> Text {
  if shown == 0 { "under 0.001 m/min" } else { "{shown.text().without_trailing_zeros()} m/min" }
}

// Rounds down, so that a crew that keeps to this speed isn't faster than the plan.
pub fn shown_speed(job: Job, pace: Pace) -> Speed {
  claim result >= 0 and job.can_reach(pace, result)

  // Less than one step of its last digit is dropped.
  claim if result >= 1 { result.units % 10 == 0 }
  claim every speed: Speed {
    if job.can_reach(pace, speed) {
      speed.units < result.units + if result < 1 { 1 } else { 10 }
    }
  }

  exact = job.speed_at(pace)
  exact.round(if exact < 1 { 3 } else { 2 }, :down) else panic("rounding down can't overflow")
}

pub proof fn slower_is_never_shown_faster(job: Job, pace: Pace, slower: Pace) {
  claim if slower >= pace { shown_speed(job, slower) <= shown_speed(job, pace) }

  shown = shown_speed(job, slower)
  if slower >= pace { prove job.can_reach(pace, shown) }
}

// Rounds up, so that no stop is too short to count.
pub fn minutes(span: Micros) -> Text { "{span.ceil_div(minute).with_commas()} min" }

pub fn since_midnight(start: TimeOfDay) -> Micros {
  Int(start.hour) * hour + Int(start.minute) * minute + Int(start.second) * second
}

const minutes_a_day = 24 * 60

// What a watch shows at a time in the plan. Once it has gone right round, the midnights since the
// start are counted after it.
pub fn clock(start: TimeOfDay, at: Micros) -> Text {
  started = since_midnight(start) / minute
  now = (since_midnight(start) + at) / minute
  watch = "{(now / 60 % 24).zero_pad(2)}:{(now % 60).zero_pad(2)}"
  if now - started < minutes_a_day { watch } else { "{watch}+{now / minutes_a_day}d" }
}

// The first whole minute by the watch that's no earlier than this.
pub fn clock_rounded_up(start: TimeOfDay, at: Micros) -> Text { clock(start, at + minute - 1) }

expect tonnes(1_234_050) == "1,234.050"
expect minutes(1) == "1 min" and minutes(hour) == "60 min"
expect speed_in_full(4.526) == "4.526 m/min" and speed_in_full(4.5) == "4.5 m/min"

test "a speed is rounded down" {
  job = Job { width: 4 }  // It takes 480 kg a meter.
  expect speed(job, 25_000) == "5 m/min"
  expect speed(job, 25_001) == "4.99 m/min"
  expect speed(job, 1_000_000) == "0.125 m/min"
  expect speed(job, 200_000_000) == "under 0.001 m/min"
}

test "the clock runs past midnight" {
  start = TimeOfDay { hour: 23, minute: 30, second: 0, ms: 0 }
  expect clock(start, 59 * second) == "23:30"
  expect clock(start, 35 * minute) == "00:05"
  expect clock(start, 49 * hour) == "00:30+3d"
}
