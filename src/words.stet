// Writes quantities as the crew would read them.
import time { TimeOfDay }
import ./units { Micros, hour, minute, second }

type Tonnes = Decimal(3)

// Gives every kilogram, so that a column of these adds up.
pub fn tonnes(kg: Int) -> Text { Tonnes.units(kg).text().with_commas() }

// Rounds up, so that no stop is too short to count.
pub fn minutes(span: Micros) -> Text { "{span.ceil_div(minute).with_commas()} min" }

pub fn since_midnight(start: TimeOfDay) -> Micros {
  Int(start.hour) * hour + Int(start.minute) * minute + Int(start.second) * second
}

// What a watch shows at a time in the plan. Each whole day since the start is counted after it.
pub fn clock(start: TimeOfDay, at: Micros) -> Text {
  time = since_midnight(start) + at
  watch = "{(time / hour % 24).zero_pad(2)}:{(time / minute % 60).zero_pad(2)}"
  days = at / (24 * hour)
  if days == 0 { watch } else { "{watch}+{days}d" }
}

expect tonnes(1_234_050) == "1,234.050"
expect minutes(1) == "1 min" and minutes(hour) == "60 min"

test "the clock runs past midnight" {
  start = TimeOfDay { hour: 23, minute: 30, second: 0, ms: 0 }
  expect clock(start, 59 * second) == "23:30"
  expect clock(start, 35 * minute) == "00:05"
  expect clock(start, 49 * hour) == "00:30+2d"
}
