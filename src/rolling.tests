import ./job { Job }
import ./night { Night }
import ./roller { share_passes }
import ./samples { Sample }
import ./speeds { Speeds }
import ./units { minute, second }

// The paver lays a row a minute, and stops for an hour after the eighth.
fn rows_with_a_stop() -> List<Row> {
  List.filled_by(12, index => {
    laying_at = (index + if index < 8 { 0 } else { 60 }) * minute
    Row {
      from_m: index * 5,
      to_m: index * 5 + 5,
      laying_at,
      laid_at: laying_at + minute,
      cold_at: 0,
    }
  })
}

test "passes that were worked out by hand" {
  job = Job { passes: 3, rollers: Speeds { speeds: [3.6] } }  // A meter a second.
  [shift] = plan_shifts(rows_with_a_stop(), share_passes(job, 1)) else panic("there's one roller")
  passes = shift.passes.map(pass => (pass.from_m, pass.to_m, pass.starts_at / second))
  expect passes.chunks(3).map(stretch => copy stretch) == [
    [(0, 5, 126), (5, 0, 137), (0, 5, 148)],
    [(5, 10, 186), (10, 5, 197), (5, 10, 208)],
    [(10, 15, 246), (15, 10, 257), (10, 15, 268)],
    [(15, 20, 306), (20, 15, 317), (15, 20, 328)],
    [(20, 25, 366), (25, 20, 377), (20, 25, 388)],
    [(25, 30, 426), (30, 25, 437), (25, 30, 448)],
    [(30, 35, 486), (35, 30, 497), (30, 35, 508)],
    // The row just behind the stopped paver has to wait for the next one.
    [(35, 40, 4146), (40, 35, 4157), (35, 40, 4168)],
    [(40, 45, 4206), (45, 40, 4217), (40, 45, 4228)],
    [(45, 50, 4266), (50, 45, 4277), (45, 50, 4288)],
    // The last two rows are freed together, as the paver leaves the road.
    [(50, 60, 4326), (60, 50, 4342), (50, 60, 4358)],
  ]
}

// The paver lays a row a second, so it has left the road before the roller has finished one.
test "a roller that's far behind takes 50 m, and then what's left" {
  rows = List.filled_by(23, index => Row {
    from_m: index * 5,
    to_m: index * 5 + 5,
    laying_at: index * second,
    laid_at: (index + 1) * second,
    cold_at: 0,
  })

  job = Job { passes: 1, rollers: Speeds { speeds: [0.9] } }  // Four seconds a meter.
  expect plan_shifts(rows, share_passes(job, 1))[0].passes
      .map(pass => (pass.from_m, pass.to_m, pass.starts_at / second))
    == [(0, 5, 8), (5, 55, 34), (55, 105, 240), (105, 115, 446)]
}

// Where a roller's drum is, or none before its first pass.
fn position_at(shift: Shift, at: Micros) -> F64? {
  pass = try shift.passes.last_where(pass => pass.starts_at <= at)
  done = F64(min(at, pass.ends_at()) - pass.starts_at) / F64(pass.ends_at() - pass.starts_at)
  F64(pass.from_m) + F64(pass.to_m - pass.from_m) * done
}

// A machine that has reached the end of the road drives off it, and is out of the way.
fn machine_ahead_at(night: Night, place: Size, at: Micros) -> F64? {
  if place == 0 {
    laid = try night.rows.last_where(row => row.laid_at <= at)
    return if laid.to_m == night.job.length { F64.infinity() } else { F64(laid.to_m) }
  }

  ahead = night.shifts[place - 1]
  has_finished = ahead.passes[ahead.passes.size - 1].ends_at() <= at
  if has_finished { F64.infinity() } else { position_at(ahead, at) }
}

test "a roller never drives into the machine ahead" (sample: Sample) {
  night = sample.night()
  for place, shift in night.shifts {
    for pass in shift.passes.first_items(40) + shift.passes.last_items(40) {
      ahead_m = machine_ahead_at(night, place, pass.starts_at) else panic("it has overtaken")
      expect F64(max(pass.from_m, pass.to_m)) < ahead_m
    }
  }
}

test "a roller drives on from where it was, and gives each row its whole pattern" (sample: Sample) {
  night = sample.night()
  for shift in night.shifts {
    for index in 1..shift.passes.size {
      (last, next) = (shift.passes[index - 1], shift.passes[index])
      expect next.from_m == last.to_m and next.starts_at >= last.ends_at() + reversal
    }

    for row in night.rows {
      over = shift.passes.filter(
        pass => min(pass.from_m, pass.to_m) <= row.from_m
          and row.to_m <= max(pass.from_m, pass.to_m)
      )
      expect over.map(pass => pass.lane) == shift.roller.pattern
      expect over.all(pass => pass.starts_at > row.laid_at)
    }
  }
}
