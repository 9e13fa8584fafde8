import ./job { Job }
import ./samples { Sample, plain_night }

fn two_rows(cold_at: Int) -> List<Row> {
  [0, 5].map(from_m => Row { from_m, to_m: from_m + 5, laying_at: 0, laid_at: 1, cold_at })
}

const forward = Pass {
  lane: 0,
  first_row: 0,
  end_row: 2,
  from_m: 0,
  to_m: 10,
  starts_at: 10,
  micros_per_meter: 1,
}

const back = Pass { ..forward, from_m: 10, to_m: 0, starts_at: 20 }

fn cold_rows(cold_at: Int, required: Int) -> List<Int> {
  find_cold_patches(two_rows(cold_at), 1, [forward, back], required).map(patch => patch.row)
}

test "a pass counts only if it's right across the patch in time" {
  expect cold_rows(14, required: 1) == [0, 1]
  expect cold_rows(15, required: 1) == [1]
  expect cold_rows(20, required: 1).is_empty()
  expect cold_rows(29, required: 2) == [0]
  expect cold_rows(30, required: 2).is_empty()
}

test "a late pass doesn't clear a mark, and nor does one in another lane" {
  expect find_cold_patches(two_rows(5), 1, List.filled(9, forward), 1).size == 2
  expect find_cold_patches(two_rows(99), 2, [forward], 1)
    == [Patch { row: 0, lane: 1 }, Patch { row: 1, lane: 1 }]
}

// The screed takes ten microseconds over each of three rows.
fn cause_at(row: Int, cold_at: Int) -> Cause {
  rows = List.filled_by(3, at => {
    Row { from_m: at * 5, to_m: at * 5 + 5, laying_at: at * 10, laid_at: at * 10 + 10, cold_at }
  })

  cause_of(Patch { row, lane: 0 }, rows)
}

test "a patch that goes cold just as it's laid, or just as it's freed, isn't the rollers' fault" {
  expect [0, 1, 20, 21].map(at => cause_at(0, at))
    == [Cause.laid_cold, :too_near, :too_near, :rolled_late]

  // The last row is free once the paver has reached the end.
  expect [20, 21, 30, 31].map(at => cause_at(2, at))
    == [Cause.laid_cold, :too_near, :too_near, :rolled_late]
}

test "a long stop leaves the mat just behind the screed cold" {
  night = plain_night(Job { length: 400, haul: 40, passes: 2 }, 15_000)
  [stop] = night.stops else panic("the fleet runs out once")
  stop_m = stop.laid_kg * 400 / night.job.total_kg()
  expect night.cold.size >= night.lanes.size
  expect night.cold.all(patch => stop_m - 20 <= night.rows[patch.row].from_m <= stop_m)
}

// This goes by where each drum drives, and not by the rows that its pass lists.
test "the marks match a slow model" (sample: Sample) {
  night = sample.night()
  passes = night.shifts.flat_map(shift => shift.passes)
  for lane in Set.of([0, night.lanes.size / 2, night.lanes.size - 1]) {
    for index, row in night.rows {
      warm_count = passes.count(pass => {
        (near_m, far_m) = (min(pass.from_m, pass.to_m), max(pass.from_m, pass.to_m))
        driven_m = if pass.to_m > pass.from_m { row.to_m - near_m } else { far_m - row.from_m }
        pass.lane == lane
          and near_m <= row.from_m
          and row.to_m <= far_m
          and row.laid_at <= pass.starts_at
          and pass.starts_at + driven_m * pass.micros_per_meter <= row.cold_at
      })

      expect night.cold.has(Patch { row: index, lane }) == (warm_count < night.job.passes)
    }
  }
}
