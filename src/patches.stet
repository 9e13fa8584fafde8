// Finds the patches that go cold before they've been rolled enough, and says why they did.
import ./mat { Row }
import ./rolling { Pass }

// One row of one roller lane.
pub data Patch { row: Int, lane: Int }

// The drum has been right across the patch by the time that it goes cold.
pub spec fn is_warm_pass(pass: Pass, rows: [Row], row: Int, lane: Int) -> Bool {
  pass.lane == lane
    and 0 <= row < rows.size
    and pass.first_row <= row < pass.end_row
    and pass.starts_at + (rows[row].from_m - pass.from_m).abs() * pass.micros_per_meter
      <= rows[row].cold_at
    and pass.starts_at + (rows[row].to_m - pass.from_m).abs() * pass.micros_per_meter
      <= rows[row].cold_at
}

// A patch is marked if it has too few warm passes, and only then.
pub spec fn marks_just_the_cold(
  marked: [Patch],
  rows: [Row],
  lane_count: Int,
  passes: [Pass],
  required: Int,
) -> Bool {
  every patch: Patch {
    marked.has(patch)
      == (0 <= patch.row < rows.size
        and 0 <= patch.lane < lane_count
        and passes.count(pass => is_warm_pass(pass, rows, patch.row, patch.lane)) < required)
  }
}

// The summary and the choice of rollers count the list, so no patch may be on it twice.
pub spec fn lists_each_once(marked: [Patch]) -> Bool {
  every later in 0..marked.size {
    every earlier in 0..later { marked[earlier] != marked[later] }
  }
}

pub fn find_cold_patches(
  rows: [Row],
  lane_count: Size,
  passes: [Pass],
  required: Int,
) -> List<Patch> {
  claim marks_just_the_cold(result, rows, lane_count, passes, required)
  claim lists_each_once(result)

  var cold = List<Patch>()
  for lane in 0..lane_count {
    counts = count_warm_passes(rows, lane, passes)
    for row, count in counts {
      invariant every patch: Patch {
        cold.has(patch)
          == (0 <= patch.row < rows.size
            and 0 <= patch.lane
            and (patch.lane < lane or (patch.lane == lane and patch.row < row))
            and passes.count(pass => is_warm_pass(pass, rows, patch.row, patch.lane)) < required)
      }

      if count < required { cold.push(Patch { row, lane }) }
    }
  }

  cold
}

// Returns a count for each row of a lane.
fn count_warm_passes(rows: [Row], lane: Int, passes: [Pass]) -> List<Int> {
  claim result.size == rows.size
  claim every row, count in result {
    count == passes.count(pass => is_warm_pass(pass, rows, row, lane))
  }

  var counts = List.filled(rows.size, 0)
  for pass in passes {
    if pass.lane == lane { add_warm_pass(edit counts, rows, pass) }
  }

  counts
}

fn add_warm_pass(edit counts: List<Int>, rows: [Row], pass: Pass) {
  require counts.size == rows.size
  claim counts.size == rows.size
  claim every row, count in counts {
    count == (old counts)[row] + if is_warm_pass(pass, rows, row, pass.lane) { 1 } else { 0 }
  }

  for index in pass.first_row..pass.end_row {
    row = rows[index]
    if max(pass.reaches_at(row.from_m), pass.reaches_at(row.to_m)) <= row.cold_at {
      counts[index] += 1
    }
  }
}

// Why a patch went cold, in the order that the summary gives them.
pub table Cause | description: Str {
  laid_cold     | "laid cold"
  too_near      | "too near the paver to roll"
  rolled_late   | "rolled too late"
}

// The first cause that fits a cold patch.
pub fn cause_of(patch: Patch, rows: [Row]) -> Cause {
  row = rows[patch.row]
  if row.cold_at <= row.laying_at { return :laid_cold }
  free_at = rows[min(patch.row + 1, rows.size - 1)].laid_at
  if row.cold_at <= free_at { :too_near } else { :rolled_late }
}
