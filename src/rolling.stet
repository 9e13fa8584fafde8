// Drives the rollers behind the paver. Each works to and fro over a stretch of rows, and then moves
// up to the next, always a row short of the machine ahead.
import ./job { Job }
import ./lanes { Roller, reversal }
import ./mat { Row }
import ./units { Micros }

const longest_stretch_rows = 10

// The first roller waits for a stretch this long, but only for a share of the time that the mat
// stays warm. The others take whatever it has left for them.
const wanted_stretch_rows = 5
const patience_share = 8

// One drive along one lane.
pub data Pass {
  lane: Int,
  first_row: Int,
  end_row: Int,  // The row after its last.
  from_m: Int,
  to_m: Int,  // This is less than `from_m` when the roller is reversing.
  starts_at: Micros,
  micros_per_meter: Micros,
}

// When the drum gets to a place on its way.
pub fn Pass.reaches_at(self, meters: Int) -> Micros {
  @starts_at + (meters - @from_m).abs() * @micros_per_meter
}

pub fn Pass.ends_at(self) -> Micros { @reaches_at(@to_m) }

// One roller's night. `cleared_at` has the time at which it's done with each row.
pub data Shift { roller: Roller, passes: List<Pass>, cleared_at: List<Micros> }

pub fn plan_shifts(job: Job, rows: [Row], rollers: [Roller]) -> List<Shift> {
  var shifts = List<Shift>()
  for roller in rollers {
    shift = if shifts.last() is some(ahead) {
      follow(roller, rows, ahead.cleared_at, patience: 0)
    } else {
      follow(roller, rows, rows.map(row => row.laid_at), patience: job.warm_time() / patience_share)
    }

    shifts.push(shift)
  }

  shifts
}

// `ahead_cleared_at` has the time at which the machine ahead is done with each row.
fn follow(roller: Roller, rows: [Row], ahead_cleared_at: [Micros], patience: Micros) -> Shift {
  require ahead_cleared_at.size == rows.size

  var shift = Shift { roller, passes: [], cleared_at: [] }, now = 0
  while shift.cleared_at.size < rows.size {
    first_row = shift.cleared_at.size
    wanted_at = free_at(ahead_cleared_at, first_row + wanted_stretch_rows - 1)
    now = max(now, min(wanted_at, free_at(ahead_cleared_at, first_row) + patience))

    var end_row = first_row + 1
    furthest_row = min(first_row + longest_stretch_rows, rows.size)
    while end_row < furthest_row and free_at(ahead_cleared_at, end_row) <= now { end_row += 1 }

    var from_m = rows[first_row].from_m, to_m = rows[end_row - 1].to_m
    for lane in roller.pattern {
      pass = Pass {
        lane,
        first_row,
        end_row,
        from_m,
        to_m,
        starts_at: now + reversal,
        micros_per_meter: roller.micros_per_meter,
      }

      shift.passes.push(pass)
      now = pass.ends_at()
      swap(edit from_m, edit to_m)
    }

    shift.cleared_at.grow_to(end_row, now)
  }

  shift
}

// A row is free once the machine ahead is done with the next one too, or has left the road.
fn free_at(ahead_cleared_at: [Micros], row: Int) -> Micros {
  ahead_cleared_at[min(row + 1, ahead_cleared_at.size - 1)]
}
