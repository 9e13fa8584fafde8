// Drives the rollers behind the paver. Each works to and fro over a stretch of rows, and then moves
// up to the next, always a row short of the machine ahead.
part proofs/rolling

import ./mat { Row, are_laid_in_turn }
import ./roller { Roller, reversal }
import ./units { Micros }

const longest_stretch_rows = 10

// One drive along one lane.
pub data Pass {
  lane: Int,
  first_row: Int,
  end_row: Int,  // The row after its last.
  from_m: Int,
  to_m: Int,  // This is less than `from_m` when the roller is reversing.
  starts_at: Micros,
  micros_per_meter: Micros,
}

// When the drum gets to a place on its way.
pub fn Pass.reaches_at(self, meters: Int) -> Micros {
  @starts_at + (meters - @from_m).abs() * @micros_per_meter
}

pub fn Pass.ends_at(self) -> Micros { @reaches_at(@to_m) }

// One roller's night. `cleared_at` has the time at which it's done with each row.
pub data Shift { roller: Roller, passes: List<Pass>, cleared_at: List<Micros> }

// The roller could really make these passes, and they give each row its whole pattern.
pub spec fn is_driven_truly(shift: Shift, rows: [Row]) -> Bool {
  is_one_drive(shift.passes, shift.roller, rows) and every row in 0..rows.size {
    every lane: Int {
      passes_over(shift.passes, row, lane) == shift.roller.pattern.count_of(lane)
    }
  }
}

// Each pass is at the roller's own speed, and starts where the last one ended, once it has
// reversed.
pub spec fn is_one_drive(passes: [Pass], roller: Roller, rows: [Row]) -> Bool {
  every pass in passes {
    crosses_its_rows(pass, rows) and pass.micros_per_meter == roller.micros_per_meter
  }
    and every index in 1..passes.size {
      passes[index].from_m == passes[index - 1].to_m
        and passes[index].starts_at >= finishes_at(passes[index - 1]) + 6_000_000
    }
}

// The drum drives from one end of the rows that the pass lists to the other.
pub spec fn crosses_its_rows(pass: Pass, rows: [Row]) -> Bool {
  if not (0 <= pass.first_row < pass.end_row <= rows.size) { return false }
  (near_m, far_m) = (rows[pass.first_row].from_m, rows[pass.end_row - 1].to_m)
  (pass.from_m == near_m and pass.to_m == far_m) or (pass.from_m == far_m and pass.to_m == near_m)
}

pub spec fn finishes_at(pass: Pass) -> Micros {
  pass.starts_at + (pass.to_m - pass.from_m).abs() * pass.micros_per_meter
}

pub spec fn passes_over(passes: [Pass], row: Int, lane: Int) -> Int {
  passes.count(pass => pass.lane == lane and pass.first_row <= row < pass.end_row)
}

// No pass starts until the screed has left its rows, and the row after them.
pub spec fn stays_behind_the_paver(shift: Shift, rows: [Row]) -> Bool {
  every pass in shift.passes {
    every index, row in rows { index > pass.end_row or row.laid_at < pass.starts_at }
  }
}

// No pass starts until the roller ahead has left its rows for good, and the row after them.
pub spec fn stays_behind(shift: Shift, ahead: Shift) -> Bool {
  every pass in shift.passes {
    every other in ahead.passes {
      other.first_row > pass.end_row or finishes_at(other) < pass.starts_at
    }
  }
}

// No roller drives through the paver, or through the roller ahead.
pub spec fn never_collide(shifts: [Shift], rows: [Row]) -> Bool {
  every shift in shifts { stays_behind_the_paver(shift, rows) }
    and every place in 1..shifts.size { stays_behind(shifts[place], shifts[place - 1]) }
}

// No pass ends after the last roller is done with the last row.
pub spec fn last_roller_ends_last(shifts: [Shift], rows: [Row]) -> Bool {
  every shift in shifts { shift.cleared_at.size == rows.size } and every shift in shifts {
    every pass in shift.passes {
      rows.size > 0 and finishes_at(pass) <= shifts[shifts.size - 1].cleared_at[rows.size - 1]
    }
  }
}

// No roller stands idle, except to reverse, while its next row is free to roll.
pub spec fn never_idle(shifts: [Shift], rows: [Row]) -> Bool {
  every place, shift in shifts {
    clears_on_time(shift) and starts_on_time(shift.passes, cleared_ahead(shifts, rows, place))
  }
}

// When the machine ahead of this place is done with each row.
pub spec fn cleared_ahead(shifts: [Shift], rows: [Row], place: Int) -> [Micros] {
  if shifts.get(place - 1) is some(ahead) { ahead.cleared_at } else { rows.map(row => row.laid_at) }
}

// A roller holds up the next one only until the end of a pass over the row in question.
pub spec fn clears_on_time(shift: Shift) -> Bool {
  every row, at in shift.cleared_at {
    any pass in shift.passes {
      pass.first_row <= row < pass.end_row and finishes_at(pass) == at
    }
  }
}

pub spec fn starts_on_time(passes: [Pass], ahead_cleared_at: [Micros]) -> Bool {
  every index, pass in passes {
    if passes.get(index - 1) is some(last) {
      repeats_at_once(pass, last)
        or moves_up_at_once(pass, last.end_row, finishes_at(last), ahead_cleared_at)
    } else {
      moves_up_at_once(pass, 0, 0, ahead_cleared_at)
    }
  }
}

pub spec fn repeats_at_once(pass: Pass, last: Pass) -> Bool {
  pass.first_row == last.first_row
    and pass.end_row == last.end_row
    and pass.starts_at == finishes_at(last) + 6_000_000
}

// The pass begins at the next row, and its reversal begins as soon as that's free and the roller is
// ready.
pub spec fn moves_up_at_once(
  pass: Pass,
  next_row: Int,
  ready_at: Micros,
  ahead_cleared_at: [Micros],
) -> Bool {
  sets_off_at = pass.starts_at - 6_000_000
  pass.first_row == next_row
    and (sets_off_at == ready_at or is_in_the_way(ahead_cleared_at, next_row, sets_off_at - 1))
}

// Each stretch is all that's free as its roller sets off, up to 50 m.
pub spec fn take_all_thats_free(shifts: [Shift], rows: [Row]) -> Bool {
  every place, shift in shifts {
    has_full_stretches(shift.passes, rows.size, cleared_ahead(shifts, rows, place))
  }
}

pub spec fn has_full_stretches(passes: [Pass], row_count: Int, ahead_cleared_at: [Micros]) -> Bool {
  every index, pass in passes {
    most_m = (pass.end_row - pass.first_row) * 5
    (index > 0 and repeats_at_once(pass, passes[index - 1]))
      or most_m == 50
      or (most_m < 50 and pass.end_row == row_count)
      or (most_m < 50 and is_in_the_way(ahead_cleared_at, pass.end_row, pass.starts_at - 6_000_000))
  }
}

// The machine ahead has yet to finish this row, or the one after it.
pub spec fn is_in_the_way(ahead_cleared_at: [Micros], row: Int, at: Micros) -> Bool {
  (ahead_cleared_at.get(row) is some(done_at) and at < done_at)
    or (ahead_cleared_at.get(row + 1) is some(next_done_at) and at < next_done_at)
}

pub fn plan_shifts(rows: [Row], rollers: [Roller]) -> List<Shift> {
  proved require are_laid_in_turn(rows), every roller in rollers { can_work(roller) }
  claim result.map(shift => shift.roller) == rollers
  claim every shift in result { is_driven_truly(shift, rows) }
  claim never_collide(result, rows) and last_roller_ends_last(result, rows)
  claim never_idle(result, rows) and take_all_thats_free(result, rows)

  var shifts = List<Shift>()
  for roller in rollers {
    invariant if shifts.last() is some(last) {
      clears_in_turn(last)
        and last.cleared_at.size == rows.size
        and every index, row in rows { row.laid_at <= last.cleared_at[index] }
    }

    shift = if shifts.last() is some(ahead) {
      follow(roller, rows, ahead.cleared_at)
    } else {
      follow(roller, rows, rows.map(row => row.laid_at))
    }

    shifts.push(shift)
  }

  shifts
}

// `ahead_cleared_at` has the time at which the machine ahead is done with each row.
fn follow(roller: Roller, rows: [Row], ahead_cleared_at: [Micros]) -> Shift {
  require ahead_cleared_at.size == rows.size
  proved require are_laid_in_turn(rows), can_work(roller), never_falls(ahead_cleared_at)
  claim result.roller == roller and result.cleared_at.size == rows.size
  claim is_driven_truly(result, rows)
  claim clears_in_turn(result) and waits_its_turn(result.passes, ahead_cleared_at)
  claim clears_on_time(result) and starts_on_time(result.passes, ahead_cleared_at)
  claim has_full_stretches(result.passes, rows.size, ahead_cleared_at)
  claim every row, at in result.cleared_at { ahead_cleared_at[row] <= at }

  var shift = Shift { roller, passes: [], cleared_at: [] }, now = 0
  while shift.cleared_at.size < rows.size {
    invariant every row, at in shift.cleared_at { ahead_cleared_at[row] <= at <= now }
    invariant adds_the_pattern([], shift.passes, 0, shift.cleared_at.size, roller.pattern)
    invariant has_reached(shift.passes, shift.cleared_at.size, now)

    first_row = shift.cleared_at.size
    now = max(now, free_at(ahead_cleared_at, first_row))

    var end_row = first_row + 1
    furthest_row = min(first_row + longest_stretch_rows, rows.size)
    while end_row < furthest_row and free_at(ahead_cleared_at, end_row) <= now {
      invariant first_row < end_row <= furthest_row
        and ahead_cleared_at[min(end_row, rows.size - 1)] <= now

      end_row += 1
    }

    now = roll_stretch(edit shift.passes, roller, rows, first_row, end_row, now)
    shift.cleared_at.grow_to(end_row, now)
  }

  shift
}

// Adds the roller's pattern over these rows, and returns when it's done.
fn roll_stretch(
  edit passes: List<Pass>,
  roller: Roller,
  rows: [Row],
  first_row: Int,
  end_row: Int,
  ready_at: Micros,
) -> Micros {
  proved require 0 <= first_row < end_row <= rows.size, can_work(roller)
  proved require is_one_drive(passes, roller, rows),
    can_set_off(passes, rows[first_row].from_m, ready_at)
  claim is_one_drive(passes, roller, rows) and can_set_off(passes, rows[end_row - 1].to_m, result)
  claim adds_a_stretch(old passes, passes, first_row, end_row, ready_at, result)
    and result >= ready_at
  claim adds_the_pattern(old passes, passes, first_row, end_row, roller.pattern)
  claim runs_on(passes, (old passes).size, ready_at) and has_reached(passes, end_row, result)

  var from_m = rows[first_row].from_m, to_m = rows[end_row - 1].to_m, now = ready_at
  for made, lane in roller.pattern {
    invariant if made % 2 == 0 {
      from_m == rows[first_row].from_m and to_m == rows[end_row - 1].to_m
    } else {
      to_m == rows[first_row].from_m and from_m == rows[end_row - 1].to_m
    }

    invariant if made == 0 {
      now == ready_at
    } else {
      runs_on(passes, (old passes).size, ready_at) and has_reached(passes, end_row, now)
    }

    pass = Pass {
      lane,
      first_row,
      end_row,
      from_m,
      to_m,
      starts_at: now + reversal,
      micros_per_meter: roller.micros_per_meter,
    }

    passes.push(pass)
    now = pass.ends_at()
    swap(edit from_m, edit to_m)
  }

  now
}

// A row is free once the machine ahead is done with the next one too, or has left the road.
fn free_at(ahead_cleared_at: [Micros], row: Int) -> Micros {
  ahead_cleared_at[min(row + 1, ahead_cleared_at.size - 1)]
}
