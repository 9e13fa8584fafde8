// What each roller's plan tells the proof of the next one's.
part of rolling

// An odd pattern ends at the front of a stretch.
spec fn can_work(roller: Roller) -> Bool {
  roller.pattern.size % 2 == 1 and roller.micros_per_meter >= 0
}

spec fn never_falls(times: [Micros]) -> Bool {
  every later in 0..times.size {
    every earlier in 0..later { times[earlier] <= times[later] }
  }
}

// The roller clears the rows from first to last, and never goes back to one.
spec fn clears_in_turn(shift: Shift) -> Bool {
  never_falls(shift.cleared_at) and every pass in shift.passes {
    0 <= pass.first_row < shift.cleared_at.size
      and finishes_at(pass) <= shift.cleared_at[pass.first_row]
  }
}

spec fn waits_its_turn(passes: [Pass], ahead_cleared_at: [Micros]) -> Bool {
  every pass in passes {
    every row, at in ahead_cleared_at { row > pass.end_row or at < pass.starts_at }
  }
}

// The later passes are the earlier ones, and then more over these rows, between these times.
spec fn adds_a_stretch(
  earlier: [Pass],
  later: [Pass],
  first_row: Int,
  end_row: Int,
  from: Micros,
  until: Micros,
) -> Bool {
  later.size >= earlier.size
    and later[..earlier.size] == earlier
    and every index in earlier.size..later.size {
      later[index].first_row == first_row
        and later[index].end_row == end_row
        and from < later[index].starts_at
        and finishes_at(later[index]) <= until
    }
}

spec fn adds_the_pattern(
  earlier: [Pass],
  later: [Pass],
  first_row: Int,
  end_row: Int,
  pattern: [Int],
) -> Bool {
  every row: Int {
    every lane: Int {
      passes_over(later, row, lane)
        == passes_over(earlier, row, lane)
          + if first_row <= row < end_row { pattern.count_of(lane) } else { 0 }
    }
  }
}

// A roller that has made these passes can set off from this place at this time.
spec fn can_set_off(passes: [Pass], from_m: Int, at: Micros) -> Bool {
  if passes.last() is some(last) { last.to_m == from_m and finishes_at(last) <= at } else { true }
}

// The passes from this index on are made one straight after another, from this time.
spec fn runs_on(passes: [Pass], first: Int, from: Micros) -> Bool {
  0 <= first < passes.size
    and passes[first].starts_at == from + 6_000_000
    and every index in first + 1..passes.size { repeats_at_once(passes[index], passes[index - 1]) }
}

// These passes end with the rows before `next_row`, at just this time.
spec fn has_reached(passes: [Pass], next_row: Int, at: Micros) -> Bool {
  if passes.last() is some(last) {
    last.end_row == next_row and finishes_at(last) == at
  } else {
    next_row == 0 and at == 0
  }
}
