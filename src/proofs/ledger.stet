// Why the ledger's short cuts miss nothing, and why the hopper never overflows.
part of ledger

// Of the first `count` loads, no more is in the hopper than it holds, or than the paver can lay by
// the time that the last of them is laid.
proof fn hopper_holds(night: Night, count: Int, at: Micros) {
  require 0 <= count <= night.trips.size

  spec in_hopper_kg =
    tipped_by(night.trips[..count], at) - laid_by(night.trips[..count], night.pace, at)
  claim in_hopper_kg <= night.job.hopper_kg()
  claim if count > 0 {
    (in_hopper_kg - 1) * night.pace < max(night.trips[count - 1].laid_at - at, 0)
  }

  if count > 0 {
    hopper_holds(night, count - 1, at)
    earlier = night.trips[..count - 1]
    held_kg = tipped_by(earlier, at) - laid_by(earlier, night.pace, at)
    one_more_load_fits(night.trips[count - 1], night.pace, night.job.hopper_kg(), held_kg, at)
  }
}

proof fn one_more_load_fits(trip: Trip, pace: Pace, hopper_kg: Int, held_kg: Int, at: Micros) {
  require trip.laid_at - trip.laying_at == trip.load.kg * pace
  require trip.laying_at - trip.tipping_at <= hopper_kg * pace
  require trip.laid_at - trip.emptied_at <= hopper_kg * pace
  require held_kg <= hopper_kg, (held_kg - 1) * pace < max(trip.laying_at - at, 0)

  spec in_hopper_kg = held_kg + tipped_of(trip, at) - laid_of(trip, pace, at)
  claim in_hopper_kg <= hopper_kg
  claim (in_hopper_kg - 1) * pace < max(trip.laid_at - at, 0)

  if trip.tipping_at <= at < trip.emptied_at {
    tipping_keeps_behind(
      trip.load.kg,
      pace,
      trip.emptied_at - trip.tipping_at,
      at - trip.tipping_at,
      hopper_kg * pace + trip.tipping_at - trip.laying_at,
    )
  }

  // Whatever has been tipped beyond a hopperful, the paver has had the time to lay.
  prove if at >= trip.tipping_at {
    (tipped_of(trip, at) - hopper_kg) * pace <= at - trip.laying_at
  }
}

// Both flows are even, so if there's room as the tipping starts and ends, there's room throughout.
// `room` is the time that it would take to lay what the hopper has room for at the start.
proof fn tipping_keeps_behind(kg: Int, pace: Int, span: Int, elapsed: Int, room: Int) {
  require kg > 0, pace > 0, 0 <= elapsed < span, room >= 0, kg * pace <= room + span
  claim kg * elapsed / span * pace <= room + elapsed
}

// Once a load is laid, it and all those before it are on the road.
proof fn earlier_loads_are_laid(night: Night, count: Int, at: Micros) {
  require 0 <= count <= night.trips.size
  require count == 0 or night.trips[count - 1].laid_at <= at

  spec laid_kg = if count == 0 { 0 } else { night.trips[count - 1].load.after_kg() }
  claim dispatched_by(night.trips[..count], at) == laid_kg
  claim tipped_by(night.trips[..count], at) == laid_kg
  claim laid_by(night.trips[..count], night.pace, at) == laid_kg

  if count > 0 { earlier_loads_are_laid(night, count - 1, at) }
}

// Until a load has left the plant, neither it nor any later one counts.
proof fn later_loads_are_at_the_plant(night: Night, count: Int, at: Micros) {
  require 0 <= count <= night.trips.size
  require count == night.trips.size or at < night.trips[count].leaves_at
  claim dispatched_by(night.trips[..count], at) == dispatched_by(night.trips, at)
  claim tipped_by(night.trips[..count], at) == tipped_by(night.trips, at)
  claim laid_by(night.trips[..count], night.pace, at) == laid_by(night.trips, night.pace, at)
  decreases night.trips.size - count

  if count < night.trips.size { later_loads_are_at_the_plant(night, count + 1, at) }
}

proof fn even_flow_is_at_pace(kg: Int, pace: Int, elapsed: Int) {
  require kg > 0, pace > 0, elapsed >= 0
  claim kg * elapsed / (kg * pace) == elapsed / pace
}

// A flow that started sooner, and has less time left, has moved at least as much.
proof fn earlier_flow_is_ahead(kg: Int, gone: Int, left: Int, later_gone: Int, later_left: Int) {
  require kg > 0, gone >= later_gone > 0, later_left >= left > 0
  claim kg * later_gone / (later_gone + later_left) <= kg * gone / (gone + left)

  // The later flow has moved no more for each microsecond gone than it has left for each to come.
  moved = kg * later_gone / (later_gone + later_left)
  prove 0 <= moved <= kg and moved * later_left <= (kg - moved) * later_gone
}
