// Why dealing passes to each lane in turn gives every lane enough.
part of roller

// How many of the first `dealt` passes go to a lane.
spec fn dealt_to(lane: Int, lane_count: Int, dealt: Int) -> Int {
  if dealt <= 0 or lane_count <= 0 { return 0 }
  dealt_to(lane, lane_count, dealt - 1) + if (dealt - 1) % lane_count == lane { 1 } else { 0 }
}

proof fn whole_rounds(lane_count: Int, rounds: Int, dealt: Int) {
  require lane_count > 0, rounds >= 0, dealt >= lane_count * rounds
  claim every lane in 0..lane_count { dealt_to(lane, lane_count, dealt) >= rounds } by {
    dealt_in_turn(lane, lane_count, dealt)
  }
}

proof fn dealt_in_turn(lane: Int, lane_count: Int, dealt: Int) {
  require 0 <= lane < lane_count, dealt >= 0
  claim dealt_to(lane, lane_count, dealt)
    == dealt / lane_count + if lane < dealt % lane_count { 1 } else { 0 }

  if dealt > 0 { dealt_in_turn(lane, lane_count, dealt - 1) }
}
