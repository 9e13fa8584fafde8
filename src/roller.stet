// The working rollers, and each one's share of the passes. rolling.stet drives them.
part proofs/roller

import ./job { Job }
import ./units { Micros, hour, second }

// A roller takes this long to stop, steer over and set off again, before each pass.
pub const reversal = 6 * second

// The length of pass for which the work is shared out.
pub const usual_stretch_m = 30

pub data Roller {
  number: Int,  // Its place in the foreman's list, from 1.
  micros_per_meter: Micros,
  pattern: List<Int> = [],  // The lane of each pass that it makes over a stretch of road.
}

pub fn Roller.pass_time(self, meters: Int) -> Micros { reversal + meters * @micros_per_meter }

// The working rollers are the job's, in its order, and between them give every lane its passes.
pub spec fn share_the_work(rollers: [Roller], job: Job, lane_count: Int) -> Bool {
  rollers.size > 0
    and every roller in rollers {
      is_listed(roller, job) and keeps_to_lanes(roller, lane_count) and roller.pattern.size % 2 == 1
    }
    and are_in_order(rollers)
    and every lane in 0..lane_count { passes_in(rollers, lane) >= job.passes }
}

// It drives at the speed that the foreman gave it, rounded down to whole microseconds a meter.
pub spec fn is_listed(roller: Roller, job: Job) -> Bool {
  if not (1 <= roller.number <= job.rollers.speeds.size) { return false }
  meters_an_hour = job.rollers.speeds[roller.number - 1].units * 100
  (roller.micros_per_meter - 1) * meters_an_hour < 3_600_000_000
    and 3_600_000_000 <= roller.micros_per_meter * meters_an_hour
}

pub spec fn keeps_to_lanes(roller: Roller, lane_count: Int) -> Bool {
  every lane in roller.pattern { 0 <= lane < lane_count }
}

pub spec fn are_in_order(rollers: [Roller]) -> Bool {
  every later in 0..rollers.size {
    every earlier in 0..later { rollers[earlier].number < rollers[later].number }
  }
}

pub spec fn passes_in(rollers: [Roller], lane: Int) -> Int {
  rollers.sum(roller => roller.pattern.count_of(lane))
}

// Returns the rollers that have work, in the order that they follow the paver. Each makes an odd
// number of passes, so that it ends a stretch at the front, where the next begins.
pub fn share_passes(job: Job, lane_count: Int) -> List<Roller> {
  require lane_count > 0
  claim share_the_work(result, job, lane_count)

  var rollers = List<Roller>()
  for index, speed in job.rollers.speeds {
    invariant rollers.size == index

    rollers.push(Roller { number: index + 1, micros_per_meter: hour.ceil_div(speed.units * 100) })
  }

  // Passes go to whichever roller would then finish soonest, and to each lane in turn.
  var dealt = 0
  while dealt < lane_count * job.passes {
    invariant every at, roller in rollers {
      roller.number == at + 1
        and is_listed(roller, job)
        and keeps_to_lanes(roller, lane_count)
        and (roller.pattern.is_empty() or roller.pattern.size % 2 == 1)
    }

    invariant every lane in 0..lane_count {
      passes_in(rollers, lane) == dealt_to(lane, lane_count, dealt)
    }

    soonest = rollers.find_min_by(roller => next_count(roller) * roller.pass_time(usual_stretch_m))
      else panic("a job has a roller")
    dealt = rollers[soonest].take_next_passes(dealt, lane_count)
  }

  proof whole_rounds(lane_count, job.passes, dealt)
  rollers.retain(roller => not roller.pattern.is_empty())
  prove every lane in 0..lane_count { passes_in(rollers, lane) >= job.passes }
  prove passes_in(rollers, 0) > 0
  for edit roller in rollers { roller.pattern.sort() }
  rollers
}

// Takes the next lanes in turn, and returns how many passes have then been dealt.
fn Roller.take_next_passes(edit self, dealt: Int, lane_count: Int) -> Int {
  require dealt >= 0, lane_count > 0
  claim result > dealt and @pattern.size == next_count(old self)
  claim @number == old @number and @micros_per_meter == old @micros_per_meter
  claim if keeps_to_lanes(old self, lane_count) { keeps_to_lanes(self, lane_count) }
  claim every lane in 0..lane_count {
    @pattern.count_of(lane) - (old @pattern).count_of(lane)
      == dealt_to(lane, lane_count, result) - dealt_to(lane, lane_count, dealt)
  }

  until = dealt + next_count(self) - @pattern.size
  for turn in dealt..until { @pattern.push(turn % lane_count) }
  until
}

fn next_count(roller: Roller) -> Int {
  if roller.pattern.is_empty() { 1 } else { roller.pattern.size + 2 }
}
