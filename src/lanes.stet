// Plans overlapping roller lanes across the mat, and shares their passes among the rollers.
import ./job { Job }
import ./units { Micros, hour, second }

// A roller takes this long to stop, steer over and set off again, before each pass.
pub const reversal = 6 * second

// What a drum covers, in centimeters from the mat's left edge.
pub data Lane { left_cm: Int, right_cm: Int }

// The lanes reach both edges, none is wider than a drum or off the mat, and each overlaps the next.
pub spec fn cover_the_mat(lanes: [Lane], job: Job) -> Bool {
  lanes.size > 0
    and lanes[0].left_cm == 0
    and lanes[lanes.size - 1].right_cm == job.width.units
    and every lane in lanes {
      lane.right_cm - lane.left_cm == min(job.drum.units, job.width.units)
        and 0 <= lane.left_cm
        and lane.right_cm <= job.width.units
    }
    and every index in 1..lanes.size {
      lanes[index - 1].right_cm - lanes[index].left_cm >= job.overlap.units
    }
}

// The fewest lanes that overlap enough, spread evenly from edge to edge.
pub fn plan_lanes(job: Job) -> List<Lane> {
  claim cover_the_mat(result, job)

  drum_cm = min(job.drum.units, job.width.units)
  spare_cm = job.width.units - drum_cm
  if spare_cm == 0 { return [Lane { left_cm: 0, right_cm: drum_cm }] }

  shifts = spare_cm.ceil_div(drum_cm - job.overlap.units)
  var lanes = List<Lane>()
  for index in 0..shifts + 1 {
    left_cm = spare_cm * index / shifts
    lanes.push(Lane { left_cm, right_cm: left_cm + drum_cm })
  }

  lanes
}

pub data Roller {
  number: Int,  // Its place in the foreman's list, from 1.
  micros_per_meter: Micros,
  pattern: List<Int> = [],  // The lane of each pass that it makes over a stretch of road.
}

pub fn Roller.pass_time(self, meters: Int) -> Micros { reversal + meters * @micros_per_meter }

// Returns the rollers that have work, in the order that they follow the paver. Each makes an odd
// number of passes, so that it ends a stretch at the front, where the next begins.
pub fn share_passes(job: Job, lane_count: Int) -> List<Roller> {
  var rollers = List<Roller>()
  for index, speed in job.rollers.speeds {
    rollers.push(Roller { number: index + 1, micros_per_meter: hour.ceil_div(speed.units * 100) })
  }

  // Passes go to whichever roller would then finish soonest, and to each lane in turn.
  var dealt = 0
  while dealt < lane_count * job.passes {
    soonest = rollers.find_min_by(roller => next_count(roller) * roller.pass_time(usual_stretch_m))
      else panic("a job has a roller")
    edit roller = rollers[soonest]
    for _ in roller.pattern.size..next_count(roller) {
      roller.pattern.push(dealt % lane_count)
      dealt += 1
    }
  }

  rollers.retain(roller => not roller.pattern.is_empty())
  for edit roller in rollers { roller.pattern.sort() }
  rollers
}

// The length of pass for which the work is shared out.
pub const usual_stretch_m = 30

fn next_count(roller: Roller) -> Int {
  if roller.pattern.is_empty() { 1 } else { roller.pattern.size + 2 }
}
