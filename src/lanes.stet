// Plans overlapping roller lanes across the mat.
import ./job { Job }

// What a drum covers, in centimeters from the mat's left edge.
pub data Lane { left_cm: Int, right_cm: Int }

// The lanes reach both edges, none is wider than a drum or off the mat, and each overlaps the next.
pub spec fn cover_the_mat(lanes: [Lane], job: Job) -> Bool {
  lanes.size > 0
    and lanes[0].left_cm == 0
    and lanes[lanes.size - 1].right_cm == job.width.units
    and every lane in lanes {
      lane.right_cm - lane.left_cm == min(job.drum.units, job.width.units)
        and 0 <= lane.left_cm
        and lane.right_cm <= job.width.units
    }
    and every index in 1..lanes.size {
      lanes[index - 1].right_cm - lanes[index].left_cm >= job.overlap.units
    }
}

// The fewest lanes that overlap enough, spread evenly from edge to edge.
pub fn plan_lanes(job: Job) -> List<Lane> {
  claim cover_the_mat(result, job)

  drum_cm = min(job.drum.units, job.width.units)
  spare_cm = job.width.units - drum_cm
  if spare_cm == 0 { return [Lane { left_cm: 0, right_cm: drum_cm }] }

  steps = spare_cm.ceil_div(drum_cm - job.overlap.units)
  var lanes = List<Lane>()
  for index in 0..steps + 1 {
    left_cm = spare_cm * index / steps
    lanes.push(Lane { left_cm, right_cm: left_cm + drum_cm })
  }

  lanes
}
