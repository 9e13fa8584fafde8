import ./lanes { plan_lanes }
import ./speeds { Speeds }

test "the faster roller takes more of the passes" {
  rollers = share_passes(Job { rollers: Speeds { speeds: [3, 6] }, passes: 4 }, 3)
  expect rollers.map(roller => roller.pattern.size) == [5, 7]
}

test "a roller that would only hold the others up stays parked" {
  rollers = share_passes(Job { rollers: Speeds { speeds: [0.5, 6] }, passes: 1 }, 3)
  expect rollers.map(roller => roller.number) == [2]
}

test "every lane gets its passes, with at most one to spare in all" (job: Job) {
  lane_count = plan_lanes(job).size
  rollers = share_passes(job, lane_count)
  passes = rollers.flat_map(roller => roller.pattern)
  for lane in 0..lane_count { expect passes.count(each => each == lane) >= job.passes }
  expect passes.size <= lane_count * job.passes + 1
  expect rollers.all(roller => roller.pattern.size % 2 == 1)
}
