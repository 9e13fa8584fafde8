fn edges(job: Job) -> List<(Int, Int)> {
  plan_lanes(job).map(lane => (lane.left_cm, lane.right_cm))
}

test "lanes are spread evenly, and no more are used than the overlap needs" {
  expect edges(Job { width: 3.7, drum: 1.7 }) == [(0, 170), (100, 270), (200, 370)]
  expect edges(Job { width: 3.25, drum: 1.7, overlap: 0.15 }) == [(0, 170), (155, 325)]
  expect edges(Job { width: 3.26, drum: 1.7, overlap: 0.15 }).size == 3
  expect edges(Job { width: 1.2, drum: 1.7 }) == [(0, 120)]
}
