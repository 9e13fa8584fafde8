import /src/haulage
import /src/job { Job }
import /src/units { second }

test "a truck joins the back of the queue, moves up, tips and goes home" {
  trips = haulage.schedule(Job { early: 20 }, 30_000)
  var motion = Motion {}
  motion.drive_out(trips[..1], trips[1])
  motion.drive_home(trips[1])
  on_the_road = motion.place.filter(key => key.y == queue_y)
  expect on_the_road.map(key => (key.at / second, key.x)) == [
    (2040, queue_x(1)),
    (2640, queue_x(1)),  // The first truck backs in.
    (2685, queue_x(0)),
    (3045, queue_x(0)),  // The first truck is empty.
    (3090, tipping_x),
    (3645, tipping_x),
  ]
  expect motion.place.last() == Key { at: trips[1].back_at, x: plant_x, y: homeward_y }
}
