import /src/haulage
import /src/job { Job }
import /src/units { second }
import ./scenes { eventful }
import ./viewer { Area, Shape }

test "a truck joins the back of the queue, moves up, tips and goes home" {
  trips = haulage.schedule(Job { early: 20 }, 30_000)
  var motion = Motion {}
  motion.drive_out(trips[..1], trips[1])
  motion.drive_home(trips[1])
  on_the_road = motion.place.filter(key => key.y == queue_y)
  expect on_the_road.map(key => (key.at / second, key.x)) == [
    (2040, queue_x(1)),
    (2640, queue_x(1)),  // The first truck backs in.
    (2685, queue_x(0)),
    (3045, queue_x(0)),  // The first truck is empty.
    (3090, tipping_x),
    (3645, tipping_x),
  ]
  expect motion.place.last() == Key { at: trips[1].back_at, x: plant_x, y: homeward_y }
}

// Each truck's bed and cab together, in the order of the fleet.
fn outlines(frame: [Shape]) -> List<Area> {
  cabs = frame.filter(shape => shape.tag == "rect" and shape.fill == "#e9ecf2")
  beds = frame.filter(shape => shape.fill == "#191b21")
  List.filled_by(beds.size, truck => Area { ..beds[truck].area, right: cabs[truck].area.right })
}

test "a truck that arrives as another backs in doesn't drive into it" {
  panel = eventful.panels_of(Job { length: 150, early: 4 })[1]
  [first, next, ..] = panel.night.trips else panic("there are four loads")
  expect backs_in_at(first) <= next.arrives_at < first.tipping_at

  drawn = outlines(panel.frame(next.arrives_at))
  expect drawn[0].right < drawn[1].left
}
