import /src/fleet { Fleet }
import /src/job { Job }
import /src/samples { plain_night }
import /src/units { second }
import ./scenes { Panel, Scene, blink, eventful, spread }
import ./viewer { Area, Shape }

test "a truck joins the back of the queue, moves up, tips and goes home" {
  trips = plain_night(Job { early: 20 }, 30_000).trips
  var motion = Motion {}
  motion.drive_out(trips[..1], trips[1])
  motion.drive_home(trips[1])
  on_the_road = motion.place.filter(key => key.y == queue_y)
  expect on_the_road.map(key => (key.at / second, key.x)) == [
    (2040, queue_x(1)),
    (2640, queue_x(1)),  // The first truck backs in.
    (2685, queue_x(0)),
    (3045, queue_x(0)),  // The first truck is empty.
    (3090, tipping_x),
    (3645, tipping_x),
  ]
  expect motion.place.last() == Key { at: trips[1].back_at, x: plant_x, y: homeward_y }
}

// Each truck's bed and cab together, in the order of the fleet.
fn outlines(frame: [Shape]) -> List<Area> {
  cabs = frame.filter(shape => shape.tag == "rect" and shape.fill == "#e9ecf2")
  beds = frame.filter(shape => shape.fill == "#191b21")
  List.filled_by(beds.size, truck => Area { ..beds[truck].area, right: cabs[truck].area.right })
}

test "a truck that arrives as another backs in doesn't drive into it" {
  panel = eventful.panels_of(Job { length: 150, early: 4 })[1]
  [first, next, ..] = panel.night.trips else panic("there are four loads")
  expect backs_in_at(first) <= next.arrives_at < first.tipping_at

  drawn = outlines(panel.frame(next.arrives_at))
  expect drawn[0].right < drawn[1].left
}

// The trucks at the paver stand in their order without touching, as far as the queue is shown.
fn check_queue(panel: Panel, at: Micros) {
  there = panel.night.trips.filter(trip => trip.arrives_at <= at <= trip.emptied_at)
  shown = there.first_items(queue_places + there.count(trip => trip.tipping_at <= at))
  drawn = outlines(panel.frame(at))
  for place in 1..shown.size {
    expect drawn[shown[place - 1].load.truck].right < drawn[shown[place].load.truck].left
  }
}

type Early = Int where 0 <= it <= 60

test "queued trucks keep their order and their distance" (scene: Scene, early: Early) {
  job = scene.job()
  twice_the_fleet = Fleet { sizes: job.trucks.sizes + job.trucks.sizes }
  for panel in scene.panels_of(Job { ..job, early, trucks: twice_the_fleet }) {
    trips = panel.night.trips
    moving_up = spread(trips.map(trip => trip.tipping_at - changeover / 2))
    for at in trips.map(trip => trip.arrives_at + blink) + moving_up { check_queue(panel, at) }
  }
}
