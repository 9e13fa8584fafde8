// Asphalt on a truck or in the hopper glows only while it's warm enough to roll.
import /src/samples { Everyday }
import ./scenes { Panel, Scene, blink, eventful, spread }
import ./viewer { Shape }

const hopper_floor = "#15130f"
const bed_floor = "#191b21"

// How orange the heap on each floor of this color is. A heap is at most the next two shapes.
fn glows(frame: [Shape], floor: Str) -> List<F64> {
  var found = List<F64>()
  for index, shape in frame {
    if shape.fill != floor { continue }
    glow = frame[index + 1..index + 3].first_where(layer => layer.fill == hot)
    found.push(glow?.opacity else 0)
  }

  found
}

test "a load that goes cold on the haul is gray on its truck, and in the hopper" {
  panel = eventful.panels_of(Job { length: 100, haul: 90, cooling: 8 })[0]  // It lasts 88 minutes.
  trip = panel.night.trips[0]
  frame = panel.frame((trip.tipping_at + trip.emptied_at) / 2)
  expect (glows(frame, bed_floor)[0], glows(frame, hopper_floor)[0]) == (0, 0)
}

// Within a hundredth of a degree of the lowest temperature, a load may glow or not.
fn check_glow(job: Job, trip: Trip, at: Micros, glow: F64) {
  lost = F64(job.cooling) / 10 * F64(at - trip.leaves_at) / 6e7
  degrees_left = F64(job.mix_temp - job.min_temp) - lost
  expect degrees_left.abs() < 0.01 or (glow > 0) == (degrees_left > 0)
}

fn times_between(from: Micros, until: Micros) -> List<Micros> {
  [from + blink, (from + until) / 2, until - blink].filter(
    at => from + blink <= at <= until - blink
  )
}

fn check_load(panel: Panel, trip: Trip) {
  for at in times_between(max(trip.leaves_at, panel.from), trip.emptied_at) {
    check_glow(panel.night.job, trip, at, glows(panel.frame(at), bed_floor)[trip.load.truck])
  }

  for at in times_between(trip.laying_at, trip.laid_at) {
    check_glow(panel.night.job, trip, at, glows(panel.frame(at), hopper_floor)[0])
  }
}

type MinTemp = Int where 80 <= it <= 149

fn check_loads(scene: Scene, min_temp: MinTemp) {
  for panel in scene.panels_of(Job { ..scene.job(), min_temp }) {
    trips = panel.night.trips
    for index in spread(List.filled_by(trips.size, index => index)) {
      check_load(panel, trips[index])
    }
  }
}

test "a load glows until it's cold, wherever it's heaped" (scene: Scene, min_temp: MinTemp) {
  check_loads(scene, min_temp)
}

test "a load that's seconds from cold as the film starts still glows" {
  everyday = Everyday {
    ..eventful.everyday,
    length: 22,
    width_cm: 379,
    trucks: [10, 13, 13],
    haul: 39,
    hopper: 7,
    cooling: 11,
  }

  check_loads(Scene { ..eventful, everyday, haste_percent: 274 }, min_temp: 121)
}
