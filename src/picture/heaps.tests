// Asphalt on a truck or in the hopper glows only while it's warm enough to roll.
import /src/job { Job }
import ./layout { hot }
import ./scenes { Scene, eventful }
import ./viewer { Shape }

const hopper_floor = "#15130f"
const bed_floor = "#191b21"

// How orange the heap on each floor of this color is. A heap is at most the next two shapes.
fn glows(frame: [Shape], floor: Str) -> List<F64> {
  var found = List<F64>()
  for index, shape in frame {
    if shape.fill != floor { continue }
    glow = frame[index + 1..index + 3].first_where(layer => layer.fill == hot)
    found.push(glow?.opacity else 0)
  }

  found
}

test "a load that goes cold on the haul is gray on its truck, and in the hopper" {
  panel = eventful.panels_of(Job { length: 100, haul: 90, cooling: 8 })[0]  // It lasts 88 minutes.
  trip = panel.night.trips[0]
  frame = panel.frame((trip.tipping_at + trip.emptied_at) / 2)
  expect (glows(frame, bed_floor)[0], glows(frame, hopper_floor)[0]) == (0, 0)
}
