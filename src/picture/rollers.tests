import /src/ledger
import /src/rolling { Pass }
import /src/units { Micros }
import ./scenes { Panel, Road, Scene, blink, eventful, hair, spread }
import ./viewer { Shape }

// A roller at 20 km/h drives this far in a blink.
const blink_m = 0.12

// A roller's dot is at its middle, and comes just after its drums and its cab.
data Drawn { drums: Shape, dot: Shape, number: Text }

fn drawn_rollers(road: Road, frame: [Shape]) -> List<Drawn> {
  var drawn = List<Drawn>()
  for index, shape in frame {
    if shape.class == "dot" and shape.is_copy == road.is_strip {
      drawn.push(Drawn { drums: frame[index - 2], dot: shape, number: frame[index + 1].text })
    }
  }

  drawn
}

fn is_at_meters(road: Road, roller: Drawn, meters: F64) -> Bool {
  (roller.dot.area.left - road.x(meters)).abs() < road.x(blink_m) - road.x(0) + road.hair()
}

// A third of the way through a pass, the drums span its lane. If the roller then has to wait, it
// does so where the pass ended.
fn check_pass(panel: Panel, place: Size, pass: Pass, next: Pass?) {
  lane = panel.night.lanes[pass.lane]
  frame = panel.frame((2 * pass.starts_at + pass.ends_at()) / 3)
  for road in panel.roads(frame) {
    roller = drawn_rollers(road, frame)[place]
    expect is_at_meters(road, roller, F64(2 * pass.from_m + pass.to_m) / 3)
    expect (roller.drums.area.top - road.y(lane.left_cm)).abs() < hair
    expect (roller.drums.area.bottom - road.y(lane.right_cm)).abs() < hair
  }

  following = next else return
  waiting = panel.frame((pass.ends_at() + following.starts_at) / 2)
  for road in panel.roads(waiting) {
    expect is_at_meters(road, drawn_rollers(road, waiting)[place], F64(pass.to_m))
  }
}

// The rollers are drawn in their order, with their numbers, and none is ahead of the screed.
fn check_order(panel: Panel, at: Micros) {
  (night, frame) = (panel.night, panel.frame(at))
  road = panel.roads(frame)[0]
  drawn = drawn_rollers(road, frame)
  expect drawn.map(roller => roller.number)
    == night.shifts.map(shift => Text("{shift.roller.number}"))

  screed = frame.first_where(shape => shape.fill == "#c9ccd3") else panic("no screed")
  var ahead_x = screed.area.left
  for roller in drawn {
    expect roller.dot.area.left < ahead_x
    ahead_x = roller.dot.area.left
  }

  // The screed is where the mat ends, until it drives off the road.
  (least_kg, most_kg) = (
    ledger.stock_at(night, at - blink).on_road_kg,
    ledger.stock_at(night, at + blink).on_road_kg + 1,
  )
  expect screed.area.left > road.x_after(least_kg) - hair
  if at + blink < night.laid_at() { expect screed.area.left < road.x_after(most_kg) + hair }
}

fn check_rollers(scene: Scene) {
  for panel in scene.panels() {
    check_order(panel, panel.from)
    check_order(panel, panel.ended_at())
    for place, shift in panel.night.shifts {
      for index in spread(List.filled_by(shift.passes.size, index => index)) {
        pass = shift.passes[index]
        check_pass(panel, place, pass, shift.passes.get(index + 1))
        check_order(panel, pass.ends_at())
      }
    }
  }
}

test "each roller is drawn where its passes take it, behind the machine ahead" (scene: Scene) {
  check_rollers(scene)
}

test "an eventful night's rollers are drawn on every pass" {
  check_rollers(eventful)
  panel = eventful.panels()[1]
  for place, shift in panel.night.shifts {
    for index, pass in shift.passes { check_pass(panel, place, pass, shift.passes.get(index + 1)) }
  }
}

// How many tracks darken a lane at a distance. They're the only shapes on the mat with no paint.
fn tracks_at(night: Night, road: Road, frame: [Shape], lane: Int, meters: F64) -> Int {
  road.shapes_of(frame, "").count(shape => {
    shape.group != ""
      and shape.fill == ""
      and shape.area.left < road.x(meters) < shape.area.right
      and (shape.area.top - road.y(night.lanes[lane].left_cm)).abs() < hair
      and (shape.area.bottom - road.y(night.lanes[lane].right_cm)).abs() < hair
  })
}

test "a roller that backs into a new lane leaves its track behind it" {
  panel = eventful.panels()[0]
  pass = panel.night.shifts[0].passes.first_where(pass => pass.lane == 1) else panic("no such pass")
  expect pass.to_m < pass.from_m

  frame = panel.frame((pass.starts_at + pass.ends_at()) / 2)
  road = panel.roads(frame)[0]
  expect tracks_at(panel.night, road, frame, 1, F64(pass.from_m - 1)) == 1
  expect tracks_at(panel.night, road, frame, 1, F64(pass.to_m + 1)) == 0
}

// How many rollers have been over the middle of the meter that starts at `meters`, in this lane.
fn rollers_over(night: Night, lane: Int, meters: Int, by: Micros) -> Int {
  night.shifts.count(shift => shift.passes.any(pass => {
    pass.lane == lane
      and min(pass.from_m, pass.to_m) <= meters < max(pass.from_m, pass.to_m)
      and (pass.reaches_at(meters) + pass.reaches_at(meters + 1)) / 2 <= by
  }))
}

fn check_tracks(panel: Panel, lane: Int, at: Micros) {
  (night, frame) = (panel.night, panel.frame(at))
  road = panel.roads(frame)[0]
  for meters in night.rows.flat_map(row => [row.from_m, row.to_m - 1]) {
    tracks = tracks_at(night, road, frame, lane, F64(meters) + 0.5)
    expect tracks >= rollers_over(night, lane, meters, by: at - blink)
    expect tracks <= rollers_over(night, lane, meters, by: at + blink)
  }
}

test "there's a track just where each roller has been" (scene: Scene) {
  for panel in scene.panels() {
    passes = panel.night.shifts.flat_map(shift => shift.passes)
    for lane in 0..panel.night.lanes.size {
      own = passes.filter(pass => pass.lane == lane)
      times = spread(own.map(pass => (2 * pass.starts_at + pass.ends_at()) / 3))
      for at in times + [panel.ended_at()] { check_tracks(panel, lane, at) }
    }
  }
}
