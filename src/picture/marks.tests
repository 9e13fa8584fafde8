import /src/ledger
import /src/samples { Everyday }
import /src/speeds { Speeds }
import /src/units { Micros }
import ./scenes { Panel, Road, Scene, blink, eventful, hair, spread }
import ./viewer { Area, Shape }

// Just before and after some of the marks are due, partway through some stops, and at the end.
fn telling_times(panel: Panel) -> List<Micros> {
  night = panel.night
  due = spread(night.cold.map(patch => night.rows[patch.row].cold_at))
    + spread(night.stops.map(stop => stop.from))
  due.flat_map(at => [at - blink, at + blink])
    + spread(night.stops.map(stop => (stop.from + stop.until) / 2))
    + [panel.ended_at()]
}

// What's due within a blink of this time may be shown or not.
fn is_shown_on_time(is_shown: Bool, due_at: Micros, at: Micros) -> Bool {
  (at - due_at).abs() < blink or is_shown == (due_at < at)
}

// Each mark covers its row from end to end, and its lane up to the middle of each overlap.
fn check_cold_marks(night: Night, road: Road, frame: [Shape], at: Micros) {
  drawn = road.shapes_of(frame, "cold")
  var found = 0
  for patch in night.cold {
    (row, lane) = (night.rows[patch.row], night.lanes[patch.lane])
    top_cm = night.lanes.get(patch.lane - 1)?.right_cm else lane.left_cm
    bottom_cm = night.lanes.get(patch.lane + 1)?.left_cm else lane.right_cm
    is_shown = drawn.any(mark => {
      road.is_at(mark.area.left, road.x(F64(row.from_m)))
        and road.is_at(mark.area.right, road.x(F64(row.to_m)))
        and (mark.area.top - (road.y(lane.left_cm) + road.y(top_cm)) / 2).abs() < hair
        and (mark.area.bottom - (road.y(lane.right_cm) + road.y(bottom_cm)) / 2).abs() < hair
    })

    expect is_shown_on_time(is_shown, row.cold_at, at)
    if is_shown { found += 1 }
  }

  expect found == drawn.size
}

// A row has a flag over its middle once it has a cold patch, and no other row has one.
fn check_flags(night: Night, strip: Road, frame: [Shape], at: Micros) {
  drawn = frame.filter(shape => shape.fill == cold_blue)
  var found = 0
  for index, row in night.rows {
    if not night.cold.any(patch => patch.row == index) { continue }
    middle = strip.x(F64(row.from_m + row.to_m) / 2)
    is_shown = drawn.any(flag => strip.is_at((flag.area.left + flag.area.right) / 2, middle))
    expect is_shown_on_time(is_shown, row.cold_at, at)
    if is_shown { found += 1 }
  }

  expect found == drawn.size
}

// Each line goes right across the mat, where the screed stood.
fn check_stop_lines(night: Night, road: Road, frame: [Shape], at: Micros) {
  drawn = road.shapes_of(frame, "stop")
  var found = 0
  for stop in night.stops {
    x = road.x_after(ledger.stock_at(night, stop.from).on_road_kg)
    is_shown = drawn.any(line => {
      road.is_at(line.area.left, x)
        and road.is_at(line.area.right, x)
        and line.area.top < road.area.top
        and line.area.bottom > road.area.bottom
    })

    expect is_shown_on_time(is_shown, stop.from, at)
    if is_shown { found += 1 }
  }

  expect found == drawn.size
}

fn is_mark(shape: Shape) -> Bool { shape.class is "cold" | "stop" }

// Only a passing roller, or another mark, is drawn over a mark on the mat that's been laid.
fn check_marks_are_clear(night: Night, road: Road, frame: [Shape], at: Micros) {
  laid_x = road.x_after(ledger.stock_at(night, at - blink).on_road_kg)
  laid = Area { ..road.area, right: laid_x - road.hair() }
  rollers = road.shapes_of(frame, "dot").map(dot => dot.area.left)
  half_a_roller = road.x(2.5) - road.x(0)
  var marks = List<Area>()
  for shape in frame {
    if is_mark(shape) {
      expect shape.opacity == 1
      if shape.is_copy == road.is_strip { marks.push(shape.area) }
    } else if marks.any(mark => overlap([mark, laid, shape.area, shape.clip else laid])) {
      expect at < night.rolled_at() + layout.pull_off_time
      expect rollers.any(
        x => x - half_a_roller < shape.area.left and shape.area.right < x + half_a_roller
      )
    }
  }
}

fn overlap(areas: [Area]) -> Bool {
  areas.all(one => areas.all(other => one.left <= other.right and one.top <= other.bottom))
}

// However far the view has moved on, the strip shows every mark.
fn check_strip_shows_all(frame: [Shape]) {
  for mark in frame.filter(shape => is_mark(shape) and shape.is_copy) {
    clip = mark.clip else panic("the strip is clipped")
    expect clip.left - hair < mark.area.left and mark.area.right < clip.right + hair
    expect clip.top <= mark.area.top and mark.area.bottom <= clip.bottom
  }
}

fn check_sign(night: Night, frame: [Shape], at: Micros) {
  is_up = frame.any(shape => shape.text == "OUT OF ASPHALT")
  if night.stops.any(stop => stop.from + blink <= at <= stop.until - blink) { expect is_up }
  if is_up {
    expect night.stops.any(stop => stop.from - blink < at < stop.until + blink)
  }
}

fn check_marks(scene: Scene) {
  for panel in scene.panels() {
    for at in telling_times(panel) {
      frame = panel.frame(at)
      for road in panel.roads(frame) {
        check_cold_marks(panel.night, road, frame, at)
        check_stop_lines(panel.night, road, frame, at)
        check_marks_are_clear(panel.night, road, frame, at)
      }

      check_strip_shows_all(frame)
      check_flags(panel.night, panel.roads(frame)[1], frame, at)
      check_sign(panel.night, frame, at)
    }

    expect panel.frame(none) == panel.frame(panel.ended_at())
  }
}

test "each mark is in its place from its time on, and nothing hides it" (scene: Scene) {
  check_marks(scene)
}

test "an eventful night's marks are in their places" {
  [steady, hurried] = eventful.panels().map(panel => panel.night) else panic("there are two")
  expect hurried.stops.size > 1 and steady.cold.size % steady.lanes.size != 0
  check_marks(eventful)
}

test "a film at life speed doesn't end with a roller on a mark" {
  one_slow_roller = Speeds { speeds: [0.5] }
  everyday = Everyday {
    ..eventful.everyday,
    length: 5,
    haul: 3,
    cooling: 10,
    rollers: one_slow_roller,
  }

  check_marks(Scene { ..eventful, everyday, speedup: 1 })
}

test "the distances beside the road, and a stop's label, agree with the mat" {
  panel = eventful.panels()[1]
  frame = panel.frame(none)
  road = panel.roads(frame)[0]
  for meters in [0, 25, 125] {
    label = frame.first_where(shape => shape.text == "{meters} m") else panic("no such distance")
    expect road.is_at(label.area.left, road.x(F64(meters)))
  }

  stop = panel.night.stops[0]
  label = frame.first_where(shape => shape.text.starts_with("Stop: ")) else panic("no label")
  expect label.text == "Stop: {words.minutes(stop.until - stop.from)}"
  expect road.is_at(label.area.left, road.x_after(stop.laid_kg))
}
