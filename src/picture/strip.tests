// Once the view has moved on, only the strip of tonight's road shows a cold patch. There it can be
// thinner than a line, so these tests allow for the widths that the style sheet gives to lines.
import /src/job { Job }
import /src/mat { Row }
import /src/plan { Plan }
import /src/samples { opening_short_by }
import ./layout { cold_blue }
import ./page { Playback }
import ./scenes { Road, Scene, eventful, spread }
import ./viewer { Area, Shape, Svg }

table line_width(class: Str) -> F64 {
  "cold" => 1
  "stop" => 3
  "dot"  => 8
  else   => 0
}

fn is_blue(shape: Shape) -> Bool { shape.class == "cold" or shape.fill == cold_blue }

// How far inside an area a point is. It's negative outside.
fn depth(area: Area, x: F64, y: F64) -> F64 {
  min(min(x - area.left, area.right - x), min(y - area.top, area.bottom - y))
}

fn paints_on(shape: Shape, x: F64, y: F64) -> Bool {
  if shape.clip is some(clip) and depth(clip, x, y) <= -0.5 { return false }
  depth(shape.area, x, y) > -0.5 - line_width(shape.class) / 2
}

// A whole pixel is plain blue at the row's distance, on the strip or just beside it.
fn shows_blue(strip: Road, frame: [Shape], row: Row) -> Bool {
  (left, right) = (strip.x(F64(row.from_m)), strip.x(F64(row.to_m)))
  for index, shape in frame {
    y = (shape.area.top + shape.area.bottom) / 2
    if not is_blue(shape) or depth(strip.area, left, y) < -10 { continue }
    for x in [left + 1, (left + right) / 2, right - 1] {
      is_filled = depth(shape.area, x, y) > 0.49 + line_width(shape.class) / 2
      if is_filled and frame[index..].all(over => is_blue(over) or not paints_on(over, x, y)) {
        return true
      }
    }
  }

  false
}

test "the cold patches at a stop can still be seen at the end of a long night" {
  panel = eventful.panels_of(Job { length: each(400, 4000) })[1]
  frame = panel.frame(none)
  expect shows_blue(panel.roads(frame)[1], frame, panel.night.rows[panel.night.cold[0].row])
}

type AnyLength = Int where 1 <= it <= 20_000

// The thin mat keeps the loads few.
test "a cold patch shows blue at the end, however long the road" (scene: Scene, length: AnyLength) {
  set_time_limit(120s)
  for panel in scene.panels_of(Job { ..scene.job(), length, thickness: 10 }) {
    frame = panel.frame(none)
    for row in spread(panel.night.cold.map(patch => patch.row)) {
      expect shows_blue(panel.roads(frame)[1], frame, panel.night.rows[row])
    }
  }
}

type MinutesShort = Int where 0 <= it <= 30

test "only a strip that shows all of the road says so" (scene: Scene, short: MinutesShort?) {
  job = scene.job()
  opening = short.map(minutes => opening_short_by(job, minutes))
  plan = Plan.tonight(job, opening) else return
  texts = Svg.read(page.draw(plan, plan.steady, Playback {})).frame(none).map(shape => shape.text)

  // Each strip's label comes just before its length.
  shown_m = plan.steady.job.length
  label = if shown_m == job.length { "The whole road" } else { "Tonight's part" }
  expect texts.join("\n").count("\n{label}\n{shown_m} m\n") == 2
  expect texts.any(text => text.contains("whole road")) == (shown_m == job.length)
}
