import /src/ledger
import /src/units { Micros }
import ./scenes { Panel, Road, Scene, blink, eventful, hair, spread }
import ./viewer { Shape }

// A row is orange until it goes cold, and plain gray from then on.
fn check_glow(night: Night, road: Road, frame: [Shape], at: Micros) {
  glows = frame.filter(
    shape => shape.fill == hot and shape.group != "" and shape.is_copy == road.is_strip
  )
  for row in night.rows {
    glow = glows.first_where(shape => {
      road.is_at(shape.area.left, road.x(F64(row.from_m)))
        and road.is_at(shape.area.right, road.x(F64(row.to_m)))
    })

    if at > row.cold_at + blink { expect glow is none }
    if row.laying_at <= at < row.cold_at - blink { expect glow is not none }
  }
}

// The bare road hides the mat from the screed on, but not the line of a stop at the screed.
fn check_cover(night: Night, road: Road, frame: [Shape], at: Micros) {
  own = frame.filter(shape => shape.group != "" and shape.is_copy == road.is_strip)
  index = own.find_where(shape => shape.fill == unpaved) else panic("nothing hides the mat")
  cover = own[index].area
  expect cover.left > road.x_after(ledger.stock_at(night, at - blink).on_road_kg) - road.hair()
  expect cover.left < road.x_after(ledger.stock_at(night, at + blink).on_road_kg + 1) + road.hair()
  expect road.is_at(cover.right, road.area.right)
  expect cover.top < road.area.top + hair and cover.bottom > road.area.bottom - hair
  expect not own[index..].any(shape => shape.fill == hot or shape.class == "cold")
  expect not own[..index].any(shape => shape.class == "stop")
}

fn check_mat(panel: Panel) {
  night = panel.night
  times = spread(night.rows.map(row => (row.laying_at + row.cold_at) / 2))
    + spread(night.rows.map(row => row.cold_at + 2 * blink))
    + spread(night.stops.map(stop => (stop.from + stop.until) / 2))

  // The film may end while the last rows are still warm.
  for at in times.filter(time => time <= night.rolled_at()) {
    frame = panel.frame(at)
    for road in panel.roads(frame) {
      check_glow(night, road, frame, at)
      check_cover(night, road, frame, at)
    }
  }
}

test "the mat is drawn as far as it's laid, and glows until it's cold" (scene: Scene) {
  for panel in scene.panels() { check_mat(panel) }
}

test "an eventful night's mat is drawn as it's laid" {
  for panel in eventful.panels() { check_mat(panel) }
}
