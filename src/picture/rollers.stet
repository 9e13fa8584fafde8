// Draws the rollers on the road, and the lanes that they've been over.
import markup
import /src/lanes { reversal }
import /src/night { Night }
import /src/rolling { Shift }
import ./film { Film, Key }
import ./layout { across, along, pull_off_time }

// Rollers wait behind the start of the road, and park in the same order beyond its end.
const parking_space = 30.0

// How far the paver drives on at the end, to leave room for the rollers.
pub fn parking_length(night: Night) -> F64 { F64(night.shifts.size + 1) * parking_space }

pub fn rollers(film: Film, night: Night) -> List<Html> {
  drum = across(night.job, night.lanes[0].right_cm)
  var drawn = List<Html>()
  for place, shift in night.shifts {
    drawn.push(film.animate(:slide, route(night, place), roller(drum, shift.roller.number)))
  }

  drawn
}

// The middle of the roller, and the left edge of its lane.
fn route(night: Night, place: Size) -> List<Key> {
  var keys = List<Key>()
  for pass in night.shifts[place].passes {
    y = across(night.job, night.lanes[pass.lane].left_cm)
    setting_off = keys.last() else Key { at: 0, x: -F64(place + 1) * parking_space, y }
    if setting_off.at < pass.starts_at - reversal {
      keys.push(Key { ..setting_off, at: pass.starts_at - reversal })
    }

    keys.push(Key { at: pass.starts_at, x: along(pass.from_m), y })
    keys.push(Key { at: pass.ends_at(), x: along(pass.to_m), y })
  }

  last = keys[keys.size - 1]
  parked_x = last.x + F64(night.shifts.size - place) * parking_space
  keys.push(Key { at: last.at + pull_off_time, x: parked_x, y: last.y })
  keys
}

// The dot keeps its size when the road is shrunk, and otherwise blends into the cab.
fn roller(drum: F64, number: Int) -> Html {
  """
    <path d='M-12 0h7v{drum}h-7zM5 0h7v{drum}h-7z' fill='#eef1f6' stroke='#1a1c22'/>
    <rect x='-7' y='{drum / 2 - 9}' width='14' height='18' rx='3' fill='#3ddc84' stroke='#1a1c22'/>
    <path class='dot' d='M0 {drum / 2}h.01'/>
    <text class='badge' y='{drum / 2 + 4}'>{number}</text>
    """
}

// Each roller darkens its lanes a little, so the overlaps show as darker seams.
pub fn tracks(film: Film, night: Night) -> Html {
  var drawn = List<Html>()
  for shift in night.shifts {
    for index, lane in night.lanes {
      if not shift.roller.pattern.has(index) { continue }
      (top, bottom) = (across(night.job, lane.left_cm), across(night.job, lane.right_cm))
      track: Html = "<rect y='{top}' width='1' height='{bottom - top}'/>"
      drawn.push(film.animate(:stretch, rolled_length(shift, index), track))
    }
  }

  "<g fill-opacity='{0.2 / F64(night.shifts.size)}'>{drawn}</g>"
}

fn rolled_length(shift: Shift, lane: Int) -> List<Key> {
  var keys = List<Key>(), rolled_m = 0
  for pass in shift.passes {
    far_m = max(pass.from_m, pass.to_m)
    if pass.lane != lane or far_m <= rolled_m { continue }
    keys.push(Key { at: pass.starts_at, x: along(rolled_m) })
    keys.push(Key { at: pass.ends_at(), x: along(far_m) })
    rolled_m = far_m
  }

  keys
}
