// Draws the rollers on the road, and the lanes that they've been over.
import markup
import /src/night { Night }
import /src/roller { reversal }
import /src/rolling { Pass, Shift }
import ./film { Film, Key }
import ./layout { across, along, pull_off_time }

// Rollers wait behind the start of the road, and park in the same order beyond its end.
const parking_space = 30.0

// How far the paver drives on at the end, to leave room for the rollers.
pub fn parking_length(night: Night) -> F64 { F64(night.shifts.size + 1) * parking_space }

pub fn rollers(film: Film, night: Night) -> List<Html> {
  drum = across(night.job, night.lanes[0].right_cm)
  var drawn = List<Html>()
  for place, shift in night.shifts {
    drawn.push(film.animate(:slide, route(night, place), roller(drum, shift.roller.number)))
  }

  drawn
}

// The middle of the roller, and the left edge of its lane.
fn route(night: Night, place: Size) -> List<Key> {
  var keys = List<Key>()
  for pass in night.shifts[place].passes {
    y = across(night.job, night.lanes[pass.lane].left_cm)
    setting_off = keys.last() else Key { at: 0, x: -F64(place + 1) * parking_space, y }
    if setting_off.at < pass.starts_at - reversal {
      keys.push(Key { ..setting_off, at: pass.starts_at - reversal })
    }

    keys.push(Key { at: pass.starts_at, x: along(pass.from_m), y })
    keys.push(Key { at: pass.ends_at(), x: along(pass.to_m), y })
  }

  last = keys[keys.size - 1]
  parked_x = last.x + F64(night.shifts.size - place) * parking_space
  keys.push(Key { at: last.at + pull_off_time, x: parked_x, y: last.y })
  keys
}

// The dot keeps its size when the road is shrunk, and otherwise blends into the cab.
fn roller(drum: F64, number: Int) -> Html {
  """
    <path d='M-12 0h7v{drum}h-7zM5 0h7v{drum}h-7z' fill='#eef1f6' stroke='#1a1c22'/>
    <rect x='-7' y='{drum / 2 - 9}' width='14' height='18' rx='3' fill='#3ddc84' stroke='#1a1c22'/>
    <path class='dot' d='M0 {drum / 2}h.01'/>
    <text class='badge' y='{drum / 2 + 4}'>{number}</text>
    """
}

// Each roller darkens its lanes a little, so the overlaps show as darker seams.
pub fn tracks(film: Film, night: Night) -> Html {
  var drawn = List<Html>()
  for shift in night.shifts {
    for index, lane in night.lanes {
      if not shift.roller.pattern.has(index) { continue }
      (top, bottom) = (across(night.job, lane.left_cm), across(night.job, lane.right_cm))
      sliver: Html = "<rect y='{top}' width='1' height='{bottom - top}'/>"
      drawn.push(track(film, first_passes(shift, index), sliver))
    }
  }

  "<g fill-opacity='{0.2 / F64(night.shifts.size)}'>{drawn}</g>"
}

// The roller's first pass in this lane, on each stretch.
fn first_passes(shift: Shift, lane: Int) -> List<Pass> {
  var passes = shift.passes.filter(pass => pass.lane == lane)
  passes.dedup_by(pass => pass.first_row)
  passes
}

// A track grows behind the drum. In reverse that makes a separate piece, until it meets the rest.
fn track(film: Film, passes: [Pass], sliver: Html) -> Html {
  var length = List<Key>(), piece_start = List<Key>(), piece_length = List<Key>()
  for pass in passes {
    start = Key { at: pass.starts_at, x: along(pass.from_m) }
    end = Key { at: pass.ends_at(), x: along(pass.to_m) }
    if pass.from_m < pass.to_m {
      length.extend([start, end])
    } else {
      length.extend([end, Key { ..end, x: start.x }])
      piece_start.extend([start, Key { ..end, x: start.x }])
      piece_length.extend([
        Key { ..start, x: 0 },
        Key { ..end, x: end.x - start.x },
        Key { ..end, x: 0 },
      ])
    }
  }

  joined = film.animate(:stretch, length, sliver)
  if piece_start.is_empty() { return joined }
  "{joined}{film.animate(:slide, piece_start, film.animate(:stretch, piece_length, sliver))}"
}
