// Marks what went wrong. A mark appears when the harm is done, and stays.
import markup
import /src/night { Night }
import /src/words
import ./film { Film, Key }
import ./layout { across, along, along_after, cold_blue, mat_height }

// A stop that's closer than this to the last label has a mark but no label.
const label_width = 110.0

pub fn cold_patches(film: Film, night: Night) -> List<Html> {
  var by_row = List.filled(night.rows.size, List<Html>())
  for patch in night.cold {
    row = night.rows[patch.row]
    (top, bottom) = (seam(night, patch.lane), seam(night, patch.lane + 1))
    width = along(row.to_m - row.from_m)
    by_row[patch.row].push(
      "<rect class='cold' x='{along(row.from_m)}' y='{top}' width='{width}' height='{bottom - top}'/>"
    )
  }

  var drawn = List<Html>()
  for index, patches in by_row {
    if not patches.is_empty() {
      drawn.push(film.appear(night.rows[index].cold_at, "{patches}"))
    }
  }

  drawn
}

// A lane's patches start in the middle of its overlap with the lane before.
fn seam(night: Night, lane: Int) -> F64 {
  if lane == 0 { return 0 }
  if lane == night.lanes.size { return mat_height }
  across(night.job, night.lanes[lane - 1].right_cm + night.lanes[lane].left_cm) / 2
}

const least_flag_width = 3.0

// On the strip, which shows all of tonight's road, a cold patch can be too thin to see. So each row
// that has one also gets a flag above the strip, clear of the stops' lines.
pub fn cold_flags(film: Film, night: Night, strip_width: F64) -> Html {
  scale = strip_width / F64(night.job.length)
  flags = Set.of(night.cold.map(patch => patch.row)).map(index => {
    row = night.rows[index]
    width = max(F64(row.to_m - row.from_m) * scale, least_flag_width)
    x = (F64(row.from_m + row.to_m) * scale - width) / 2
    film.appear(row.cold_at, "<rect x='{x}' y='-9' width='{width}' height='4'/>")
  })

  "<g fill='{cold_blue}'>{flags}</g>"
}

pub fn stop_lines(film: Film, night: Night) -> List<Html> {
  night.stops.map(stop => {
    x = along_after(night.job, stop.laid_kg)
    film.appear(stop.from, "<path class='stop' d='M{x} -10v{mat_height + 20}'/>")
  })
}

pub fn stop_labels(film: Film, night: Night) -> List<Html> {
  var drawn = List<Html>(), free_from_x = 0.0
  for stop in night.stops {
    x = along_after(night.job, stop.laid_kg)
    if x < free_from_x { continue }
    free_from_x = x + label_width
    label: Html = """
      <rect x='{x - 52}' y='{mat_height + 9}' width='104' height='19' rx='9' class='alarm'/>
      <text class='alarm' x='{x}' y='{mat_height + 23}'>Stop: {words.minutes(stop.until - stop.from)}</text>
      """
    drawn.push(film.appear(stop.from, label))
  }

  drawn
}

// A sign that's up while the paver stands still.
pub fn empty_sign(film: Film, night: Night) -> Html {
  var keys: List<Key> = [Key { at: 0, x: 0 }]
  for stop in night.stops {
    keys.extend([Key { at: stop.from, x: 0 }, Key { at: stop.from, x: 1 }])
    keys.extend([Key { at: stop.until, x: 1 }, Key { at: stop.until, x: 0 }])
  }

  sign: Html = """
    <rect x='76' y='22' width='150' height='28' rx='6' class='alarm'/>
    <text class='alarm' x='151' y='40'>OUT OF ASPHALT</text>
    """
  film.animate(:fade, keys, sign)
}
