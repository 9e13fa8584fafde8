// Draws the road from its start, with the mat that's laid on it.
import markup
import /src/night { Night }
import ./film { Film, Key }
import ./layout { along, along_after, cooled, hot, mat_height, unpaved, view_width }

const label_every_m = 25

// Where the screed is, from the first kilogram to the last.
pub fn screed_keys(night: Night) -> List<Key> {
  var keys: List<Key> = [Key { at: night.trips[0].laying_at, x: 0 }]
  for stop in night.stops {
    x = along_after(night.job, stop.laid_kg)
    keys.extend([Key { at: stop.from, x }, Key { at: stop.until, x }])
  }

  keys.push(Key { at: night.laid_at(), x: along(night.job.length) })
  keys
}

// The ground, the cones and the distances, which show that the view is moving.
pub fn roadside(night: Night) -> Html {
  var labels = List<Html>()
  for meters in 0..=night.job.length by label_every_m {
    labels.push("<text x='{along(meters)}' y='{mat_height + 23}'>{meters.with_commas()} m</text>")
  }

  width = along(night.job.length) + 2 * view_width
  """
    <rect x='{-view_width}' width='{width}' height='{mat_height}' fill='{unpaved}'/>
    <path class='cones' d='M{-view_width} -6h{width}M{-view_width} {mat_height + 6}h{width}'/>
    <g class='small middle'>{labels}</g>
    """
}

// The mat is gray, under a glow that fades as each row cools.
pub fn mat(film: Film, night: Night) -> Html {
  var glows = List<Html>()
  for row in night.rows {
    warm_for = row.cold_at - row.laying_at
    heat = [warm_for, warm_for / 2, warm_for / 6, 0].map(left => Key {
      at: row.cold_at - left,
      x: layout.glow(night.job, left),
    })

    glow: Html =
      "<rect x='{along(row.from_m)}' width='{along(row.to_m - row.from_m)}' height='{mat_height}'/>"
    glows.push(film.animate(:fade, heat, glow))
  }

  """
    <rect width='{along(night.job.length)}' height='{mat_height}' fill='{cooled}'/>
    <g fill='{hot}' shape-rendering='crispEdges'>{glows}</g>
    """
}

// Hides the part of the mat that isn't laid yet.
pub fn cover(film: Film, night: Night) -> Html {
  length = along(night.job.length)
  still_to_lay = screed_keys(night).map(key => Key { ..key, x: length - key.x })
  ground: Html = "<rect x='-1' y='-1' width='1' height='{mat_height + 2}' fill='{unpaved}'/>"
  "<g transform='translate({length})'>{film.animate(:stretch, still_to_lay, ground)}</g>"
}
