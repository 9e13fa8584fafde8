// Draws the asphalt that's heaped on a truck or in the hopper, which is gray under a fading glow.
import markup
import /src/haulage { Trip }
import /src/job { Job }
import /src/mat
import /src/units { Micros }
import ./film { Film, Key }
import ./layout { cooled, hot }

// How orange a load is between two times.
pub fn heat_keys(job: Job, trip: Trip, from: Micros, until: Micros) -> List<Key> {
  times = [from, mat.heap_cold_at(job, trip), until].filter(at => from <= at <= until)
  times.map(at => Key { at, x: layout.glow(job, mat.warmth_left(job, trip, at)) })
}

// `full` is the shape of a full heap, which shrinks toward its left edge.
pub fn heap(film: Film, full: Html, fullness: [Key], heat: [Key]) -> Html {
  glow = film.animate(:fade, heat, full)
  film.animate(:stretch, fullness, "<g fill='{cooled}'>{full}</g><g fill='{hot}'>{glow}</g>")
}
