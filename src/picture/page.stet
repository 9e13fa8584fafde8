// Puts the whole picture together, with the steady night above the hurried one.
import cli
import markup
import /src/night { Night }
import /src/summary
import /src/units { Micros, minute, second }
import /src/words
import ./film { Film, Key }
import ./layout { along, mat_y, pull_off_time, screed_x, view_height, view_width }
import ./marks
import ./paver
import ./road
import ./rollers
import ./trucks

const style: Html = embed "style.html"

type Speedup = Int where 1 <= it <= 10_000

pub data Playback {
  speedup: Speedup = 90,  // how many times faster than life the picture plays
  once: Bool = false,     // play it once, and stay on the last frame
}

pub Playback is cli.Cli

pub fn draw(steady: Night, hurried: Night, playback: Playback) -> Text {
  film = film_of([steady, hurried], playback)
  job = steady.job
  page: Html = """
    <svg xmlns='http://www.w3.org/2000/svg' viewBox='0 0 1200 720' style='background:#0d1220'>
    <title>Keeping the Paver Fed</title>
    {style}
    <clipPath id='view'><rect width='{view_width}' height='{view_height}' rx='8'/></clipPath>
    <rect width='1200' height='720' fill='#0d1220'/>
    <text class='title' x='20' y='38'>Keeping the Paver Fed</text>
    <text class='dim' x='20' y='60'>{words.road(job)}. The same trucks and rollers, at two speeds.</text>
    <g transform='translate(20 76)'>{panel(film, steady, "Steady")}</g>
    <g transform='translate(20 376)'>{panel(film, hurried, "Hurried")}</g>
    </svg>

    """
  page.xml()
}

// The film starts as the first truck nears the paver, and lingers on the finished road.
fn film_of(nights: [Night], playback: Playback) -> Film {
  from = max(nights[0].trips[0].arrives_at - 4 * minute, 0)
  ends_at = nights.map(night => quiet_at(night)).max() else panic("there's a night")
  until = ends_at + 8 * second * playback.speedup
  Film { from, until, speedup: playback.speedup, repeats: not playback.once }
}

// When the rollers have finished and the last truck is home.
fn quiet_at(night: Night) -> Micros {
  max(night.rolled_at(), night.trips[night.trips.size - 1].back_at)
}

fn panel(film: Film, night: Night, name: Literal) -> Html {
  """
    <text class='heading' y='20'>{name}: {words.speed(night.job, night.pace)}</text>
    <text class='end' x='{view_width}' y='20'>{summary.outcome(night)}</text>
    <g transform='translate(0 30)' clip-path='url(#view)'>{overhead_view(film, night)}</g>
    """
}

fn overhead_view(film: Film, night: Night) -> Html {
  ground: Html = """
    {road.roadside(night)}
    {road.mat(film, night)}
    {rollers.tracks(film, night)}
    {marks.cold_patches(film, night)}
    {marks.stop_lines(film, night)}
    {marks.stop_labels(film, night)}
    {rollers.rollers(film, night)}
    """
  """
    <rect width='{view_width}' height='{view_height}' fill='#15211f'/>
    {film.animate(:slide, scroll_keys(night), ground)}
    <g transform='translate({screed_x} {mat_y})'>{paver.paver(film, night)}{marks.empty_sign(film, night)}</g>
    {trucks.haul_road(night)}
    {trucks.trucks(film, night)}
    {trucks.plant()}
    """
}

// The ground slides back under the paver, which drives on a little once it has finished.
fn scroll_keys(night: Night) -> List<Key> {
  parked = Key {
    at: night.laid_at() + pull_off_time,
    x: along(night.job.length) + rollers.parking_length(night),
  }

  (road.screed_keys(night) + [parked]).map(key => Key { at: key.at, x: screed_x - key.x, y: mat_y })
}
