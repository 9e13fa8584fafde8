// Puts the whole picture together, with the steady night above the hurried one.
import cli
import markup
import /src/job { Job }
import /src/night { Night }
import /src/plan { Plan }
import /src/summary
import /src/units { Micros, minute, second }
import /src/words
import ./charts
import ./film { Film, Key }
import ./layout {
  along, background, cooled, hot, mat_height, mat_y, pull_off_time, screed_x, view_height,
  view_width,
}
import ./marks
import ./paver
import ./road
import ./rollers
import ./trucks

const style: Html = embed "style.html"

const strip_width = 790.0

type Speedup = Int where 1 <= it <= 10_000

pub data Playback {
  speedup: Speedup = 90,  // how many times faster than life the picture plays
  once: Bool = false,     // play it once, and stay on the last frame
}

pub Playback is cli.Cli

pub fn draw(plan: Plan, hurried: Night, playback: Playback) -> Text {
  steady = plan.steady
  film = film_of([steady, hurried], playback)
  job = steady.job
  strip_label: Html = if job.length < plan.road_m { "Tonight's part" } else { "The whole road" }
  page: Html = """
    <svg xmlns='http://www.w3.org/2000/svg' viewBox='0 0 1200 850' style='background:#0d1220'>
    <title>Keeping the Paver Fed</title>
    {style}
    <clipPath id='view'><rect width='{view_width}' height='{view_height}' rx='8'/></clipPath>
    <clipPath id='strip'><rect y='-4' width='{strip_width}' height='30'/></clipPath>
    <rect width='1200' height='850' fill='{background}'/>
    <text class='title' x='20' y='38'>Keeping the Paver Fed</text>{tonight(plan)}
    <text class='dim' x='20' y='60'>{words.road(job)}. The same trucks and rollers, at two speeds.
    The steady one is limited by {plan.reason_for_speed}.</text>
    <g transform='translate(20 76)'>{panel(film, steady, "Steady", strip_label)}</g>
    <g transform='translate(20 380)'>{panel(film, hurried, "Hurried", strip_label)}</g>
    <g transform='translate(20 724)'>{charts.speed_chart(film, steady, hurried, plan.supply)}</g>
    <g transform='translate(20 816)'>{legend(job)}</g>
    </svg>

    """
  page.xml()
}

// It's across the page from the title, since the line under that runs most of the way over.
fn tonight(plan: Plan) -> Html {
  [line] = summary.tonight_lines(plan) else return ""
  "<text class='end' x='1180' y='38'>Tonight: {line}</text>"
}

// The film starts as the first truck nears the paver, and lingers on the finished road.
fn film_of(nights: [Night], playback: Playback) -> Film {
  from = max(nights[0].trips[0].arrives_at - 4 * minute, 0)
  ends_at = nights.map(night => quiet_at(night)).max() else panic("there's a night")

  // However slowly it plays, the rollers have time to get off the last patches.
  until = ends_at + max(8 * second * playback.speedup, pull_off_time)
  Film { from, until, speedup: playback.speedup, repeats: not playback.once }
}

// When the rollers have finished and the last truck is home.
fn quiet_at(night: Night) -> Micros {
  max(night.rolled_at(), night.trips[night.trips.size - 1].back_at)
}

fn panel(film: Film, night: Night, name: Literal, strip_label: Html) -> Html {
  """
    <text class='heading' y='20'>{name}: {words.speed(night.job, night.pace)}</text>
    <text class='end' x='{view_width}' y='20'>{summary.outcome(night)}</text>
    <g transform='translate(0 30)' clip-path='url(#view)'>{overhead_view(film, night, name)}</g>
    <g transform='translate(0 238)'>{strip(film, night, name, strip_label)}</g>
    <g transform='translate(820 238)'>{charts.stock_bar(film, night)}</g>
    """
}

// The overhead view's mat again, shrunk so that no mark or roller is out of sight.
fn strip(film: Film, night: Night, name: Literal, label: Html) -> Html {
  """
    <g clip-path='url(#strip)'>
    <use href='#mat-{name}' transform='scale({strip_width / along(night.job.length)} {22 / mat_height})'/>
    </g>
    {marks.cold_flags(film, night, strip_width)}
    <text class='small' y='37'>{label}</text>
    <text class='small end' x='{strip_width}' y='37'>{night.job.length.with_commas()} m</text>
    """
}

fn overhead_view(film: Film, night: Night, name: Literal) -> Html {
  ground: Html = """
    {road.roadside(night)}
    <g id='mat-{name}'>
    {road.mat(film, night)}
    {rollers.tracks(film, night)}
    {marks.cold_patches(film, night)}
    {road.cover(film, night)}
    {marks.stop_lines(film, night)}
    {rollers.rollers(film, night)}
    </g>
    {marks.stop_labels(film, night)}
    """
  """
    <rect width='{view_width}' height='{view_height}' fill='#15211f'/>
    {film.animate(:slide, scroll_keys(night), ground)}
    <g transform='translate({screed_x} {mat_y})'>{paver.paver(film, night)}{marks.empty_sign(film, night)}</g>
    {trucks.haul_road(night)}
    {trucks.trucks(film, night)}
    {trucks.plant()}
    """
}

// The ground slides back under the paver, which drives on a little once it has finished.
fn scroll_keys(night: Night) -> List<Key> {
  parked = Key {
    at: night.laid_at() + pull_off_time,
    x: along(night.job.length) + rollers.parking_length(night),
  }

  (road.screed_keys(night) + [parked]).map(key => Key { at: key.at, x: screed_x - key.x, y: mat_y })
}

fn legend(job: Job) -> Html {
  """
    <rect width='22' height='14' fill='{hot}'/>
    <text x='30' y='12'>Fresh from the plant, {job.mix_temp} °C</text>
    <rect x='250' width='22' height='14' fill='{cooled}'/>
    <text x='280' y='12'>Too cool to roll, under {job.min_temp} °C</text>
    <rect x='510' width='22' height='14' class='cold'/>
    <text x='540' y='12'>Went cold before {job.passes.with_noun("pass", "passes")}</text>
    <path d='M850 -2v18' class='stop'/>
    <text x='862' y='12'>Paver stopped</text>
    <rect x='1010' width='14' height='14' rx='3' fill='#3ddc84'/>
    <text x='1032' y='12'>Roller</text>
    """
}
