// The charts beside the overhead views: where the asphalt is, and the paver's speed through the
// night.
import markup
import /src/ledger { Stock }
import /src/night { Night }
import /src/units { Micros, Pace, minute }
import /src/words
import ./film { Film, Key, number }
import ./layout { background, cooled, hot, machine_yellow, unpaved, view_width }

const stock_width = 340.0

// One bar for all of the job's asphalt. What's still at the plant is left dark.
pub fn stock_bar(film: Film, night: Night) -> Html {
  stocks = ledger.turning_points(night.trips).map(at => (at, ledger.stock_at(night, at)))
  scale = stock_width / F64(night.job.total_kg())
  """
    <rect width='{stock_width}' height='22' fill='{unpaved}'/>
    <g fill='{hot}'>{bar(film, stocks, scale, stock => stock.dispatched_kg)}</g>
    <g fill='{machine_yellow}'>{bar(film, stocks, scale, stock => stock.on_road_kg + stock.in_hopper_kg)}</g>
    <g fill='{cooled}'>{bar(film, stocks, scale, stock => stock.on_road_kg)}</g>
    <text class='small' y='37'><tspan fill='{cooled}'>■</tspan> on the road
    <tspan dx='6' fill='{machine_yellow}'>■</tspan> in the hopper <tspan dx='6' fill='{hot}'>■</tspan> on trucks</text>
    <text class='small end' x='{stock_width}' y='37'>{words.tonnes(night.job.total_kg()).without_trailing_zeros()} t</text>
    """
}

fn bar(film: Film, stocks: [(Micros, Stock)], scale: F64, kg: fn(Stock) -> Int) -> Html {
  keys = stocks.map(((at, stock)) => Key { at, x: F64(kg(stock)) * scale })
  film.animate(:stretch, keys, "<rect width='1' height='22'/>")
}

const chart_height = 56.0

// Its cursor is the picture's clock.
pub fn speed_chart(film: Film, steady: Night, hurried: Night, supply: Pace) -> Html {
  top = min(hurried.pace, supply)
  supply_y = height_of(supply, top)
  veil: Html = """
    <rect y='-4' width='{view_width + 20}' height='{chart_height + 8}' fill='{background}' opacity='.65'/>
    <path d='M0 -6v{chart_height + 10}' stroke='#fff' stroke-width='2'/>
    """
  cursor =
    film.animate(:slide, [Key { at: film.from, x: 0 }, Key { at: film.until, x: view_width }], veil)
  """
    <text y='-14'>Paver speed through the night: <tspan class='steady'>steady</tspan>,
    <tspan class='hurried'>hurried</tspan>, and
    <tspan class='dim'>the average supply of {words.speed(steady.job, supply)} (dashed)</tspan></text>
    {time_axis(film, steady)}
    <path d='M0 {supply_y}H{view_width}' stroke='#a3adc0' stroke-dasharray='5 5'/>
    <path class='hurried' d='{speed_line(film, hurried, top)}'/>
    <path class='steady' d='{speed_line(film, steady, top)}'/>
    {cursor}
    """
}

fn height_of(pace: Pace, top: Pace) -> F64 { chart_height * (1 - F64(top) / F64(pace)) }

fn time_x(film: Film, at: Micros) -> Text {
  number(view_width * F64(at - film.from) / F64(film.until - film.from))
}

fn speed_line(film: Film, night: Night, top: Pace) -> Text {
  (still, moving) = (number(chart_height), number(height_of(night.pace, top)))
  var line = "M0 {still}H{time_x(film, night.trips[0].laying_at)}V{moving}"
  for stop in night.stops {
    line.add("H{time_x(film, stop.from)}V{still}H{time_x(film, stop.until)}V{moving}")
  }

  line + "H{time_x(film, night.laid_at())}V{still}"
}

// Up to a dozen round times by the watch.
fn time_axis(film: Film, night: Night) -> List<Html> {
  var step = 15 * minute
  while film.until - film.from > 12 * step { step *= 2 }

  start = words.since_midnight(night.job.start)
  var ticks = List<Html>(), at = (start + film.from).round_up(step) - start
  while at < film.until {
    x = time_x(film, at)
    ticks.push("""
      <path d='M{x} 0v{chart_height + 4}' stroke='#2a3348'/>
      <text class='small middle' x='{x}' y='{chart_height + 18}'>{words.clock(night.job.start, at)}</text>
      """)
    at += step
  }

  ticks
}
