import ./samples {
  Everyday, EverydayHaste, Sample, made_up_night, night_at_percent, opening_short_by,
}
import ./units { Micros, Pace, Speed }

// The m/min on the line that has this heading.
fn speed_on(text: Str, heading: Str) -> F64 {
  line = text.lines().first_where(line => line.starts_with(heading)) else panic("no such line")
  if line.contains("under 0.001") { return 0 }
  number = line.cut_text(" m/min").0.words().last() else panic("no speed")
  F64(Speed.read(number) else panic("that's no speed"))
}

// The loads' weights, before any is made up.
fn full_loads(job: Job) -> List<Int> {
  var weights = List<Int>()
  while weights.sum() < job.total_kg() {
    size = job.trucks.sizes[weights.size % job.trucks.sizes.size]
    weights.push(min(size.units * 100, job.total_kg() - weights.sum()))
  }

  weights
}

// The model is in minutes and tonnes, and uses none of the plan's own arithmetic.
fn supply_in_meters_a_minute(job: Job) -> F64 {
  sizes = job.trucks.sizes.map(size => F64(size))
  largest = sizes.max() else panic("a fleet has a truck")
  plant = F64(job.plant) / 60
  round_trip = largest / plant + largest / 10 + 2 * F64(job.haul) + 0.75
  goes_twice = full_loads(job).size > sizes.size
  supply = if goes_twice { min(sizes.sum() / round_trip, plant) } else { plant }
  supply / (F64(job.total_kg()) / 1000 / F64(job.length))
}

// How fast the screed really moves, leaving out its stops.
fn meters_a_minute(night: Night) -> F64 {
  F64(night.job.length) * 6e7 / F64(night.trips.sum(trip => trip.laid_at - trip.laying_at))
}

// Paces are whole microseconds, which can make the supply a little slower than the model's.
fn is_rounded_down(shown: F64, exact: F64) -> Bool { exact * 0.999 - 0.01 < shown <= exact + 1e-9 }

test "each speed in the summary is the one that its line names" (sample: Sample) {
  hurried = sample.night()
  steady = night_at_percent(hurried.job, 100)
  text = summary(Plan.whole(steady), hurried)
  expect is_rounded_down(speed_on(text, "Supply:"), supply_in_meters_a_minute(steady.job))
  expect is_rounded_down(speed_on(text, "Steady:"), meters_a_minute(steady))
  expect is_rounded_down(speed_on(text, "Hurried:"), meters_a_minute(hurried))
  expect speed_on(text, "Steady:") <= speed_on(text, "Supply:")
}

type MinutesShort = Int where 0 <= it <= 60

// The mat takes a whole number of kilograms a meter, so a part's m/min are the whole road's.
test "the supply is the whole road's, wherever it's cut" (everyday: Everyday, short: MinutesShort) {
  job = Job { ..everyday.job(), density: 2000 }
  plan = Plan.tonight(job, opening_short_by(job, short)) else return
  shown = speed_on(summary(plan, plan.steady), "Supply:")
  expect is_rounded_down(shown, supply_in_meters_a_minute(job))
}

// When the screed gets this far. This goes by the loads, and not by the rows' own times.
fn screed_reaches_at(night: Night, meters: Int) -> Micros {
  kg = (night.job.total_kg() * meters).ceil_div(night.job.length)
  trip = night.trips.last_where(trip => trip.load.before_kg < kg) else panic("no such load")
  trip.laying_at + (kg - trip.load.before_kg) * night.pace
}

// A slow model of the lines that follow a night's outcome.
fn why_cold_lines(night: Night) -> List<Text> {
  if night.cold.is_empty() { return [] }
  var counts =
    Map.of_pairs([("laid cold", 0), ("too near the paver to roll", 0), ("rolled too late", 0)])

  for patch in night.cold {
    row = night.rows[patch.row]
    counts.increment(
      if row.cold_at <= row.laying_at {
        "laid cold"
      } else if row.cold_at <= screed_reaches_at(night, min(row.to_m + 5, night.job.length)) {
        "too near the paver to roll"
      } else {
        "rolled too late"
      }
    )
  }

  counts.retain((_, count) => count > 0)
  causes = counts.map((cause, count) => "{count.with_commas()} {cause}")
  ["         Why cold: {causes.join(", ")}."]
}

fn check_causes(hurried: Night) {
  steady = night_at_percent(hurried.job, 100)
  text = summary(Plan.whole(steady), hurried)
  lines = text.lines().map(line => Text(line))
  first = lines.find_where(line => line.starts_with("Steady:")) else panic("no such line")
  second = lines.find_where(line => line.starts_with("Hurried:")) else panic("no such line")
  expect lines[first + 2..second] == why_cold_lines(steady)
  expect lines[second + 2..] == why_cold_lines(hurried)
}

test "each cold patch is counted under its own cause, on any job" (sample: Sample) {
  check_causes(sample.night())
}

test "each cold patch is counted under its own cause, on an everyday job" (
  everyday: Everyday,
  haste_percent: EverydayHaste,
) {
  check_causes(night_at_percent(everyday.job(), haste_percent))
}

// A slow model of the loads' weights, and of the lines between `Road` and `Supply`.
fn loads_and_last_lines(job: Job, pace: Pace) -> (List<Int>, List<Text>) {
  var weights = full_loads(job)
  least = (job.min_load?.units else 0) * 100
  rest = weights[weights.size - 1]
  if rest >= least { return (weights, []) }
  (rest_t, least_t) = (words.tonnes(rest), words.tonnes(least))
  if weights.size == 1 or not made_up_night(job, pace).stops.is_empty() {
    return (weights, ["Last:    {rest_t} t, under the minimum of {least_t} t."])
  }

  weights[weights.size - 1] = least
  weights[weights.size - 2] -= least - rest
  (weights, ["Last:    {least_t} t, with {words.tonnes(least - rest)} t from the load before."])
}

fn check_last_load(job: Job) {
  steady = pacing.steady_night(job)
  hurried = pacing.hurried_night(steady, none) else panic("twice the speed is faster")
  (weights, last_lines) = loads_and_last_lines(steady.job, steady.pace)
  expect steady.stops.is_empty()
  expect steady.trips.map(trip => Int(trip.load.kg)) == weights
  expect hurried.trips.map(trip => trip.load) == steady.trips.map(trip => trip.load)

  lines = summary(Plan.whole(steady), hurried).lines().map(line => Text(line))
  supply = lines.find_where(line => line.starts_with("Supply:")) else panic("no such line")
  expect lines[1..supply] == last_lines
}

test "the loads and the Last line match a slow model, on any job" (sample: Sample) {
  check_last_load(sample.job())
}

test "the loads and the Last line match a slow model, on an everyday job" (everyday: Everyday) {
  check_last_load(everyday.job())
}

test "the loads and the Last line match a slow model, with no minutes in hand" (
  everyday: Everyday,
) {
  check_last_load(everyday.tight_job())
}
