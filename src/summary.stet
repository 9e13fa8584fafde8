// The few lines that tell the foreman what was planned.
import ./haulage
import ./hiring { Hiring }
import ./job { Job }
import ./last_load
import ./night { Night, sends_too_small_a_load }
import ./opening { Opening }
import ./pacing
import ./patches { Cause }
import ./plan { Plan }
import ./words

pub fn summary(plan: Plan, hurried: Night, hiring: Hiring = Hiring {}) -> Text {
  // No load under the minimum is sent without the summary saying so.
  claim if sends_too_small_a_load(plan.steady) { result.contains(", under the minimum of ") }

  steady = plan.steady
  job = steady.job
  steady_speed = "{words.speed(job, steady.pace)}, limited by {plan.reason_for_speed}."
  hurried_speed = "{words.speed(job, hurried.pace)}, for comparison."
  lines = section("Road:", [road_line(steady)])
    + section("Tonight:", tonight_lines(plan))
    + section("Hire:", hire_lines(hiring))
    + section("Last:", last_load_lines(steady))
    + section("Supply:", ["on average, enough for {words.speed(job, plan.supply)}."])
    + section("Rolling:", [rolling_line(steady)])
    + section("Steady:", night_lines(steady_speed, steady, plan.opening))
    + section("Hurried:", night_lines(hurried_speed, hurried, plan.opening))
  lines.join("\n")
}

const margin = 9

// The heading goes in the first line's margin, so a section with no lines is left out.
fn section(heading: Str, lines: [Text]) -> List<Text> {
  claim result.size == lines.size
  claim every phrase: Text {
    if lines.size > 0 and lines[0].contains(phrase) { result[0].contains(phrase) }
  }

  List.filled_by(lines.size, index => {
    label = if index == 0 { heading } else { "" }
    "{label.pad_end(margin)}{lines[index]}"
  })
}

fn road_line(night: Night) -> Text {
  loads = night.trips.size.with_noun("load", "loads")
  "{words.road(night.job)}, takes {words.tonnes(night.job.total_kg())} t in {loads}."
}

// How much of the road is paved, if it has to open.
pub fn tonight_lines(plan: Plan) -> List<Text> {
  due = plan.opening else return []
  job = plan.steady.job
  opens = words.clock(job.start, due.at)
  ["{job.length.with_commas()} m of {plan.road_m.with_commas()} m, to open at {opens}."]
}

// What's hired and what each choice would give, if any trucks are on offer.
fn hire_lines(hiring: Hiring) -> List<Text> {
  if hiring.offered == 0 { return [] }
  var lines: List<Text> = [
    "{hiring.hired.with_commas()} of the {hiring.offered.with_commas()} on offer.",
  ]
  for choice in hiring.choices {
    part = "{choice.length.with_commas()} m at {words.speed_in_full(choice.speed)}"
    cold = "{choice.cold.with_commas()} of {choice.patches.with_commas()} cold"
    lines.push("With {choice.hired.with_commas()}: {part}, {cold}.")
  }

  lines
}

// The last load's weight, if it's too small or had to be made up.
fn last_load_lines(night: Night) -> List<Text> {
  claim if sends_too_small_a_load(night) {
    result.size == 1 and result[0].contains(", under the minimum of ")
  }

  min_kg = night.job.min_load_kg() else return []
  last_kg = night.trips[night.trips.size - 1].load.kg
  if last_kg < min_kg {
    return ["{words.tonnes(last_kg)} t, under the minimum of {words.tonnes(min_kg)} t."]
  }

  added_kg = last_load.made_up_by_kg(night.trips, night.job)
  if added_kg == 0 { return [] }
  ["{words.tonnes(last_kg)} t, with {words.tonnes(added_kg)} t from the load before."]
}

fn rolling_line(night: Night) -> Text {
  shares = night.shifts.map(shift => {
    passes = shift.roller.pattern.size.with_noun("pass", "passes")
    "roller {shift.roller.number} makes {passes}"
  })

  "{night.lanes.size.with_noun("lane", "lanes")}; on each stretch, {shares.join(", ")}."
}

fn night_lines(speed_line: Str, night: Night, opening: Opening?) -> List<Text> {
  var lines: List<Text> = [speed_line, outcome(night)]
  if not night.cold.is_empty() { lines.push("Why cold: {cold_by_cause(night)}.") }
  if opening is some(due) {
    ready = words.clock_rounded_up(night.job.start, due.ready_at(night))
    lines.push("Ready for traffic by {ready}.")
  }

  lines
}

pub fn outcome(night: Night) -> Text {
  stopped_for = words.minutes(night.stops.sum(stop => stop.until - stop.from))
  stops = if night.stops.is_empty() {
    "No stops"
  } else {
    "{night.stops.size.with_noun("stop", "stops")}, for {stopped_for}"
  }

  cold = if night.cold.is_empty() {
    "No cold patches"
  } else {
    "{night.cold.size.with_commas()} of {night.patch_count().with_noun("patch", "patches")} left cold"
  }

  "{stops}. {cold}. Laid by {words.clock(night.job.start, night.laid_at())}."
}

fn cold_by_cause(night: Night) -> Text {
  var counts = List<Text>()
  for cause in Cause.all {
    count = night.count_cold(cause)
    if count > 0 { counts.push("{count.with_commas()} {cause.description}") }
  }

  counts.join(", ")
}

// The steady speed that's shown is never above the supply that's shown, even for a part of the
// road, whose weight is rounded up on its own.
pub proof fn shown_speed_is_within_supply(job: Job, opening: Opening?) {
  claim if Plan.tonight(job, opening) returns some(plan) {
    words.shown_speed(plan.steady.job, plan.steady.pace)
      <= words.shown_speed(plan.steady.job, plan.supply)
  }

  if Plan.tonight(job, opening) returns some(plan) {
    words.slower_is_never_shown_faster(plan.steady.job, plan.supply, plan.steady.pace)
  }
}

// A crew that keeps to the steady speed that's shown doesn't outrun the trucks or the plant.
pub proof fn shown_speed_can_be_kept_up(job: Job) {
  claim if pacing.steady_night(job) returns steady {
    haulage.is_within_supply(job, steady.pace)
      and job.can_reach(steady.pace, words.shown_speed(steady.job, steady.pace))
  }
}
