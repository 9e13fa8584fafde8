// The few lines that tell the foreman what was planned.
import ./haulage
import ./hiring { Hiring }
import ./last_load
import ./night { Night, sends_too_small_a_load }
import ./opening { Opening }
import ./pacing
import ./patches { Cause }
import ./plan { Plan }
import ./words
import ./job { Job }

pub fn summary(plan: Plan, hurried: Night, hiring: Hiring = Hiring {}) -> Text {
  // No load under the minimum is sent without the summary saying so.
  claim if sends_too_small_a_load(plan.steady) { result.contains(", under the minimum of ") }

  steady = plan.steady
  job = steady.job
  tonight = if tonight_line(plan) is some(line) { "\n{line}" } else { "" }
  """
    Road:    {words.road(job)}, takes {words.tonnes(job.total_kg())} t in {steady.trips.size.with_noun("load", "loads")}.{tonight}{hire_lines(hiring)}{last_line(steady)}
    Supply:  on average, enough for {words.speed(job, plan.supply)}.
    Rolling: {rolling_plan(steady)}.
    Steady:  {words.speed(job, steady.pace)}, limited by {plan.reason_for_speed}.
             {outcome(steady)}{why_cold(steady)}{readiness(steady, plan.opening)}
    Hurried: {words.speed(job, hurried.pace)}, for comparison.
             {outcome(hurried)}{why_cold(hurried)}{readiness(hurried, plan.opening)}
    """
}

// The steady speed that's shown is never above the supply that's shown, and a crew that keeps to it
// doesn't outrun the trucks or the plant.
pub proof fn shown_speed_is_within_supply(job: Job) {
  claim if pacing.steady_night(job) returns steady {
    words.shown_speed(steady.job, steady.pace)
      <= words.shown_speed(steady.job, haulage.supply_pace(steady.job))
  }

  claim if pacing.steady_night(job) returns steady {
    haulage.is_within_supply(job, steady.pace)
      and job.can_reach(steady.pace, words.shown_speed(steady.job, steady.pace))
  }

  if pacing.steady_night(job) returns steady {
    words.slower_is_never_shown_faster(steady.job, haulage.supply_pace(steady.job), steady.pace)
  }
}

// Nor is it for a part of the road, whose weight is rounded up on its own.
pub proof fn shown_speed_of_a_part_is_within_supply(job: Job, opening: Opening?) {
  claim if Plan.tonight(job, opening) returns some(plan) {
    words.shown_speed(plan.steady.job, plan.steady.pace)
      <= words.shown_speed(plan.steady.job, plan.supply)
  }

  if Plan.tonight(job, opening) returns some(plan) {
    words.slower_is_never_shown_faster(plan.steady.job, plan.supply, plan.steady.pace)
  }
}

// How much of the road is paved, if it has to open.
pub fn tonight_line(plan: Plan) -> Text? {
  job = plan.steady.job
  opens = words.clock(job.start, (try plan.opening).at)
  "Tonight: {job.length.with_commas()} m of {plan.road_m.with_commas()} m, to open at {opens}."
}

// Lines to go under the road's, if any trucks are on offer.
fn hire_lines(hiring: Hiring) -> Text {
  if hiring.offered == 0 { return "" }
  var lines =
    "\nHire:    {hiring.hired.with_commas()} of the {hiring.offered.with_commas()} on offer."
  for choice in hiring.choices {
    part = "{choice.length.with_commas()} m at {words.speed_in_full(choice.speed)}"
    cold = "{choice.cold.with_commas()} of {choice.patches.with_commas()} cold"
    lines.add("\n         With {choice.hired.with_commas()}: {part}, {cold}.")
  }

  lines
}

// A line to go above the supply's, if the last load is too small or had to be made up.
fn last_line(night: Night) -> Text {
  claim if sends_too_small_a_load(night) { result.contains(", under the minimum of ") }

  min_kg = night.job.min_load_kg() else return ""
  last_kg = night.trips[night.trips.size - 1].load.kg
  line = "\nLast:    {words.tonnes(last_kg)} t"
  if last_kg < min_kg {
    return "{line}, under the minimum of {words.tonnes(min_kg)} t."
  }

  added_kg = last_load.made_up_by_kg(night.trips, night.job)
  if added_kg == 0 {
    ""
  } else {
    "{line}, with {words.tonnes(added_kg)} t from the load before."
  }
}

fn rolling_plan(night: Night) -> Text {
  shares = night.shifts.map(shift => {
    passes = shift.roller.pattern.size.with_noun("pass", "passes")
    "roller {shift.roller.number} makes {passes}"
  })

  "{night.lanes.size.with_noun("lane", "lanes")}; on each stretch, {shares.join(", ")}"
}

pub fn outcome(night: Night) -> Text {
  stopped_for = words.minutes(night.stops.sum(stop => stop.until - stop.from))
  stops = if night.stops.is_empty() {
    "No stops"
  } else {
    "{night.stops.size.with_noun("stop", "stops")}, for {stopped_for}"
  }

  cold = if night.cold.is_empty() {
    "No cold patches"
  } else {
    "{night.cold.size.with_commas()} of {night.patch_count().with_noun("patch", "patches")} left cold"
  }

  "{stops}. {cold}. Laid by {words.clock(night.job.start, night.laid_at())}."
}

// A line to go under the outcome, if any patches went cold.
fn why_cold(night: Night) -> Text {
  if night.cold.is_empty() { return "" }
  var causes = List<Text>()
  for cause in Cause.all {
    count = night.count_cold(cause)
    if count > 0 { causes.push("{count.with_commas()} {cause.description}") }
  }

  "\n         Why cold: {causes.join(", ")}."
}

// A night's last line, if the road has to open.
fn readiness(night: Night, opening: Opening?) -> Text {
  due = opening else return ""
  "\n         Ready for traffic by {words.clock_rounded_up(night.job.start, due.ready_at(night))}."
}
