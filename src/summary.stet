// The few lines that tell the foreman what was planned.
import ./haulage
import ./night { Night }
import ./pacing
import ./words

pub fn summary(steady: Night) -> Text {
  job = steady.job
  """
    Road:    {words.road(job)}, takes {words.tonnes(job.total_kg())} t in {steady.trips.size.with_noun("load", "loads")}.
    Supply:  on average, enough for {words.speed(job, haulage.supply_pace(job))}.
    Rolling: {rolling_plan(steady)}.
    Steady:  {words.speed(job, steady.pace)}, limited by {pacing.tightest_limit(job).description}.
    """
}

fn rolling_plan(night: Night) -> Text {
  shares = night.shifts.map(shift => {
    passes = shift.roller.pattern.size.with_noun("pass", "passes")
    "roller {shift.roller.number} makes {passes}"
  })

  "{night.lanes.size.with_noun("lane", "lanes")}; on each stretch, {shares.join(", ")}"
}
