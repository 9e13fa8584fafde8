// Chooses how many of the trucks on offer to hire.
import ./job { Job, Speed, Tonnes }
import ./night { Night }
import ./opening { Opening }
import ./plan { Plan }
import ./words

// Tonight's steady night in brief, with the first `hired` trucks on offer.
pub data Choice { hired: Int, length: Int, speed: Speed, cold: Int, patches: Int }

pub data Hiring {
  offered: Int = 0,
  hired: Int = 0,
  choices: List<Choice> = [],  // Those that weren't left out, fewest trucks first.
}

// Returns the best choice's plan, or none if every choice is left out.
pub fn choose(job: Job, offer: [Tonnes], opening: Opening?) -> (Plan, Hiring)? {
  var choices = List<Choice>(), best: (Plan, Choice)? = none
  for hired in 0..offer.size + 1 {
    plan = plan_with(job, offer[..hired], opening) else continue
    choice = Choice.of(plan.steady, hired)
    choices.push(choice)
    if best is some((_, kept)) and not choice.beats(kept) { continue }
    best = (plan, choice)
  }

  (taken, chosen) = try best
  (taken, Hiring { offered: offer.size, hired: chosen.hired, choices })
}

// Returns none if no part is ready in time, or a hired truck would carry no load.
fn plan_with(job: Job, hired: [Tonnes], opening: Opening?) -> Plan? {
  plan = try Plan.tonight(job.with_more_trucks(hired), opening)
  loaded = Set.of(plan.steady.trips.map(trip => Int(trip.load.truck)))
  for index in 0..hired.size {
    if not loaded.has(job.trucks.sizes.size + index) { return none }
  }

  plan
}

fn Choice.of(steady: Night, hired: Int) -> Choice {
  Choice {
    hired,
    length: steady.job.length,
    speed: words.shown_speed(steady.job, steady.pace),
    cold: steady.cold.size,
    patches: steady.patch_count(),
  }
}

fn Choice.beats(self, other: Choice) -> Bool {
  (@cold_percent(), -@length, @hired) < (other.cold_percent(), -other.length, other.hired)
}

// It's rounded down, so that a stray patch hires no truck.
fn Choice.cold_percent(self) -> Int { @cold * 100 / @patches }
