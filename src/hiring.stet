// Chooses how many of the trucks on offer to hire.
import ./fleet { Tonnes }
import ./job { Job }
import ./night { Night }
import ./opening { Opening }
import ./pacing
import ./plan { Plan }
import ./units { Speed }
import ./words

// Tonight's steady night in brief, with the first `hired` trucks on offer.
pub data Choice { hired: Int, length: Int, speed: Speed, cold: Int, patches: Int }

pub data Hiring {
  offered: Int = 0,
  hired: Int = 0,
  choices: List<Choice> = [],  // Those that weren't left out, fewest trucks first.
}

// Returns the best choice's plan, or none if every choice is left out.
pub fn choose(job: Job, offer: [Tonnes], opening: Opening?) -> (Plan, Hiring)? {
  // The plan is that of one of the choices.
  claim if result is some((plan, hiring)) {
    hiring.offered == offer.size
      and 0 <= hiring.hired <= offer.size
      and plan_with(job, offer[..hiring.hired], opening) returns _
      and plan_with(job, offer[..hiring.hired], opening) == plan
  }

  // Every choice that isn't left out is listed, and none beats the one that's taken.
  claim every count in 0..offer.size + 1 {
    if plan_with(job, offer[..count], opening) returns some(other) {
      result is some((plan, hiring))
        and hiring.choices.has(Choice.of(other.steady, count))
        and is_no_worse(plan.steady, hiring.hired, other.steady, count)
    }
  }

  // Nothing else is listed, and the fewest trucks come first.
  claim if result is some((_, hiring)) {
    every choice in hiring.choices { is_on_offer(choice, job, offer, opening) }
      and every index in 1..hiring.choices.size {
        hiring.choices[index - 1].hired < hiring.choices[index].hired
      }
  }

  var choices = List<Choice>(), best: (Plan, Choice)? = none
  for hired in 0..offer.size + 1 {
    invariant if best is some((plan, kept)) {
      0 <= kept.hired < hired
        and plan_with(job, offer[..kept.hired], opening) returns _
        and plan_with(job, offer[..kept.hired], opening) == plan
        and kept == Choice.of(plan.steady, kept.hired)
    }

    invariant every count in 0..hired {
      if plan_with(job, offer[..count], opening) returns some(other) {
        Choice.of(other.steady, count) returns _ and choices.has(Choice.of(other.steady, count))
      }
    }

    invariant every listed in choices { best is some((_, kept)) and not listed.beats(kept) }
    invariant every listed in choices {
      listed.hired < hired and is_on_offer(listed, job, offer, opening)
    }

    plan = plan_with(job, offer[..hired], opening) else continue
    choice = Choice.of(plan.steady, hired)
    choices.push(choice)
    if best is some((_, kept)) and not choice.beats(kept) { continue }
    best = (plan, choice)
  }

  (taken, chosen) = try best
  (taken, Hiring { offered: offer.size, hired: chosen.hired, choices })
}

spec fn is_on_offer(choice: Choice, job: Job, offer: [Tonnes], opening: Opening?) -> Bool {
  0 <= choice.hired <= offer.size
    and plan_with(job, offer[..choice.hired], opening) returns _
    and plan_with(job, offer[..choice.hired], opening) is some(plan)
    and choice == Choice.of(plan.steady, choice.hired)
}

// It has a lower whole percent of cold patches, or else a longer part, or else no more trucks.
spec fn is_no_worse(night: Night, hired: Int, other: Night, other_hired: Int) -> Bool {
  (whole_percent_cold(night), other.job.length, hired)
    <= (whole_percent_cold(other), night.job.length, other_hired)
}

spec fn whole_percent_cold(night: Night) -> Int {
  opaque
  100 * night.cold.size / (night.rows.size * night.lanes.size)
}

// Returns none if no part is ready in time, or a hired truck would carry no load.
fn plan_with(job: Job, hired: [Tonnes], opening: Opening?) -> Plan? {
  claim if Plan.tonight(job.with_more_trucks(hired), opening) returns tonight {
    result
      == if tonight is some(plan) and all_carry_a_load(plan.steady, job.trucks.sizes.size) {
        tonight
      } else {
        none
      }
  }

  plan = try Plan.tonight(job.with_more_trucks(hired), opening)
  if leaves_a_truck_idle(plan.steady, job.trucks.sizes.size) { return none }
  plan
}

fn leaves_a_truck_idle(night: Night, first: Int) -> Bool {
  claim result != all_carry_a_load(night, first)

  loaded = Set.of(night.trips.map(trip => Int(trip.load.truck)))
  for truck in first..night.job.trucks.sizes.size {
    if not loaded.has(truck) { return true }
  }

  false
}

// Each truck from this place in the fleet to its end.
spec fn all_carry_a_load(night: Night, first: Int) -> Bool {
  every truck in first..night.job.trucks.sizes.size {
    any trip in night.trips { trip.load.truck == truck }
  }
}

fn Choice.of(steady: Night, hired: Int) -> Choice {
  claim result.hired == hired and result.length == steady.job.length
  claim result.patches > 0 and result.cold_percent() == whole_percent_cold(steady)

  Choice {
    hired,
    length: steady.job.length,
    speed: words.shown_speed(steady.job, steady.pace),
    cold: steady.cold.size,
    patches: steady.patch_count(),
  }
}

fn Choice.beats(self, other: Choice) -> Bool {
  (@cold_percent(), -@length, @hired) < (other.cold_percent(), -other.length, other.hired)
}

// It's rounded down, so that a stray patch hires no truck.
fn Choice.cold_percent(self) -> Int { @cold * 100 / @patches }

// Whatever is hired, the road opens on time, and no truck is paid to stand idle.
pub proof fn road_opens_on_time_with_no_idle_hire(job: Job, offer: [Tonnes], opening: Opening?) {
  claim if choose(job, offer, opening) returns some((plan, hiring)) {
    plan.steady.job.trucks.sizes == job.trucks.sizes + offer[..hiring.hired]
      and all_carry_a_load(plan.steady, job.trucks.sizes.size)
      and if opening is some(due) { due.ready_at(plan.steady) <= due.at }
  }
}

// With nothing on offer and no opening, the plan is the steady night of the whole job.
pub proof fn no_offer_or_opening_gives_the_steady_night(job: Job, offer: [Tonnes]) {
  require offer.is_empty()
  claim if choose(job, offer, none) returns chosen and plan_with(job, offer[..0], none) returns _ {
    chosen is some((plan, _)) and plan.steady == pacing.steady_night(job)
  }

  prove identical(job.with_more_trucks(offer[..0]), job)
}
