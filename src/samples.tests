// The jobs that the tests draw, and the nights and openings that they make of them.
import ./fleet { Fleet }
import ./haulage
import ./job { Job }
import ./last_load
import ./loads { plain_loads }
import ./night { Night }
import ./opening { Opening }
import ./pacing
import ./speeds { Speeds }
import ./units { Hundredths, Pace, Tenths, minute }

// A night whose last load is left as it falls.
pub fn plain_night(job: Job, pace: Pace) -> Night {
  Night(job, pace, haulage.schedule(job, pace, plain_loads(job)))
}

// A night whose last load is made up if it's too small, even if that stops the paver.
pub fn made_up_night(job: Job, pace: Pace) -> Night {
  trips = last_load.made_up_trips(job, pace) else return plain_night(job, pace)
  Night(job, pace, trips)
}

// The night at this percentage of the fastest speed that the job's limits allow.
pub fn night_at_percent(job: Job, percent: Int) -> Night {
  made_up_night(job, pacing.sustained_pace(job) * 100 / percent)
}

// An opening this many minutes before the job's whole road would be ready.
pub fn opening_short_by(job: Job, minutes: Int) -> Opening {
  ready_at = Opening { at: 0, clear: 0 }.ready_at(pacing.steady_night(job))
  Opening { at: ready_at - minutes * minute, clear: 0 }
}

pub fn fleet_of(count: Size) -> Fleet { Fleet { sizes: List.filled(count, 20) } }

type ShortLength = Int where 1 <= it <= 120
type AnyHaste = Int where 100 <= it <= 1000

// Any job, on a road that's short enough for a slow model, at up to ten times its steady speed.
pub data Sample { any_job: Job, length: ShortLength, haste_percent: AnyHaste }

pub fn Sample.job(self) -> Job { Job { ..@any_job, length: @length } }
pub fn Sample.night(self) -> Night { night_at_percent(@job(), @haste_percent) }

type Length = Int where 1 <= it <= 150
type WidthCm = Int where 100 <= it <= 500
type TruckTonnes = Int where 8 <= it <= 25
type Trucks = List<TruckTonnes> where 1 <= it.size <= 4
type Haul = Int where 1 <= it <= 40
type MinLoad = Tenths where 0.1 <= it <= 4
type Hopper = Int where 2 <= it <= 15
type Cooling = Int where 2 <= it <= 12
type Passes = Int where 1 <= it <= 4
type FewRollers = Speeds where it.speeds.size <= 3

// An everyday job, so that its nights often have some stops, and some cold patches among warm ones.
pub data Everyday {
  length: Length,
  width_cm: WidthCm,
  trucks: Trucks,
  haul: Haul,
  min_load: MinLoad? = none,
  hopper: Hopper,
  cooling: Cooling,
  passes: Passes,
  rollers: FewRollers,
}

// The percentage of its speed at which an everyday job is hurried.
pub type EverydayHaste = Int where 101 <= it <= 500

pub fn Everyday.job(self) -> Job {
  Job {
    length: @length,
    width: Hundredths.units(@width_cm),
    trucks: Fleet { sizes: @trucks.map(tonnes => Tenths.units(tonnes * 10)) },
    haul: @haul,
    min_load: @min_load,
    hopper: Tenths.units(@hopper * 10),
    cooling: Hundredths.units(@cooling * 100),
    passes: @passes,
    rollers: @rollers,
  }
}

// With no minutes in hand and a minimum of half a truck, a last load often can't be made up.
pub fn Everyday.tight_job(self) -> Job {
  job = @job()
  Job { ..job, early: 0, min_load: Tenths.units(job.trucks.smallest_kg() / 200) }
}

type FewTrucks = Int where 1 <= it <= 10
type UsualCooling = Int where 3 <= it <= 9
type FewPasses = Int where 1 <= it <= 5
type SeveralRollers = Speeds where it.speeds.size <= 6

// A job on which the rollers matter. On most others, all of the patches go cold or none do.
pub data CloseCall {
  length: ShortLength,
  trucks: FewTrucks,
  cooling: UsualCooling,
  passes: FewPasses,
  rollers: SeveralRollers,
}

pub fn CloseCall.job(self) -> Job {
  Job {
    length: @length,
    trucks: fleet_of(@trucks),
    cooling: Hundredths.units(@cooling * 100),
    passes: @passes,
    rollers: @rollers,
  }
}
