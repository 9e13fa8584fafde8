// Generated nights for the tests of several modules.
import ./haulage
import ./job { Job }
import ./last_load
import ./loads { plain_loads }
import ./night { Night }
import ./pacing
import ./units { Pace }

// A night whose last load is left as it falls.
pub fn plain_night(job: Job, pace: Pace) -> Night {
  Night(job, pace, haulage.schedule(job, pace, plain_loads(job)))
}

// A night whose last load is made up if it's too small, even if that stops the paver.
pub fn made_up_night(job: Job, pace: Pace) -> Night {
  trips = last_load.made_up_trips(job, pace) else return plain_night(job, pace)
  Night(job, pace, trips)
}

type ShortLength = Int where 1 <= it <= 120
type Haste = Int where 100 <= it <= 1000

// Any job, on a road that's short enough for a slow model, at up to ten times its steady speed.
pub data Sample { job: Job, length: ShortLength, haste_percent: Haste }

pub fn Sample.night(self) -> Night {
  job = Job { ..@job, length: @length }
  made_up_night(job, pacing.sustained_pace(job) * 100 / @haste_percent)
}
