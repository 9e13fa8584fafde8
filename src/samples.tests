// Generated nights for the tests of several modules.
import ./job { Job }
import ./night { Night }
import ./pacing

type ShortLength = Int where 1 <= it <= 120
type Haste = Int where 100 <= it <= 1000

// Any job, on a road that's short enough for a slow model, at up to ten times its steady speed.
pub data Sample { job: Job, length: ShortLength, haste_percent: Haste }

pub fn Sample.night(self) -> Night {
  job = Job { ..@job, length: @length }
  Night(job, pacing.sustained_pace(job) * 100 / @haste_percent)
}
