// When the road has to reopen, and how much of it can be ready for traffic by then.
import time { TimeOfDay }
import ./mat
import ./night { Night }
import ./units { Micros, hour, minute }
import ./words

pub type ClearMinutes = Int where 0 <= it <= 240

pub data Opening {
  at: Micros,
  clear: ClearMinutes,  // For hardening and lifting the cones.
}

// The first time after the start that a watch shows `open`.
pub fn Opening.new(start: TimeOfDay, open: TimeOfDay, clear: ClearMinutes) -> Opening {
  wait = words.since_midnight(open) - words.since_midnight(start)
  Opening { at: if wait > 0 { wait } else { wait + 24 * hour }, clear }
}

pub fn Opening.ready_at(self, night: Night) -> Micros {
  max(night.rolled_at(), mat.cooled_at(night.job, night.trips)) + @clear * minute
}
