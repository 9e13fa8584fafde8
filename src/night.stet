// All that happens in one night, with the paver at one pace.
import ./haulage { Stop, Trip }
import ./job { Job }
import ./lanes { Lane }
import ./last_load
import ./mat { Row }
import ./patches { Cause, Patch }
import ./roller { passes_in, share_passes, share_the_work }
import ./rolling { Pass, Shift }
import ./units { Micros, Pace }

// The claims here hold of every night, steady or hurried, since only this module can make one.
pub type Night {
  pub readonly job: Job,
  pub readonly pace: Pace,
  pub readonly trips: List<Trip>,
  pub readonly stops: List<Stop>,
  pub readonly rows: List<Row>,
  pub readonly lanes: List<Lane>,
  pub readonly shifts: List<Shift>,
  pub readonly cold: List<Patch>,
}
  claim haulage.is_schedule_of(@trips, @job, @pace)
  claim last_load.carry_the_loads(@trips, @job)
  claim haulage.are_the_stops(@stops, @trips)
  claim mat.cover_the_road(@rows, @job)
  claim mat.are_laid_in_turn(@rows)
  claim every row in @rows { mat.is_timed_truly(row, @job, @pace, @trips) }
  claim lanes.cover_the_mat(@lanes, @job)
  claim share_the_work(@shifts.map(shift => shift.roller), @job, @lanes.size)
  claim every shift in @shifts { rolling.is_driven_truly(shift, @rows) }
  claim rolling.never_collide(@shifts, @rows)
  claim rolling.last_roller_ends_last(@shifts, @rows)
  claim rolling.never_idle(@shifts, @rows)
  claim rolling.take_all_thats_free(@shifts, @rows)
  claim is_marked_truly(self)
  claim patches.lists_each_once(@cold)

pub fn Night.new(job: Job, pace: Pace, take trips: List<Trip>) -> Night {
  proved require haulage.is_schedule_of(trips, job, pace), last_load.carry_the_loads(trips, job)
  claim result.job == job and result.pace == pace and result.trips == old trips
  claim never_stops(result) == haulage.never_wait(old trips)

  rows = mat.lay_rows(job, pace, trips)
  roller_lanes = lanes.plan_lanes(job)
  shifts = rolling.plan_shifts(rows, share_passes(job, roller_lanes.size))
  stops = haulage.find_stops(trips)
  cold = patches.find_cold_patches(rows, roller_lanes.size, all_passes(shifts), job.passes)
  Night { job, pace, trips, stops, rows, lanes: roller_lanes, shifts, cold }
}

// The night with the loads that suit this pace.
pub fn Night.with_own_loads(job: Job, pace: Pace) -> Night {
  claim result.job == job and result.pace == pace
  claim if haulage.can_keep_up(job, pace) { never_stops(result) }
  claim heeds_the_minimum(result)

  Night(job, pace, last_load.choose_trips(job, pace))
}

// The same job and loads at another pace, whether or not they suit it.
pub fn Night.at_pace(self, pace: Pace) -> Night {
  claim result.job == @job and result.pace == pace
  claim result.trips.map(trip => trip.load) == @trips.map(trip => trip.load)

  Night(@job, pace, haulage.schedule(@job, pace, @trips.map(trip => trip.load)))
}

// The paver never waits for a load, and no stop is reported.
pub spec fn never_stops(night: Night) -> Bool {
  night.stops.is_empty() and haulage.never_wait(night.trips)
}

pub spec fn sends_too_small_a_load(night: Night) -> Bool {
  last_load.send_too_small_a_load(night.trips, night.job)
}

pub spec fn heeds_the_minimum(night: Night) -> Bool {
  last_load.heed_the_minimum(night.trips, night.job, night.pace)
}

// A patch is marked exactly when it cools before the working rollers have given it its passes.
spec fn is_marked_truly(night: Night) -> Bool {
  patches.marks_just_the_cold(
    night.cold,
    night.rows,
    night.lanes.size,
    night.shifts.flat_map(shift => shift.passes),
    night.job.passes,
  )
}

// A patch is never marked because its passes weren't planned, but only because they came too late.
pub proof fn every_patch_is_rolled(night: Night, row: Int, lane: Int) {
  require 0 <= row < night.rows.size, 0 <= lane < night.lanes.size
  claim rolling.passes_over(night.shifts.flat_map(shift => shift.passes), row, lane)
    >= night.job.passes

  shifts_add_up(night.shifts, night.rows, row, lane)
}

proof fn shifts_add_up(shifts: [Shift], rows: [Row], row: Int, lane: Int) {
  require 0 <= row < rows.size, every shift in shifts { rolling.is_driven_truly(shift, rows) }
  claim rolling.passes_over(shifts.flat_map(shift => shift.passes), row, lane)
    == passes_in(shifts.map(shift => shift.roller), lane)

  if shifts.size > 0 { shifts_add_up(shifts[..shifts.size - 1], rows, row, lane) }
}

fn all_passes(shifts: [Shift]) -> List<Pass> { shifts.flat_map(shift => shift.passes) }

pub fn Night.patch_count(self) -> Int { @rows.size * @lanes.size }

pub fn Night.laid_at(self) -> Micros { @trips[@trips.size - 1].laid_at }

pub fn Night.rolled_at(self) -> Micros {
  claim last_pass_ends_at(self, result)

  @shifts[@shifts.size - 1].cleared_at[@rows.size - 1]
}

pub spec fn last_pass_ends_at(night: Night, at: Micros) -> Bool {
  every shift in night.shifts {
    every pass in shift.passes { rolling.finishes_at(pass) <= at }
  }
    and any shift in night.shifts {
      any pass in shift.passes { rolling.finishes_at(pass) == at }
    }
}

pub fn Night.count_cold(self, cause: Cause) -> Int {
  claim result == @cold.count(patch => has_cause(@rows[patch.row], @rows, cause))

  @cold.count(patch => patches.cause_of(patch, @rows) == cause)
}

// A patch is left warm if it's still warm once the paver has finished all of the road up to 5 m
// beyond it.
spec fn has_cause(row: Row, rows: [Row], cause: Cause) -> Bool {
  is_laid_warm = row.laying_at < row.cold_at
  is_left_warm = every other in rows { other.from_m >= row.to_m + 5 or other.laid_at < row.cold_at }
  match cause {
    :laid_cold => not is_laid_warm
    :too_near => is_laid_warm and not is_left_warm
    :rolled_late => is_laid_warm and is_left_warm
  }
}

pub proof fn causes_add_up(night: Night) {
  claim Cause.all.sum(cause => night.count_cold(cause)) == night.cold.size
}

// The rollers are only excused if no roller that kept behind the paver could have given the patch
// even one warm pass.
pub proof fn no_roller_could_have_helped(night: Night, patch: Patch, any_shift: Shift) {
  require night.cold.has(patch), patches.cause_of(patch, night.rows) != :rolled_late
  require rolling.stays_behind_the_paver(any_shift, night.rows)
  claim every pass in any_shift.passes {
    pass.micros_per_meter < 0 or not patches.is_warm_pass(pass, night.rows, patch.row, patch.lane)
  }
}
