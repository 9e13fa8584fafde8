// Where things are in the overhead view, in pixels, and their colors.
import /src/job { Job }
import /src/units { Micros, second }

pub const view_width = 1160.0
pub const view_height = 196.0

// The view follows the paver, so its screed stays in one place.
pub const screed_x = 660.0
pub const pixels_per_meter = 5.0

// Every mat is drawn equally wide, so that its lanes can be seen.
pub const mat_y = 94.0
pub const mat_height = 72.0

// A machine takes this long to drive off the end of the mat.
pub const pull_off_time = 30 * second

pub const background: Literal = "#0d1220"
pub const hot: Literal = "#ff7a12"
pub const cooled: Literal = "#787b83"
pub const cold_blue: Literal = "#2f9bff"
pub const unpaved: Literal = "#2b2926"
pub const machine_yellow: Literal = "#ffd23f"

pub fn along(meters: Int) -> F64 { F64(meters) * pixels_per_meter }

pub fn across(job: Job, centimeters: Int) -> F64 {
  mat_height * F64(centimeters) / F64(job.width.units)
}

// How far along the road the screed is, once it has laid this much.
pub fn along_after(job: Job, laid_kg: Int) -> F64 {
  along(job.length) * F64(laid_kg) / F64(job.total_kg())
}

// How orange asphalt is, from 1 at the plant to 0 when it's too cold to roll. The square root keeps
// it plainly orange for as long as there's time to roll it.
pub fn glow(job: Job, warmth_left: Micros) -> F64 {
  (F64(max(warmth_left, 0)) / F64(job.warm_time())).sqrt()
}
