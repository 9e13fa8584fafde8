// The plan is worked out in whole kilograms and microseconds, so its sums are exact.

// Microseconds. A time is counted from when the first truck starts to load.
pub type Micros = Int

pub const second = 1_000_000
pub const minute = 60 * second
pub const hour = 60 * minute

// The microseconds that it takes to handle one kilogram. A larger pace is slower.
pub type Pace = Int where it >= 1

// The decimals that the foreman enters and reads. A speed is in meters a minute.
pub type Tenths = Decimal(1)
pub type Hundredths = Decimal(2)
pub type Speed = Decimal(3)
