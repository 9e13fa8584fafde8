// What the foreman enters. Each field is an option of the command.
//
// The ranges are far wider than any real job needs. They catch a number that's given in the wrong
// unit, and keep the arithmetic exact.
import cli
import time
import ./fleet { Fleet, MinLoad, Tonnes }
import ./speeds { Speeds }
import ./units { Hundredths, Micros, Pace, Speed, hour, minute }

type Length = Int where 1 <= it <= 20_000
type Width = Hundredths where 0.5 <= it <= 16
type Thickness = Int where 10 <= it <= 300
type Density = Int where 1000 <= it <= 3000
type Haul = Int where 1 <= it <= 360
type Early = Int where 0 <= it <= 60
type PlantRate = Int where 10 <= it <= 2000
type Celsius = Int where 20 <= it <= 250
type Cooling = Hundredths where 0.01 <= it <= 50
type Drum = Hundredths where 0.5 <= it <= 3
type Overlap = Hundredths where 0.01 <= it <= 1.5
type Passes = Int where 1 <= it <= 20
pub type PaverSpeed = Speed where 0.001 <= it <= 100

const nine_at_night = time.TimeOfDay { hour: 21, minute: 0, second: 0, ms: 0 }

pub data Job {
  length: Length = 800,       // length of the road, in meters
  width: Width = 3.7,         // width of the mat, in meters
  thickness: Thickness = 50,  // thickness of the rolled mat, in millimeters
  density: Density = 2400,    // of the rolled mat, in kilograms per cubic meter
  // what each truck carries, in tonnes (1 to 100)
  trucks: Fleet = Fleet { sizes: [20, 20, 20, 20, 18, 18] },
  haul: Haul = 20,  // the drive from the plant to the paver, in minutes each way
  early: Early = 7,  // minutes that each truck is timed to have in hand
  plant: PlantRate = 300,  // tonnes an hour that the plant can load
  min_load: MinLoad? = none,  // the least that the plant will load, in tonnes
  hopper: Tonnes = 8,  // what the paver's hopper holds, in tonnes
  start: time.TimeOfDay = nine_at_night,  // when the first truck starts to load
  cooling: Cooling = 3.5,  // degrees Celsius that the mat loses each minute
  mix_temp: Celsius = 150,  // of the mix as it leaves the plant
  min_temp: Celsius = 80,  // below which rolling does no good
  // each roller's speed, in kilometers an hour (0.5 to 20)
  rollers: Speeds = Speeds { speeds: [4.5, 4] },
  drum: Drum = 1.7,         // width of a roller's drum, in meters
  overlap: Overlap = 0.15,  // the least overlap between roller lanes, in meters
  passes: Passes = 4,       // roller passes that each patch needs while it's warm
}
  where min_temp < mix_temp, "--min-temp must be below --mix-temp",
    overlap * 2 <= drum, "--overlap can't be more than half of --drum",
    // Making up a last load relies on this. Options, in main.stet, asks it of the trucks on offer.
    trucks.can_make_up(min_load), "--min-load can't be more than half of the smallest truck"

pub Job is cli.Cli {
  length as "--length M",
  width as "--width M",
  thickness as "--thickness MM",
  density as "--density KG",
  trucks as "--trucks T,T,...",
  haul as "--haul MIN",
  early as "--early MIN",
  plant as "--plant TPH",
  min_load as "--min-load T",
  hopper as "--hopper T",
  start as "--start HH:MM",
  cooling as "--cooling C",
  mix_temp as "--mix-temp C",
  min_temp as "--min-temp C",
  rollers as "--rollers KMH,KMH,...",
  drum as "--drum M",
  overlap as "--overlap M"
}

// The asphalt that the road takes, rounded up to a whole kilogram.
pub fn Job.total_kg(self) -> Int {
  // Meters by centimeters by millimeters gives the volume in 100,000ths of a cubic meter.
  spec volume = @length * @width.units * @thickness
  claim (result - 1) * 100_000 < volume * @density <= result * 100_000

  (@length * @width.units * @thickness * @density).ceil_div(100 * 1000)
}

// At this pace the road is laid no later than it would be at this many meters a minute.
pub spec fn Job.can_reach(self, pace: Int, speed: Speed) -> Bool {
  @total_kg() * pace * speed.units <= @length * 60_000_000 * 1000
}

// The paver's speed in meters a minute, rounded down.
pub fn Job.speed_at(self, pace: Pace) -> Speed {
  claim result >= 0
  claim every speed: Speed { @can_reach(pace, speed) == (speed <= result) }

  Speed.units(@length * minute * 1000 / (@total_kg() * pace))
}

pub fn Job.pace_at(self, speed: PaverSpeed) -> Pace {
  claim every pace: Int { @can_reach(pace, speed) == (pace <= result) }

  @length * minute * 1000 / (@total_kg() * speed.units)
}

pub fn Job.min_load_kg(self) -> Int? { (try @min_load).units * 100 }
pub fn Job.hopper_kg(self) -> Int { @hopper.units * 100 }
pub fn Job.haul_time(self) -> Micros { @haul * minute }
pub fn Job.early_time(self) -> Micros { @early * minute }

// The fastest pace at which the plant loads no more than its tonnes an hour.
pub fn Job.plant_pace(self) -> Pace {
  claim every pace: Int { (pace * @plant * 1000 >= 3_600_000_000) == (pace >= result) }

  hour.ceil_div(@plant * 1000)
}

// How long asphalt that came straight from the plant would stay warm enough to roll.
pub fn Job.warm_time(self) -> Micros { (@mix_temp - @min_temp) * 100 * minute / @cooling.units }

// The same job, with the rest of the rollers dropped from the end of the list.
pub fn Job.with_first_rollers(self, count: Int) -> Job {
  require 1 <= count <= @rollers.speeds.size
  claim result.rollers.speeds == @rollers.speeds[..count]
  claim Job { ..result, rollers: @rollers } == self

  Job { ..self, rollers: Speeds { speeds: @rollers.speeds[..count] } }
}

// The same job, on just the start of its road.
pub fn Job.with_first_meters(self, meters: Int) -> Job {
  require 1 <= meters <= @length
  claim result.length == meters and Job { ..result, length: @length } == self
  claim result.total_kg() <= @total_kg()

  Job { ..self, length: meters }
}

// The same job, with these trucks at the end of its fleet.
pub fn Job.with_more_trucks(self, sizes: [Tonnes]) -> Job {
  claim result.trucks.sizes == @trucks.sizes + sizes and Job { ..result, trucks: @trucks } == self

  Job { ..self, trucks: Fleet { sizes: @trucks.sizes + sizes } }
}

expect Job { length: 100, width: 4, thickness: 50, density: 2400 }.total_kg() == 48_000
expect Job { length: 1, width: 0.55, thickness: 10, density: 1000 }.total_kg() == 6
