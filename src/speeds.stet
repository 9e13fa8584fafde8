// The rollers' speeds, as --rollers lists them.
import ./number_list
import ./units { Tenths }

// The help can't find a list's range, so the comment on --rollers repeats this one. A test in
// command/options.tests holds it to that.
const least_kmh = 0.5
const most_kmh = 20

type RollerSpeed = Tenths where least_kmh <= it <= most_kmh

// They're in the order that the rollers follow the paver.
pub data Speeds { speeds: List<RollerSpeed> } where speeds.size > 0

pub Speeds is Shown {
  fn text(self) -> Text { number_list.write(@speeds.map(speed => Tenths(speed))) }
}

pub Speeds is FromText {
  misfit = "must be speeds from {least_kmh} to {most_kmh} km/h, such as 4.5,4"

  fn read(text: Str) -> Speeds? {
    Speeds { speeds: try number_list.read(text, speed => RollerSpeed.of(speed)) }
  }
}

test "speeds read back as they print" (speeds: Speeds) { expect Speeds.read("{speeds}") == speeds }
