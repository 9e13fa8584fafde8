// The trucks, as --trucks and --hire list them.
import ./number_list
import ./units { Tenths }

// The help can't find a list's range, so the comments on --trucks and --hire repeat this one. A
// test in command/options.tests holds them to it.
const least_tonnes = 1
const most_tonnes = 100

pub type Tonnes = Tenths where least_tonnes <= it <= most_tonnes
pub type MinLoad = Tenths where 0.1 <= it <= 50

// The trucks, in the order that they take turns.
pub data Fleet { sizes: List<Tonnes> } where sizes.size > 0

pub Fleet is Shown {
  fn text(self) -> Text { number_list.write(@sizes.map(size => Tenths(size))) }
}

pub Fleet is FromText {
  misfit = "must be sizes from {least_tonnes} to {most_tonnes} tonnes, such as 20,20,18.5"

  fn read(text: Str) -> Fleet? {
    Fleet { sizes: try number_list.read(text, size => Tonnes.of(size)) }
  }
}

pub type TruckKg = Int where 1000 <= it <= 100_000

pub fn Fleet.sizes_kg(self) -> List<TruckKg> { @sizes.map(size => TruckKg(size.units * 100)) }

pub fn Fleet.total_kg(self) -> Int {
  claim result == @sizes.sum(size => size.units * 100)

  @sizes_kg().sum()
}

pub fn Fleet.smallest_kg(self) -> TruckKg { @sizes_kg().min() else panic("a fleet has a truck") }
pub fn Fleet.largest_kg(self) -> TruckKg { @sizes_kg().max() else panic("a fleet has a truck") }

// Any of these trucks could make up the next one's load, and still carry the minimum itself. It
// gives up almost a whole minimum if that load is tiny, so it has to hold two.
pub fn Fleet.can_make_up(self, min_load: MinLoad?) -> Bool {
  least = min_load else return true
  @sizes.all(size => least * 2 <= size)
}

test "a fleet is a list of sizes" {
  expect Fleet.read("20,18.5")?.sizes_kg() == [20_000, 18_500]
  expect Fleet.read(each("", "20,", "20,x", "0.9", "100.1", "-20", "18.55")) is none
}

test "a fleet reads back as it prints" (fleet: Fleet) { expect Fleet.read("{fleet}") == fleet }
