// The stock bar, the hopper and the trucks' beds all show what the ledger says.
import /src/last_load { made_up_by_kg }
import /src/ledger
import /src/night { Night }
import /src/samples { Everyday }
import /src/speeds { Speeds }
import /src/units { Micros }
import ./layout { cooled, hot, machine_yellow, unpaved }
import ./scenes { Panel, Scene, blink, eventful, hair, spread }
import ./viewer { Shape }

// These are partway through each thing that happens to a load, where the picture has no key.
fn telling_times(panel: Panel) -> List<Micros> {
  trips = panel.night.trips
  times = spread(List.filled_by(trips.size, index => index)).flat_map(index => {
    trip = trips[index]
    [
      trip.leaves_at - 2 * blink,
      (trip.leaves_at + 2 * trip.arrives_at) / 3,
      (trip.tipping_at + 2 * trip.emptied_at) / 3,
      (trip.emptied_at + 2 * trip.laid_at) / 3,
      trip.laid_at + 2 * blink,
    ]
  })

  times.filter(at => at >= panel.from).map(at => clear_of_departures(panel.night, at))
    + [panel.ended_at()]
}

// The stock jumps as a truck leaves, and the picture only gives that time to within a blink.
fn clear_of_departures(night: Night, at: Micros) -> Micros {
  var later = at
  while night.trips.any(trip => (trip.leaves_at - later).abs() < blink) { later += blink }
  later
}

fn is_as_tall(shape: Shape, pixels: F64) -> Bool {
  shape.tag == "rect" and shape.group == "" and (shape.area.height() - pixels).abs() < 1e-6
}

// The bar's parts overlap, so this measures how much of each color is left showing.
fn check_bar(night: Night, frame: [Shape], at: Micros) {
  parts = frame.filter(shape => is_as_tall(shape, 22))
  expect parts.map(part => part.fill) == [unpaved, hot, machine_yellow, cooled]
  expect parts.all(
    part => part.area.left == parts[0].area.left and part.area.top == parts[0].area.top
  )

  kg_a_pixel = F64(night.job.total_kg()) / parts[0].length
  (on_trucks, in_hopper) = (parts[1].length - parts[2].length, parts[2].length - parts[3].length)
  stock = ledger.stock_at(night, at)
  slack_kg = hair * kg_a_pixel + moved_in_a_blink(night)
  expect (on_trucks * kg_a_pixel - F64(stock.on_trucks_kg)).abs() < slack_kg
  expect (in_hopper * kg_a_pixel - F64(stock.in_hopper_kg)).abs() < slack_kg
  expect (parts[3].length * kg_a_pixel - F64(stock.on_road_kg)).abs() < slack_kg
}

// With a kilogram each for the ledger's rounding of what's tipped and what's laid.
fn moved_in_a_blink(night: Night) -> F64 { F64(blink) / F64(min(night.pace, 6000)) + 2 }

// Fullness is written to two places.
fn is_as_full(night: Night, share: F64, kg: Int, size_kg: Int) -> Bool {
  (share * F64(size_kg) - F64(kg)).abs() < 0.005 * F64(size_kg) + moved_in_a_blink(night)
}

fn check_hopper(night: Night, frame: [Shape], at: Micros) {
  heap = frame.first_where(shape => shape.fill == cooled and is_as_tall(shape, 46))
    else panic("no hopper")
  in_hopper_kg = ledger.stock_at(night, at).in_hopper_kg
  expect is_as_full(night, heap.length / 26, in_hopper_kg, night.job.hopper_kg())
}

// A truck's gray load is under its glow. One that's being filled is out of sight in the plant.
fn check_beds(night: Night, frame: [Shape], at: Micros) {
  heaps =
    frame.filter(shape => shape.fill == cooled and shape.group == "" and not is_as_tall(shape, 22))
  beds = heaps[1..]  // The first is in the hopper.
  sizes_kg = night.job.trucks.sizes_kg()
  expect beds.size == min(sizes_kg.size, night.trips.size)
  for truck, bed in beds {
    own = night.trips.filter(trip => trip.load.truck == truck)
    if own.any(trip => trip.loading_at <= at < trip.leaves_at) { continue }
    kg = own.sum(trip => ledger.stock_of_load(trip, at).on_trucks_kg)
    expect is_as_full(night, bed.length / 42, kg, sizes_kg[truck])
  }
}

fn check_stock(scene: Scene) {
  for panel in scene.panels() {
    for at in telling_times(panel) {
      frame = panel.frame(at)
      check_bar(panel.night, frame, at)
      check_hopper(panel.night, frame, at)
      check_beds(panel.night, frame, at)
    }
  }
}

test "the asphalt is drawn where the ledger says that it is" (scene: Scene) { check_stock(scene) }

test "an eventful night's asphalt is drawn where it is" { check_stock(eventful) }

test "the stock is drawn truly when one truck leaves at a telling time for another" {
  everyday = Everyday {
    length: 101,
    width_cm: 274,
    trucks: [23, 10, 24, 23],
    haul: 3,
    hopper: 3,
    cooling: 2,
    passes: 1,
    rollers: Speeds { speeds: [2.2] },
  }

  check_stock(Scene { everyday, haste_percent: 158, speedup: 1 })
}

test "a made-up last load is drawn as it's sent" {
  scene = Scene { ..eventful, everyday: Everyday { ..eventful.everyday, length: 60, min_load: 4 } }
  expect scene.panels().all(panel => made_up_by_kg(panel.night.trips, panel.night.job) == 3360)
  check_stock(scene)
}
