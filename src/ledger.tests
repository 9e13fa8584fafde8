import ./fleet { Fleet }
import ./haulage
import ./job { Job }
import ./samples { Sample, plain_night }
import ./units { second }

fn places(stock: Stock) -> List<Int> { [stock.on_trucks_kg, stock.in_hopper_kg, stock.on_road_kg] }

test "a ledger that was worked out by hand" {
  job = Job { length: 100, width: 4, trucks: Fleet { sizes: [20, 20] }, haul: 10, early: 5 }
  night = plain_night(job, 30_000)  // Its times are in haulage.tests.
  expect places(stock_at(night, 239 * second)) == [0, 0, 0]
  expect places(stock_at(night, 240 * second)) == [20_000, 0, 0]
  expect places(stock_at(night, 1365 * second)) == [30_000, 4000, 6000]
  expect places(stock_at(night, 1545 * second)) == [20_000, 8000, 12_000]
  expect places(stock_at(night, 2500 * second)) == [8000, 0, 40_000]
  expect places(stock_at(night, 9000 * second)) == [0, 0, 48_000]
}

test "the ledger counts every load, and the hopper never overflows" (sample: Sample) {
  night = sample.night()
  for at in turning_points(night.trips).last_items(100) {
    stock = stock_at(night, at)
    departed = night.trips.filter(trip => trip.leaves_at <= at)
    expect stock.dispatched_kg == departed.sum(trip => trip.load.kg)
    expect stock.on_road_kg
      == departed.sum(trip => ((at - trip.laying_at) / night.pace).clamp(0, trip.load.kg))
    expect stock.in_hopper_kg <= night.job.hopper_kg()
  }
}

test "the hopper is empty during a stop" (sample: Sample) {
  night = sample.night()
  for stop in night.stops {
    stock = stock_at(night, (stop.from + stop.until) / 2)
    expect stock.in_hopper_kg == 0 and stock.on_road_kg == stop.laid_kg
  }
}

test "the first truck doesn't overfill the hopper before the paver sets off" {
  job = Job { early: 30 }
  night = plain_night(job, 30_000)
  expect stock_at(night, haulage.paving_starts_at(job)).in_hopper_kg == 0
}
