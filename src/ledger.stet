// Where the asphalt is at any moment.
import ./haulage { Trip, is_in_order }
import ./units { Micros }

pub type Stock {
  pub readonly dispatched_kg: Int,
  pub readonly on_trucks_kg: Int,
  pub readonly in_hopper_kg: Int,
  pub readonly on_road_kg: Int,
}
  // Every kilogram dispatched is on a truck, in the hopper or on the road.
  claim @dispatched_kg == @on_trucks_kg + @in_hopper_kg + @on_road_kg
  claim @on_trucks_kg >= 0 and @in_hopper_kg >= 0 and @on_road_kg >= 0

// `trips` is a whole schedule. Only the loads that are under way are looked at, since a picture
// asks this several times for each load.
pub fn stock_at(trips: [Trip], at: Micros) -> Stock {
  claim if is_in_order(trips) { result.dispatched_kg == dispatched_by(trips, at) }

  laid_count = trips.partition_point(trip => trip.laid_at <= at)
  laid_kg = if laid_count == 0 { 0 } else { trips[laid_count - 1].load.after_kg() }
  var stock = Stock {
    dispatched_kg: laid_kg,
    on_trucks_kg: 0,
    in_hopper_kg: 0,
    on_road_kg: laid_kg,
  }

  for index in laid_count..trips.size {
    invariant if is_in_order(trips) { stock.dispatched_kg == dispatched_by(trips[..index], at) }

    trip = trips[index]
    if at < trip.leaves_at { break }
    stock = stock.plus(stock_of_load(trip, at))
  }

  stock
}

// The weight of all the loads that have left the plant.
pub spec fn dispatched_by(trips: [Trip], at: Micros) -> Int {
  trips.sum(trip => if trip.leaves_at <= at { trip.load.kg } else { 0 })
}

pub fn stock_of_load(trip: Trip, at: Micros) -> Stock {
  claim result.dispatched_kg == if at >= trip.leaves_at { trip.load.kg } else { 0 }

  // It's all on the truck until that tips, none is on a truck that has left, and it's all laid.
  claim if at <= trip.tipping_at { result.on_trucks_kg == result.dispatched_kg }
  claim if at >= trip.emptied_at { result.on_trucks_kg == 0 }
  claim if at >= trip.laid_at { result.on_road_kg == trip.load.kg }

  dispatched_kg = if at >= trip.leaves_at { trip.load.kg } else { 0 }
  tipped_kg = moved_kg(trip.load.kg, trip.tipping_at, trip.emptied_at, at)
  laid_kg = moved_kg(trip.load.kg, trip.laying_at, trip.laid_at, at)
  Stock {
    dispatched_kg,
    on_trucks_kg: dispatched_kg - tipped_kg,
    in_hopper_kg: tipped_kg - laid_kg,
    on_road_kg: laid_kg,
  }
}

// How much of a load has moved, if it flows evenly between two times.
fn moved_kg(kg: Int, from: Micros, until: Micros, at: Micros) -> Int {
  if at <= from { 0 } else if at >= until { kg } else { kg * (at - from) / (until - from) }
}

fn Stock.plus(self, other: Stock) -> Stock {
  Stock {
    dispatched_kg: @dispatched_kg + other.dispatched_kg,
    on_trucks_kg: @on_trucks_kg + other.on_trucks_kg,
    in_hopper_kg: @in_hopper_kg + other.in_hopper_kg,
    on_road_kg: @on_road_kg + other.on_road_kg,
  }
}

// The times, in order, at which a flow starts or ends. Between two of them, the stock changes
// evenly.
pub fn turning_points(trips: [Trip]) -> List<Micros> {
  var times = List<Micros>()
  for trip in trips {
    times.extend([
      trip.leaves_at - 1,
      trip.leaves_at,
      trip.tipping_at,
      trip.emptied_at,
      trip.laying_at,
      trip.laid_at,
    ])
  }

  times.sort()
  times.dedup()
  times
}
