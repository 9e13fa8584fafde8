// Where the asphalt is at any moment.
part proofs/ledger

import ./haulage { Trip }
import ./night { Night }
import ./units { Micros, Pace }

pub type Stock {
  pub readonly dispatched_kg: Int,
  pub readonly on_trucks_kg: Int,
  pub readonly in_hopper_kg: Int,
  pub readonly on_road_kg: Int,
}
  // Every kilogram dispatched is on a truck, in the hopper or on the road.
  claim @dispatched_kg == @on_trucks_kg + @in_hopper_kg + @on_road_kg
  claim @on_trucks_kg >= 0 and @in_hopper_kg >= 0 and @on_road_kg >= 0

// Only the loads that are under way are looked at, since a picture asks this several times for each
// load.
pub fn stock_at(night: Night, at: Micros) -> Stock {
  claim result.dispatched_kg == dispatched_by(night.trips, at)
  claim result.on_trucks_kg == dispatched_by(night.trips, at) - tipped_by(night.trips, at)
  claim result.on_road_kg == laid_by(night.trips, night.pace, at)

  // The hopper never overflows.
  claim result.in_hopper_kg <= night.job.hopper.units * 100 by {
    hopper_holds(night, night.trips.size, at)
  }

  trips = night.trips
  laid_count = trips.partition_point(trip => trip.laid_at <= at)
  laid_kg = if laid_count == 0 { 0 } else { trips[laid_count - 1].load.after_kg() }
  var stock = Stock {
    dispatched_kg: laid_kg,
    on_trucks_kg: 0,
    in_hopper_kg: 0,
    on_road_kg: laid_kg,
  }

  proof earlier_loads_are_laid(night, laid_count, at)
  for index in laid_count..trips.size {
    invariant stock.on_road_kg + stock.in_hopper_kg == tipped_by(trips[..index], at)
    invariant stock.on_road_kg == laid_by(trips[..index], night.pace, at)

    trip = trips[index]
    if at < trip.leaves_at {
      proof later_loads_are_at_the_plant(night, index, at)
      break
    }

    stock = stock.plus(stock_of_load(trip, at))
  }

  stock
}

// The weight of all the loads that have left the plant.
pub spec fn dispatched_by(trips: [Trip], at: Micros) -> Int {
  trips.sum(trip => if trip.leaves_at <= at { trip.load.kg } else { 0 })
}

pub spec fn tipped_by(trips: [Trip], at: Micros) -> Int { trips.sum(trip => tipped_of(trip, at)) }

pub spec fn laid_by(trips: [Trip], pace: Pace, at: Micros) -> Int {
  trips.sum(trip => laid_of(trip, pace, at))
}

// A load slides off its truck evenly.
pub spec fn tipped_of(trip: Trip, at: Micros) -> Int {
  claim if at <= trip.tipping_at { result == 0 }
  claim if at >= trip.emptied_at { result == trip.load.kg }

  (trip.load.kg * (at - trip.tipping_at) / (trip.emptied_at - trip.tipping_at)).clamp(
    0,
    trip.load.kg,
  )
}

// Once the paver has reached a load, it lays a kilogram of it every `pace`.
pub spec fn laid_of(trip: Trip, pace: Pace, at: Micros) -> Int {
  claim if at <= trip.laying_at { result == 0 }
  claim if at >= trip.laying_at + trip.load.kg * pace { result == trip.load.kg }

  ((at - trip.laying_at) / pace).clamp(0, trip.load.kg)
}

pub fn stock_of_load(trip: Trip, at: Micros) -> Stock {
  claim result.dispatched_kg == if at >= trip.leaves_at { trip.load.kg } else { 0 }
  claim result.on_trucks_kg == result.dispatched_kg - tipped_of(trip, at)
  claim every pace: Pace {
    if trip.laid_at - trip.laying_at == trip.load.kg * pace {
      result.on_road_kg == laid_of(trip, pace, at)
    }
  } by {
    even_flow_is_at_pace(trip.load.kg, pace, max(at - trip.laying_at, 0))
  }

  // It's all on the truck until that tips, none is on a truck that has left, and it's all laid.
  claim if at <= trip.tipping_at { result.on_trucks_kg == result.dispatched_kg }
  claim if at >= trip.emptied_at { result.on_trucks_kg == 0 }
  claim if at >= trip.laid_at { result.on_road_kg == trip.load.kg }

  dispatched_kg = if at >= trip.leaves_at { trip.load.kg } else { 0 }
  tipped_kg = flowed_kg(trip.load.kg, trip.tipping_at, trip.emptied_at, at)
  laid_kg = flowed_kg(trip.load.kg, trip.laying_at, trip.laid_at, at)
  proof if trip.laying_at < at < trip.emptied_at {
    earlier_flow_is_ahead(
      trip.load.kg,
      at - trip.tipping_at,
      trip.emptied_at - at,
      at - trip.laying_at,
      trip.laid_at - at,
    )
  }

  Stock {
    dispatched_kg,
    on_trucks_kg: dispatched_kg - tipped_kg,
    in_hopper_kg: tipped_kg - laid_kg,
    on_road_kg: laid_kg,
  }
}

// How much of a load has moved, if it flows evenly between two times.
fn flowed_kg(kg: Int, from: Micros, until: Micros, at: Micros) -> Int {
  if at <= from { 0 } else if at >= until { kg } else { kg * (at - from) / (until - from) }
}

fn Stock.plus(self, other: Stock) -> Stock {
  Stock {
    dispatched_kg: @dispatched_kg + other.dispatched_kg,
    on_trucks_kg: @on_trucks_kg + other.on_trucks_kg,
    in_hopper_kg: @in_hopper_kg + other.in_hopper_kg,
    on_road_kg: @on_road_kg + other.on_road_kg,
  }
}

// The times, in order, at which a flow starts or ends. Between two of them, the stock changes
// evenly.
pub fn turning_points(trips: [Trip]) -> List<Micros> {
  var times = List<Micros>()
  for trip in trips {
    times.extend([
      trip.leaves_at - 1,
      trip.leaves_at,
      trip.tipping_at,
      trip.emptied_at,
      trip.laying_at,
      trip.laid_at,
    ])
  }

  times.sort()
  times.dedup()
  times
}
