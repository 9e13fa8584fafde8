// Splits the road's asphalt into truckloads.
import ./fleet { TruckKg }
import ./job { Job }

pub type LoadKg = Int where 1 <= it <= 100_000

pub data Load {
  truck: Size,  // The truck's position in the fleet.
  kg: LoadKg,
  before_kg: Size,  // The weight of all earlier loads.
}

pub fn Load.after_kg(self) -> Int { @before_kg + @kg }

// The job's loads as they fall, however small the last one is.
pub fn plain_loads(job: Job) -> List<Load> {
  claim are_loads_of(result, job) and go_in_full_rounds(result, job)

  split_into_loads(job.total_kg(), job.trucks.sizes_kg())
}

// They add up to just what the road needs, each fits its truck, and each knows the weight of those
// before it.
pub spec fn are_loads_of(loads: [Load], job: Job) -> Bool {
  loads.sum(load => load.kg) == job.total_kg()
    and every load in loads { fits_its_truck(load, job) }
    and every index, load in loads {
      load.before_kg
        == if index == 0 { 0 } else { loads[index - 1].before_kg + loads[index - 1].kg }
    }
}

pub spec fn fits_its_truck(load: Load, job: Job) -> Bool {
  load.truck < job.trucks.sizes.size and load.kg <= job.trucks.sizes[load.truck].units * 100
}

// Each truck but the last goes full, and the whole fleet goes before it goes again.
pub spec fn go_in_full_rounds(loads: [Load], job: Job) -> Bool {
  every load in loads {
    fits_its_truck(load, job) and load.before_kg < job.total_kg()
  }
    and every index in 0..loads.size - 1 {
      loads[index].kg == job.trucks.sizes[loads[index].truck].units * 100
    }
    and every later in 0..loads.size {
      every earlier in 0..later {
        if loads[earlier].truck == loads[later].truck {
          loads[earlier].before_kg + job.trucks.total_kg() <= loads[later].before_kg
        }
      }
    }
}

// The trucks take turns, and each goes full, apart from the one that takes the remainder.
pub fn split_into_loads(total_kg: Size, sizes_kg: [TruckKg]) -> List<Load> {
  require sizes_kg.size > 0

  // The loads add up to just what the road needs, and no truck is overloaded.
  claim result.sum(load => load.kg) == total_kg
  claim every load in result {
    load.truck < sizes_kg.size and load.kg <= sizes_kg[load.truck] and load.before_kg < total_kg
  }

  claim every index, load in result {
    load.before_kg == if index == 0 { 0 } else { result[index - 1].after_kg() }
  }

  // Each truck but the last goes full, and the whole fleet goes before it goes again.
  claim every index in 0..result.size - 1 { result[index].kg == sizes_kg[result[index].truck] }
  claim every later in 0..result.size {
    every earlier in 0..later {
      if result[earlier].truck == result[later].truck {
        result[earlier].before_kg + sizes_kg.sum() <= result[later].before_kg
      }
    }
  }

  // The first truck goes again if the fleet can't hold it all.
  claim if total_kg > sizes_kg.sum() {
    result.size > sizes_kg.size and result[sizes_kg.size].truck == result[0].truck
  }

  var loads = List<Load>(), before_kg = 0, truck = 0
  spec var round_kg = 0  // What was sent before this round of the fleet.
  while before_kg < total_kg {
    invariant if before_kg < total_kg { before_kg == round_kg + sizes_kg[..truck].sum() }
    invariant every load in loads {
      load.truck < sizes_kg.size
        and load.before_kg - sizes_kg[..load.truck].sum()
          <= if load.truck < truck { round_kg } else { round_kg - sizes_kg.sum() }
    }

    invariant if loads.size < sizes_kg.size { truck == loads.size and round_kg == 0 }
    invariant if loads.size == sizes_kg.size { truck == 0 }
    invariant if loads.size > 0 { loads[0].truck == 0 }
    invariant if loads.size > sizes_kg.size { loads[sizes_kg.size].truck == 0 }

    kg = min(sizes_kg[truck], total_kg - before_kg)
    loads.push(Load { truck, kg, before_kg })
    before_kg += kg
    truck = if truck + 1 == sizes_kg.size { 0 } else { truck + 1 }
    spec round_kg += if truck == 0 { sizes_kg.sum() } else { 0 }
  }

  loads
}

test "trucks take turns, and the last takes the remainder" {
  expect split_into_loads(45_000, [20_000, 18_000]) == [
    Load { truck: 0, kg: 20_000, before_kg: 0 },
    Load { truck: 1, kg: 18_000, before_kg: 20_000 },
    Load { truck: 0, kg: 7000, before_kg: 38_000 },
  ]
}

expect split_into_loads(40_000, [20_000]).size == 2
