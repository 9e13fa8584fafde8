// Splits the road's asphalt into truckloads.
import ./job { TruckKg }

pub type LoadKg = Int where 1 <= it <= 100_000

pub data Load {
  truck: Size,  // The truck's position in the fleet.
  kg: LoadKg,
  before_kg: Size,  // The weight of all earlier loads.
}

pub fn Load.after_kg(self) -> Int { @before_kg + @kg }

// The trucks take turns, and each goes full, apart from the one that takes the remainder.
pub fn split_into_loads(total_kg: Size, sizes_kg: [TruckKg]) -> List<Load> {
  require sizes_kg.size > 0

  // The loads add up to just what the road needs, and no truck is overloaded.
  claim result.sum(load => load.kg) == total_kg
  claim every load in result {
    load.truck < sizes_kg.size and load.kg <= sizes_kg[load.truck] and load.before_kg < total_kg
  }

  claim every index, load in result {
    load.before_kg == if index == 0 { 0 } else { result[index - 1].after_kg() }
  }

  // Each truck but the last goes full, and the whole fleet goes before it goes again.
  claim every index in 0..result.size - 1 { result[index].kg == sizes_kg[result[index].truck] }
  claim every later in 0..result.size {
    every earlier in 0..later {
      if result[earlier].truck == result[later].truck {
        result[earlier].before_kg + sizes_kg.sum() <= result[later].before_kg
      }
    }
  }

  // The first truck goes again if the fleet can't hold it all.
  claim if total_kg > sizes_kg.sum() {
    result.size > sizes_kg.size and result[sizes_kg.size].truck == result[0].truck
  }

  var loads = List<Load>(), before_kg = 0, truck = 0
  spec var round_kg = 0  // What was sent before this round of the fleet.
  while before_kg < total_kg {
    invariant if before_kg < total_kg { before_kg == round_kg + sizes_kg[..truck].sum() }
    invariant every load in loads {
      load.truck < sizes_kg.size
        and load.before_kg - sizes_kg[..load.truck].sum()
          <= if load.truck < truck { round_kg } else { round_kg - sizes_kg.sum() }
    }

    invariant if loads.size < sizes_kg.size { truck == loads.size and round_kg == 0 }
    invariant if loads.size == sizes_kg.size { truck == 0 }
    invariant if loads.size > 0 { loads[0].truck == 0 }
    invariant if loads.size > sizes_kg.size { loads[sizes_kg.size].truck == 0 }

    kg = min(sizes_kg[truck], total_kg - before_kg)
    loads.push(Load { truck, kg, before_kg })
    before_kg += kg
    truck = if truck + 1 == sizes_kg.size { 0 } else { truck + 1 }
    spec round_kg += if truck == 0 { sizes_kg.sum() } else { 0 }
  }

  loads
}

// Moves asphalt from the load before the last, so that the last weighs at least `min_kg`.
pub fn make_up_last(edit loads: List<Load>, min_kg: LoadKg) {
  require loads.size < 2 or loads[loads.size - 2].kg >= min_kg
  claim is_made_up_from(loads, old loads, min_kg)
  claim loads.sum(load => load.kg) == (old loads).sum(load => load.kg)

  [.., before, last] = loads else return
  moved_kg = min_kg - last.kg
  if moved_kg <= 0 { return }
  loads[loads.size - 2].kg = before.kg - moved_kg
  loads[loads.size - 1] = Load { ..last, kg: min_kg, before_kg: last.before_kg - moved_kg }
}

// The same trucks go in the same order, and only the last two loads differ. If the last was too
// small and isn't the only one, it's now just the minimum, and the one before is that much less.
pub spec fn is_made_up_from(loads: [Load], plain: [Load], min_kg: Int) -> Bool {
  last = plain.size - 1
  moved_kg = if last < 1 { 0 } else { max(min_kg - plain[last].kg, 0) }
  loads.size == plain.size and every index, load in loads {
    load.truck == plain[index].truck
      and load.kg
        == plain[index].kg
          + if index == last { moved_kg } else if index == last - 1 { -moved_kg } else { 0 }
      and load.before_kg == plain[index].before_kg - if index == last { moved_kg } else { 0 }
  }
}

test "trucks take turns, and the last takes the remainder" {
  expect split_into_loads(45_000, [20_000, 18_000]) == [
    Load { truck: 0, kg: 20_000, before_kg: 0 },
    Load { truck: 1, kg: 18_000, before_kg: 20_000 },
    Load { truck: 0, kg: 7000, before_kg: 38_000 },
  ]
}

expect split_into_loads(40_000, [20_000]).size == 2

fn made_up(total_kg: Size) -> List<Load> {
  var loads = split_into_loads(total_kg, [20_000, 18_000])
  make_up_last(edit loads, 5000)
  loads
}

test "a tiny last load is made up from the one before it" {
  expect made_up(38_096) == [
    Load { truck: 0, kg: 20_000, before_kg: 0 },
    Load { truck: 1, kg: 13_096, before_kg: 20_000 },
    Load { truck: 0, kg: 5000, before_kg: 33_096 },
  ]
  expect made_up(24_999).map(load => load.kg) == [19_999, 5000]
}

test "a last load that's heavy enough is left alone, and so is an only one" {
  total_kg = each(2220, 25_000, 25_001, 38_000)
  expect made_up(total_kg) == split_into_loads(total_kg, [20_000, 18_000])
}
