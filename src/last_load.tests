import ./loads { split_into_loads }

fn made_up(total_kg: Size) -> List<Load>? {
  make_up(split_into_loads(total_kg, [20_000, 18_000]), 5000)
}

test "a tiny last load is made up from the one before it" {
  expect made_up(38_096) == [
    Load { truck: 0, kg: 20_000, before_kg: 0 },
    Load { truck: 1, kg: 13_096, before_kg: 20_000 },
    Load { truck: 0, kg: 5000, before_kg: 33_096 },
  ]
  expect made_up(24_999)?.map(load => load.kg) == [19_999, 5000]
}

test "a last load that's heavy enough is left alone, and so is an only one" {
  expect made_up(each(2220, 25_000, 25_001, 38_000)) is none
}
