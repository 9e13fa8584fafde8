import ./samples { Sample }

test "the sheet's tonnes add up to the job's, and each load fits the truck that's named" (
  sample: Sample,
) {
  night = sample.night()
  var total_kg = 0
  for line in dispatch_sheet(night).lines()[1..] {
    [_, truck, tonnes, ..] = line.words().list() else panic("a line is short")
    kg = tonnes.replace(".", "").to_int() else panic("that's no weight")
    number = truck.to_int() else panic("that's no truck")
    expect kg <= night.job.trucks.sizes[number - 1].units * 100
    total_kg += kg
  }

  expect total_kg == night.job.total_kg()
}
