import /src/samples { Sample, night_at_percent }

// The values of an attribute, wherever it's given.
fn attributes(svg: Str, name: Str) -> List<Text> {
  svg.split_text(" {name}='").list()[1..].map(rest => Text(rest.cut('\'').0))
}

test "each cold patch and each stop is drawn" (sample: Sample) {
  night = sample.night()
  film = film_of([night], Playback {})
  svg = overhead_view(film, night, "Steady").xml()
  expect svg.count("class='cold'") == night.cold.size
  expect svg.count("class='stop'") == night.stops.size
  expect night.cold.all(patch => film.from < night.rows[patch.row].cold_at < film.until)
}

test "a mark appears when its patch goes cold, and is never hidden again" {
  night = night_at_percent(Job {}, 200)
  film = Film { from: 0, until: 100_000 * second, speedup: 1, repeats: true }
  rows = Set.of(night.cold.map(patch => patch.row)).keys().sorted()
  drawn = marks.cold_patches(film, night)
  expect drawn.size == rows.size and rows.size > 0
  for index, mark in drawn {
    expect attributes(mark.text(), "values") == ["0;0;1;1"]
    share =
      attributes(mark.text(), "keyTimes")[0].split(';').get(1)?.to_float() else panic("no time")
    expect (share * 100_000 - F64(night.rows[rows[index]].cold_at) / 1e6).abs() < 0.01
  }
}

// A browser ignores an animation that breaks these rules.
test "every animation has a time for each value, in order from 0 to 1" (
  sample: Sample,
  playback: Playback,
) {
  night = sample.night()
  svg = panel(film_of([night], playback), night, "Steady", "The whole road").xml()
  values = attributes(svg, "values")
  for index, list in attributes(svg, "keyTimes") {
    times = list.split(';').map(time => time.to_float() else panic("that's no number"))
    expect times.size == values[index].count(";") + 1
    expect times[0] == 0 and times[times.size - 1] == 1
    for later in 1..times.size { expect times[later - 1] <= times[later] }
  }

  expect not svg.contains("NaN") and not svg.contains("inf ")
}

// The tests' viewer doesn't read the style sheet.
test "the style sheet paints cold patches blue and stops red, however far they're shrunk" {
  rules = style.text().lines().filter(line => line.contains(".cold") or line.contains(".stop"))
  expect rules == [
    ".cold \{ fill: #2f9bff; stroke: #c4e4ff; vector-effect: non-scaling-stroke }",
    ".stop \{ stroke: #ff3355; stroke-width: 3; vector-effect: non-scaling-stroke }",
  ]
}
