import /src/haulage
import /src/job { Job }
import /src/pacing
import /src/units { hour }

const evening = Film { from: 20 * minute, until: 4 * hour, speedup: 90, repeats: true }

test "the speed line drops to nothing at each stop" {
  steady = pacing.steady_night(Job {})
  hurried = steady.at_pace(steady.pace / 2)
  expect speed_line(evening, steady, hurried.pace) == "M0 56H61.95V28H993.9V56"
  expect speed_line(evening, hurried, hurried.pace).count("V56") == hurried.stops.size + 1
}

test "the time axis has round times" {
  ticks = time_axis(evening, pacing.steady_night(Job {}))
  expect ticks.size == 7
  expect ticks[0].text().contains(">21:30<") and ticks[6].text().contains(">00:30<")
}

test "the dashed supply is on the same scale as the speeds" {
  steady = pacing.steady_night(Job {})
  hurried = steady.at_pace(steady.pace / 2)
  chart = speed_chart(evening, steady, hurried, haulage.supply_pace(Job {})).xml()

  // 5.58 m/min, where the chart's 56 pixels stand for the hurried 9.05.
  expect chart.contains("<path d='M0 21.4")
}
