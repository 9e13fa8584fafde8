// The steady speed, and what limits it.
import server/scenarios { run_command }
import /src/main { nights_of, with_tool }

test "slower speeds are tried all the way down to half" with scenarios {
  with_tool(() => {
    expect nights_of("--cooling 6 --rollers 4.5") == """
      Steady:  2.26 m/min, limited by the cooling of the mat.
               No stops. No cold patches. Laid by 03:25.
      Hurried: 4.52 m/min, for comparison.
               No stops. 276 of 480 patches left cold. Laid by 00:28.
               Why cold: 276 rolled too late.
      """
  })
}

test "a one-load job doesn't creep for a truck that never comes back" with scenarios {
  with_tool(() => {
    run = run_command("--length 40 --trucks 20 --haul 30 --sheet")
    expect run.stdout == """
      Load  Truck  Tonnes  Fills  Leaves  Arrives   Tips  Empty   Back
         1      1  17.760  21:00   21:03    21:33  21:41  21:44  22:14

      """
    expect run.stderr == """
      Road:    40 m by 3.7 m, 50 mm thick, takes 17.760 t in 1 load.
      Supply:  on average, enough for 11.26 m/min.
      Rolling: 3 lanes; on each stretch, roller 1 makes 7 passes, roller 2 makes 5 passes.
      Steady:  8.57 m/min, limited by the rollers.
               No stops. No cold patches. Laid by 21:46.
      Hurried: 17.14 m/min, for comparison.
               No stops. No cold patches. Laid by 21:44.

      """
  })
}

test "a road that just fills the fleet isn't limited by the round trip" with scenarios {
  with_tool(() => {
    run = run_command("--length 100 --width 4 --trucks 24,24 --haul 30 --sheet")
    expect run.stdout == """
      Load  Truck  Tonnes  Fills  Leaves  Arrives   Tips  Empty   Back
         1      1  24.000  21:00   21:04    21:34  21:42  21:46  22:16
         2      2  24.000  21:05   21:10    21:40  21:47  21:52  22:22

      """
    expect run.stderr == """
      Road:    100 m by 4 m, 50 mm thick, takes 48.000 t in 2 loads.
      Supply:  on average, enough for 10.41 m/min.
      Rolling: 3 lanes; on each stretch, roller 1 makes 7 passes, roller 2 makes 5 passes.
      Steady:  8.57 m/min, limited by the rollers.
               No stops. No cold patches. Laid by 21:54.
      Hurried: 17.14 m/min, for comparison.
               1 stop, for 1 min. No cold patches. Laid by 21:48.

      """
  })
}

test "a meter more sends a truck twice, so the round trip limits it" with scenarios {
  with_tool(() => {
    run = run_command("--length 101 --width 4 --trucks 24,24 --haul 30 --sheet")
    expect run.stdout == """
      Load  Truck  Tonnes  Fills  Leaves  Arrives   Tips  Empty   Back
         1      1  24.000  21:00   21:04    21:34  21:42  22:18  22:48
         2      2  24.000  21:54   21:59    22:29  22:29  23:13  23:43
         3      1   0.480  22:48   22:48    23:18  23:19  23:19  23:49

      """
    expect run.stderr == """
      Road:    101 m by 4 m, 50 mm thick, takes 48.480 t in 3 loads.
      Supply:  on average, enough for 1.47 m/min.
      Rolling: 3 lanes; on each stretch, roller 1 makes 13 passes.
      Steady:  0.918 m/min, limited by the trucks' round trip.
               No stops. 11 of 63 patches left cold. Laid by 23:32.
               Why cold: 11 rolled too late.
      Hurried: 1.83 m/min, for comparison.
               1 stop, for 25 min. 3 of 63 patches left cold. Laid by 23:02.
               Why cold: 3 too near the paver to roll.

      """
  })
}
