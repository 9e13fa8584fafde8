// Which rollers work, and how they follow the paver.
import server/scenarios { run_command }
import /src/main { nights_of, summary_of, with_tool }

test "a roller that does harm stays parked, on both nights" with scenarios {
  with_tool(() => {
    run = run_command("--cooling 6 --rollers 4.5,4,4")
    expect run.stderr.contains("No stops. No cold patches. Laid by 00:28.")
    expect run.stderr.contains("3 stops, for 55 min. 124 of 480 patches left cold. Laid by 23:54.")
    expect run == run_command("--cooling 6 --rollers 4.5,4")
  })
}

test "a small job can be better off with the first roller alone" with scenarios {
  with_tool(() => {
    run = run_command("--length 100 --trucks 20,20 --sheet")
    expect run.stderr.contains("on each stretch, roller 1 makes 13 passes.")
    expect run.stdout == """
      Load  Truck  Tonnes  Fills  Leaves  Arrives   Tips  Empty   Back
         1      1  20.000  21:00   21:04    21:24  21:31  21:53  22:13
         2      2  20.000  21:36   21:40    22:00  22:01  22:30  22:50
         3      1   4.400  22:13   22:14    22:34  22:35  22:39  22:59

      """
  })
}

test "a smaller one, with no truck to wait for, goes as fast as both rollers" with scenarios {
  with_tool(() => {
    run = run_command("--length 80 --trucks 20,20 --sheet")
    expect run.stderr.contains(
      "roller 2 makes 5 passes.\nSteady:  8.57 m/min, limited by the rollers."
    )
    expect run.stdout == """
      Load  Truck  Tonnes  Fills  Leaves  Arrives   Tips  Empty   Back
         1      1  20.000  21:00   21:04    21:24  21:31  21:34  21:54
         2      2  15.520  21:05   21:08    21:28  21:35  21:38  21:58

      """
  })
}

test "the list of rollers that leaves the fewest patches cold wins" with scenarios {
  with_tool(() => {
    expect summary_of("--cooling 7 --rollers 4.5,4,4,4")
      .contains("No stops. No cold patches. Laid by 00:46.")

    // Here every list leaves some.
    expect summary_of("--cooling 8 --rollers 4.5,4,4,4")
      .contains("No stops. 204 of 480 patches left cold. Laid by 00:46.")
  })
}

test "a tie goes to the faster speed, and then to the longer list" with scenarios {
  with_tool(() => {
    expect summary_of("--cooling 5.5 --trucks 20,20,20,20,20,20,20,20 --rollers 4.5,4,4")
      .contains("Steady:  6.44 m/min, limited by the trucks' round trip.")
    expect summary_of("--rollers 4.5,4,4")
      .contains("roller 1 makes 5 passes, roller 2 makes 5 passes, roller 3 makes 3 passes.")
  })
}

test "a parked roller is missing from the summary, and the rest keep their numbers" with scenarios {
  with_tool(() => {
    expect summary_of("--cooling 6 --rollers 4.5,0.5,4,4 --passes 1") == """
      Road:    800 m by 3.7 m, 50 mm thick, takes 355.200 t in 19 loads.
      Supply:  on average, enough for 5.58 m/min.
      Rolling: 3 lanes; on each stretch, roller 1 makes 1 pass, roller 3 makes 1 pass, roller 4 makes 1 pass.
      Steady:  4.52 m/min, limited by the trucks' round trip.
               No stops. No cold patches. Laid by 00:28.
      Hurried: 9.05 m/min, for comparison.
               3 stops, for 55 min. 27 of 480 patches left cold. Laid by 23:54.
               Why cold: 18 too near the paver to roll, 9 rolled too late.

      """
  })
}

test "the first roller doesn't wait for more mat while a slow paver's goes cold" with scenarios {
  with_tool(() => {
    expect summary_of("--trucks 20,20,20,20 --haul 45 --width 5")
      .contains("No stops. 1 of 640 patches left cold. Laid by 09:54.")
  })
}

test "a roller that's left behind takes 50 m at a time" with scenarios {
  with_tool(() => {
    expect nights_of("--hurry 12") == """
      Steady:  4.52 m/min, limited by the trucks' round trip.
               No stops. No cold patches. Laid by 00:28.
      Hurried: 12 m/min, for comparison.
               11 stops, for 74 min. 27 of 480 patches left cold. Laid by 23:51.
               Why cold: 18 too near the paver to roll, 9 rolled too late.
      """
  })
}
