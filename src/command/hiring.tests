// How many of the trucks on offer are hired.
import server/scenarios { run_command }
import /src/main { refusal, summary_of, with_tool }

test "the fewest trucks that pave the longest part are hired" with scenarios {
  with_tool(() => {
    summary = summary_of("--length 2500 --open 05:00 --hire 20,20,20,20,20")
    expect summary == """
      Road:    2,500 m by 3.7 m, 50 mm thick, takes 1,110.000 t in 57 loads.
      Tonight: 2,500 m of 2,500 m, to open at 05:00.
      Hire:    2 of the 5 on offer.
               With 0: 1,815 m at 4.52 m/min, 0 of 1,089 cold.
               With 1: 2,165 m at 5.39 m/min, 0 of 1,299 cold.
               With 2: 2,500 m at 6.26 m/min, 0 of 1,500 cold.
               With 3: 2,500 m at 7.13 m/min, 0 of 1,500 cold.
               With 4: 2,500 m at 8 m/min, 0 of 1,500 cold.
               With 5: 2,500 m at 8.57 m/min, 0 of 1,500 cold.
      Supply:  on average, enough for 7.51 m/min.
      Rolling: 3 lanes; on each stretch, roller 1 makes 7 passes, roller 2 makes 5 passes.
      Steady:  6.26 m/min, limited by the trucks' round trip.
               No stops. No cold patches. Laid by 04:10.
               Ready for traffic by 04:58.
      Hurried: 12.53 m/min, for comparison.
               49 stops, for 132 min. 78 of 1,500 patches left cold. Laid by 03:02.
               Why cold: 6 too near the paver to roll, 72 rolled too late.
               Ready for traffic by 03:51.

      """
  })
}

test "a stray cold patch hires no truck" with scenarios {
  with_tool(() => {
    summary = summary_of("--trucks 20,20,20 --haul 30 --cooling 5.5 --hire 20,20,20")
    expect summary == """
      Road:    800 m by 3.7 m, 50 mm thick, takes 355.200 t in 18 loads.
      Hire:    1 of the 3 on offer.
               With 0: 800 m at 1.5 m/min, 353 of 480 cold.
               With 1: 800 m at 2.13 m/min, 4 of 480 cold.
               With 2: 800 m at 2.3 m/min, 0 of 480 cold.
               With 3: 800 m at 3.39 m/min, 0 of 480 cold.
      Supply:  on average, enough for 2.69 m/min.
      Rolling: 3 lanes; on each stretch, roller 1 makes 13 passes.
      Steady:  2.13 m/min, limited by the trucks' round trip.
               No stops. 4 of 480 patches left cold. Laid by 03:56.
               Why cold: 4 rolled too late.
      Hurried: 4.26 m/min, for comparison.
               4 stops, for 116 min. 120 of 480 patches left cold. Laid by 02:44.
               Why cold: 24 too near the paver to roll, 96 rolled too late.

      """
  })
}

test "a lower share of cold patches beats a longer part" with scenarios {
  with_tool(() => {
    summary = summary_of(
      "--length 1500 --width 5 --haul 30 --cooling 8 --rollers 4.5 --open 03:00 --hire 20,20,20,20"
    )
    expect summary == """
      Road:    825 m by 5 m, 50 mm thick, takes 495.000 t in 26 loads.
      Tonight: 825 m of 1,500 m, to open at 03:00.
      Hire:    3 of the 4 on offer.
               With 0: 680 m at 2.41 m/min, 543 of 544 cold.
               With 1: 805 m at 2.88 m/min, 634 of 644 cold.
               With 2: 930 m at 3.34 m/min, 731 of 744 cold.
               With 3: 825 m at 2.94 m/min, 633 of 660 cold.
               With 4: 825 m at 2.94 m/min, 633 of 660 cold.
      Supply:  on average, enough for 4.39 m/min.
      Rolling: 4 lanes; on each stretch, roller 1 makes 17 passes.
      Steady:  2.94 m/min, limited by the cooling of the mat.
               No stops. 633 of 660 patches left cold. Laid by 02:22.
               Why cold: 633 rolled too late.
               Ready for traffic by 03:00.
      Hurried: 5.88 m/min, for comparison.
               2 stops, for 37 min. 648 of 660 patches left cold. Laid by 00:38.
               Why cold: 16 too near the paver to roll, 632 rolled too late.
               Ready for traffic by 01:53.

      """
  })
}

test "hired trucks are numbered on from the fleet, and each carries a load" with scenarios {
  with_tool(() => {
    run = run_command(
      "--length 400 --trucks 20,20 --open 22:42 --clear 5 --hire 18,18,18,18 --sheet"
    )
    expect run.stdout == """
      Load  Truck  Tonnes  Fills  Leaves  Arrives   Tips  Empty   Back
         1      1  20.000  21:00   21:04    21:24  21:31  21:41  22:01
         2      2  20.000  21:16   21:20    21:40  21:42  21:57  22:17
         3      3  18.000  21:32   21:35    21:55  21:58  22:12  22:32
         4      4   1.940  21:46   21:47    22:07  22:12  22:13  22:33

      """
    expect run.stderr == """
      Road:    135 m by 3.7 m, 50 mm thick, takes 59.940 t in 4 loads.
      Tonight: 135 m of 400 m, to open at 22:42.
      Hire:    2 of the 4 on offer.
               With 0: 60 m at 1.21 m/min, 0 of 36 cold.
               With 1: 95 m at 2 m/min, 0 of 57 cold.
               With 2: 135 m at 2.78 m/min, 0 of 81 cold.
      Supply:  on average, enough for 3.66 m/min.
      Rolling: 3 lanes; on each stretch, roller 1 makes 7 passes, roller 2 makes 5 passes.
      Steady:  2.78 m/min, limited by the trucks' round trip.
               No stops. No cold patches. Laid by 22:20.
               Ready for traffic by 22:42.
      Hurried: 5.57 m/min, for comparison.
               No stops. No cold patches. Laid by 21:55.
               Ready for traffic by 22:18.

      """
  })
}

test "a choice of trucks to hire goes by whether its own fleet goes twice" with scenarios {
  with_tool(() => {
    summary = summary_of("--length 100 --width 4 --trucks 24 --haul 30 --hire 24")
    expect summary.contains("With 0: 100 m at 0.229 m/min, 60 of 60 cold.")
    expect summary.contains("With 1: 100 m at 8.57 m/min, 0 of 60 cold.")
    expect summary.contains("Supply:  on average, enough for 10.41 m/min.")
  })
}

test "no choice is listed after the one whose fleet holds the road" with scenarios {
  with_tool(() => {
    run = run_command("--length 80 --trucks 20 --haul 30 --hire 20,20 --sheet")
    expect run.stdout == """
      Load  Truck  Tonnes  Fills  Leaves  Arrives   Tips  Empty   Back
         1      1  20.000  21:00   21:04    21:34  21:41  21:44  22:14
         2      2  15.520  21:05   21:08    21:38  21:45  21:48  22:18

      """
    expect run.stderr == """
      Road:    80 m by 3.7 m, 50 mm thick, takes 35.520 t in 2 loads.
      Hire:    1 of the 2 on offer.
               With 0: 80 m at 0.251 m/min, 48 of 48 cold.
               With 1: 80 m at 8.57 m/min, 0 of 48 cold.
      Supply:  on average, enough for 11.26 m/min.
      Rolling: 3 lanes; on each stretch, roller 1 makes 7 passes, roller 2 makes 5 passes.
      Steady:  8.57 m/min, limited by the rollers.
               No stops. No cold patches. Laid by 21:51.
      Hurried: 17.14 m/min, for comparison.
               1 stop, for 1 min. No cold patches. Laid by 21:46.

      """
  })
}

test "a choice with no part ready in time is left out, even that of hiring none" with scenarios {
  with_tool(() => {
    expect run_command("--open 22:19 --hire 20") == refusal("no road can be ready by 22:19")

    slow_job = "--trucks 1 --hopper 1 --open 23:30"
    expect run_command(slow_job) == refusal("no road can be ready by 23:30")
    expect summary_of("{slow_job} --hire 1")
      .contains("Hire:    1 of the 1 on offer.\n         With 1:")
  })
}

test "a choice is listed by its own number when hiring none is left out" with scenarios {
  with_tool(() => {
    expect summary_of("--trucks 1 --hopper 1 --open 23:30 --hire 1") == """
      Road:    5 m by 3.7 m, 50 mm thick, takes 2.220 t in 3 loads.
      Tonight: 5 m of 800 m, to open at 23:30.
      Hire:    1 of the 1 on offer.
               With 1: 5 m at 0.093 m/min, 3 of 3 cold.
      Supply:  on average, enough for 0.109 m/min.
      Rolling: 3 lanes; on each stretch, roller 1 makes 7 passes, roller 2 makes 5 passes.
      Steady:  0.093 m/min, limited by the trucks' round trip.
               No stops. 3 of 3 patches left cold. Laid by 22:21.
               Why cold: 3 too near the paver to roll.
               Ready for traffic by 23:08.
      Hurried: 0.187 m/min, for comparison.
               1 stop, for 17 min. 3 of 3 patches left cold. Laid by 22:11.
               Why cold: 3 too near the paver to roll.
               Ready for traffic by 23:00.

      """
  })
}

test "an offer is written like a fleet" with scenarios {
  with_tool(() => {
    expect run_command("--hire 20,0")
      == refusal("--hire must be sizes from 1 to 100 tonnes, such as 20,20,18.5")
  })
}
