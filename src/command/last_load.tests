// When a last load under --min-load is made up, and what that does to an opening.
import server/scenarios { CommandResult, run_command }
import /src/main { refusal, summary_of, with_tool }

// Checks that the job gets the loads, and both of the nights, that it would with no minimum.
fn check_left_alone(job: Str, last_t: Str) {
  line = "Last:    {last_t} t, under the minimum of 5.000 t.\n"
  for output in ["--sheet", "--once"] {
    run = run_command("{job} {output} --min-load 5")
    expect run.stderr.contains("{line}Supply:")
    expect CommandResult { ..run, stderr: run.stderr.replace(line, "") }
      == run_command("{job} {output}")
  }
}

test "a tiny last load is made up from the one before it" with scenarios {
  with_tool(() => {
    run = run_command("--length 784 --min-load 5 --sheet")
    expect run.stdout == """
      Load  Truck  Tonnes  Fills  Leaves  Arrives   Tips  Empty   Back
         1      1  20.000  21:00   21:04    21:24  21:31  21:37  21:57
         2      2  20.000  21:09   21:13    21:33  21:38  21:47  22:07
         3      3  20.000  21:19   21:23    21:43  21:48  21:57  22:17
         4      4  20.000  21:29   21:33    21:53  21:58  22:07  22:27
         5      5  18.000  21:39   21:43    22:03  22:08  22:16  22:36
         6      6  18.000  21:48   21:52    22:12  22:17  22:25  22:45
         7      1  20.000  21:57   22:01    22:21  22:26  22:35  22:55
         8      2  20.000  22:07   22:11    22:31  22:36  22:45  23:05
         9      3  20.000  22:17   22:21    22:41  22:46  22:55  23:15
        10      4  20.000  22:27   22:31    22:51  22:56  23:05  23:25
        11      5  18.000  22:37   22:41    23:01  23:06  23:14  23:34
        12      6  18.000  22:46   22:50    23:10  23:15  23:23  23:43
        13      1  20.000  22:55   22:59    23:19  23:23  23:33  23:53
        14      2  20.000  23:05   23:09    23:29  23:33  23:43  00:03
        15      3  20.000  23:15   23:19    23:39  23:43  23:53  00:13
        16      4  20.000  23:25   23:29    23:49  23:53  00:03  00:23
        17      5  18.000  23:35   23:38    23:58  00:03  00:11  00:31
        18      6  13.096  23:44   23:46    00:06  00:12  00:18  00:38
        19      1   5.000  23:53   23:54    00:14  00:19  00:20  00:40

      """
    expect run.stderr == """
      Road:    784 m by 3.7 m, 50 mm thick, takes 348.096 t in 19 loads.
      Last:    5.000 t, with 4.904 t from the load before.
      Supply:  on average, enough for 5.58 m/min.
      Rolling: 3 lanes; on each stretch, roller 1 makes 7 passes, roller 2 makes 5 passes.
      Steady:  4.52 m/min, limited by the trucks' round trip.
               No stops. No cold patches. Laid by 00:24.
      Hurried: 9.05 m/min, for comparison.
               3 stops, for 55 min. 27 of 471 patches left cold. Laid by 23:53.
               Why cold: 18 too near the paver to roll, 9 rolled too late.

      """
  })
}

test "a last load of just the minimum is left alone" with scenarios {
  with_tool(() => {
    run = run_command("--length 100 --width 4 --trucks 22,22,22 --haul 10 --min-load 4 --sheet")
    expect run.stdout == """
      Load  Truck  Tonnes  Fills  Leaves  Arrives   Tips  Empty   Back
         1      1  22.000  21:00   21:04    21:14  21:22  21:25  21:35
         2      2  22.000  21:05   21:09    21:19  21:26  21:30  21:40
         3      3   4.000  21:10   21:11    21:21  21:31  21:32  21:42

      """
    expect run.stderr.starts_with("""
      Road:    100 m by 4 m, 50 mm thick, takes 48.000 t in 3 loads.
      Supply:  on average, enough for 10.41 m/min.
      """)
  })
}

test "the limits on the speed go by the trucks' sizes, and not by a short load" with scenarios {
  with_tool(() => {
    run = run_command("--length 91 --trucks 10,10,10,10,10,10 --haul 8 --min-load 5 --sheet")
    expect run.stdout == """
      Load  Truck  Tonnes  Fills  Leaves  Arrives   Tips  Empty   Back
         1      1  10.000  21:00   21:02    21:10  21:17  21:18  21:26
         2      2  10.000  21:02   21:04    21:12  21:19  21:20  21:28
         3      3  10.000  21:05   21:07    21:15  21:21  21:23  21:31
         4      4   5.404  21:07   21:08    21:16  21:24  21:24  21:32
         5      5   5.000  21:09   21:10    21:18  21:25  21:26  21:34

      """
    expect run.stderr.starts_with("""
      Road:    91 m by 3.7 m, 50 mm thick, takes 40.404 t in 5 loads.
      Last:    5.000 t, with 4.596 t from the load before.
      Supply:  on average, enough for 11.26 m/min.
      """)

    // With four trucks the first goes twice, and the supply is still that of full loads.
    expect summary_of("--length 91 --trucks 10,10,10,10 --haul 8 --min-load 5")
      .contains("from the load before.\nSupply:  on average, enough for 4.56 m/min.")
  })
}

test "the speed and the rollers follow from the made-up loads" with scenarios {
  with_tool(() => {
    expect summary_of("--length 320 --trucks 20,20,20 --haul 35 --cooling 4 --min-load 5") == """
      Road:    320 m by 3.7 m, 50 mm thick, takes 142.080 t in 8 loads.
      Last:    5.000 t, with 2.920 t from the load before.
      Supply:  on average, enough for 1.76 m/min.
      Rolling: 3 lanes; on each stretch, roller 1 makes 13 passes.
      Steady:  1.32 m/min, limited by the trucks' round trip.
               No stops. No cold patches. Laid by 01:48.
      Hurried: 2.64 m/min, for comparison.
               3 stops, for 68 min. 12 of 192 patches left cold. Laid by 00:54.
               Why cold: 12 too near the paver to roll.

      """
  })
}

test "a last load is made up if that doesn't stop the paver at the chosen speed" with scenarios {
  with_tool(() => {
    job = "--length 164 --trucks 14,14,14,14 --haul 23 --early 0 --cooling 8 --rollers 3,3"
    run = run_command("{job} --min-load 5 --sheet")
    expect run.stdout == """
      Load  Truck  Tonnes  Fills  Leaves  Arrives   Tips  Empty   Back
         1      1  14.000  21:00   21:02    21:25  21:26  21:33  21:56
         2      2  14.000  21:16   21:19    21:42  21:43  21:50  22:13
         3      3  14.000  21:33   21:36    21:59  21:59  22:06  22:29
         4      4  14.000  21:49   21:52    22:15  22:16  22:23  22:46
         5      1  11.816  22:06   22:08    22:31  22:32  22:37  23:00
         6      2   5.000  22:20   22:21    22:44  22:45  22:45  23:08

      """
    expect run.stderr == """
      Road:    164 m by 3.7 m, 50 mm thick, takes 72.816 t in 6 loads.
      Last:    5.000 t, with 2.184 t from the load before.
      Supply:  on average, enough for 2.47 m/min.
      Rolling: 3 lanes; on each stretch, roller 1 makes 13 passes.
      Steady:  1.89 m/min, limited by the cooling of the mat.
               No stops. 90 of 99 patches left cold. Laid by 22:53.
               Why cold: 27 too near the paver to roll, 63 rolled too late.
      Hurried: 3.78 m/min, for comparison.
               1 stop, for 20 min. 86 of 99 patches left cold. Laid by 22:29.
               Why cold: 6 too near the paver to roll, 80 rolled too late.

      """
  })
}

test "the last load's line comes after the hiring's" with scenarios {
  with_tool(() => {
    expect summary_of("--length 2500 --open 05:05 --hire 20 --min-load 4.5") == """
      Road:    2,190 m by 3.7 m, 50 mm thick, takes 972.360 t in 51 loads.
      Tonight: 2,190 m of 2,500 m, to open at 05:05.
      Hire:    1 of the 1 on offer.
               With 0: 1,840 m at 4.52 m/min, 0 of 1,104 cold.
               With 1: 2,190 m at 5.39 m/min, 0 of 1,314 cold.
      Last:    4.500 t, with 4.140 t from the load before.
      Supply:  on average, enough for 6.55 m/min.
      Rolling: 3 lanes; on each stretch, roller 1 makes 7 passes, roller 2 makes 5 passes.
      Steady:  5.39 m/min, limited by the trucks' round trip.
               No stops. No cold patches. Laid by 04:17.
               Ready for traffic by 05:05.
      Hurried: 10.79 m/min, for comparison.
               7 stops, for 132 min. 63 of 1,314 patches left cold. Laid by 03:05.
               Why cold: 42 too near the paver to roll, 21 rolled too late.
               Ready for traffic by 03:54.

      """
  })
}

test "a night's only load is sent as it is, and the summary says so" with scenarios {
  with_tool(() => {
    run = run_command("--length 5 --min-load 5 --sheet")
    expect run.stdout == """
      Load  Truck  Tonnes  Fills  Leaves  Arrives   Tips  Empty   Back
         1      1   2.220  21:00   21:00    21:20  21:31  21:31  21:51

      """
    expect run.stderr.starts_with("""
      Road:    5 m by 3.7 m, 50 mm thick, takes 2.220 t in 1 load.
      Last:    2.220 t, under the minimum of 5.000 t.
      Supply:  on average, enough for 11.26 m/min.
      """)
  })
}

test "a last load isn't made up if its truck would be back too late" with scenarios {
  with_tool(() => check_left_alone("--length 65 --trucks 14,14 --haul 19", "0.860"))
}

test "a last load isn't made up if the one before would run out as the trucks change"
    with scenarios {
  with_tool(() => {
    fleet = List.filled(10, "10").join(",")
    check_left_alone("--length 23 --trucks {fleet} --haul 5 --passes 1", "0.212")
  })
}

test "the sheet shows a last load that's left too small" with scenarios {
  with_tool(() => {
    job = "--length 23 --trucks 10,10,10,10,10,10,10,10,10,10"
    run = run_command("{job} --haul 5 --passes 1 --min-load 5 --sheet")
    expect run.stdout == """
      Load  Truck  Tonnes  Fills  Leaves  Arrives   Tips  Empty   Back
         1      1  10.000  21:00   21:02    21:07  21:14  21:15  21:20
         2      2   0.212  21:02   21:02    21:07  21:16  21:16  21:21

      """
    expect run.stderr == """
      Road:    23 m by 3.7 m, 50 mm thick, takes 10.212 t in 2 loads.
      Last:    0.212 t, under the minimum of 5.000 t.
      Supply:  on average, enough for 11.26 m/min.
      Rolling: 3 lanes; on each stretch, roller 1 makes 3 passes, roller 2 makes 1 pass.
      Steady:  11.26 m/min, limited by the plant's output.
               No stops. No cold patches. Laid by 21:16.
      Hurried: 22.52 m/min, for comparison.
               1 stop, for 1 min. No cold patches. Laid by 21:16.

      """
  })
}

// Made up, the last load would stop the paver at 0.973 m/min, but not at 0.885.
test "a faster night wins with a small last load, if it's no colder" with scenarios {
  with_tool(() => {
    job = "--length 118 --trucks 10,10,10 --haul 31 --early 0"
    check_left_alone(job, "2.392")
    expect summary_of(job).contains("Steady:  0.973 m/min, limited by the trucks' round trip.")
  })
}

test "the night isn't slowed to make up its last load" with scenarios {
  with_tool(() => {
    expect summary_of("--length 274 --trucks 20,20,20 --haul 42 --early 0 --min-load 5") == """
      Road:    274 m by 3.7 m, 50 mm thick, takes 121.656 t in 7 loads.
      Last:    1.656 t, under the minimum of 5.000 t.
      Supply:  on average, enough for 1.48 m/min.
      Rolling: 3 lanes; on each stretch, roller 1 makes 13 passes.
      Steady:  1.21 m/min, limited by the trucks' round trip.
               No stops. No cold patches. Laid by 01:31.
      Hurried: 2.43 m/min, for comparison.
               2 stops, for 86 min. 12 of 165 patches left cold. Laid by 01:04.
               Why cold: 12 too near the paver to roll.

      """
  })
}

test "it's the last load of tonight's part that's made up" with scenarios {
  with_tool(() => {
    expect summary_of("--length 2500 --open 23:38 --min-load 5") == """
      Road:    355 m by 3.7 m, 50 mm thick, takes 157.620 t in 9 loads.
      Tonight: 355 m of 2,500 m, to open at 23:38.
      Last:    5.000 t, with 3.380 t from the load before.
      Supply:  on average, enough for 5.58 m/min.
      Rolling: 3 lanes; on each stretch, roller 1 makes 7 passes, roller 2 makes 5 passes.
      Steady:  4.52 m/min, limited by the trucks' round trip.
               No stops. No cold patches. Laid by 22:50.
               Ready for traffic by 23:38.
      Hurried: 9.05 m/min, for comparison.
               1 stop, for 19 min. 9 of 213 patches left cold. Laid by 22:29.
               Why cold: 6 too near the paver to roll, 3 rolled too late.
               Ready for traffic by 23:18.

      """
  })
}

test "a part's last load is judged on its own, whatever becomes of the whole road's"
    with scenarios {
  with_tool(() => {
    job = "--trucks 14,14 --haul 19"

    // Only the first 5 m, which take 28.8 t, are ready in time.
    check_left_alone("{job} --width 8 --thickness 300 --length 550 --open 23:45", "0.800")

    expect summary_of("{job} --length 65 --open 22:50 --min-load 5")
      .contains("Tonight: 35 m of 65 m, to open at 22:50.\nLast:    5.000 t, with 3.460 t from")
  })
}

test "a shorter part wins if a longer one's last load would be left too small" with scenarios {
  with_tool(() => {
    job = "--length 413 --trucks 10,10,10,10,10 --haul 25 --early 0 --open 00:20"
    expect summary_of(job).contains("Tonight: 255 m of 413 m")
    expect summary_of("{job} --min-load 5")
      .contains("Tonight: 245 m of 413 m, to open at 00:20.\nSupply:")
    expect summary_of("--length 550 --trucks 14,14 --haul 19 --open 23:21 --min-load 5")
      .contains("Tonight: 60 m of 550 m, to open at 23:21.\nSupply:")
  })
}

test "the opening adds no load that the plant won't weigh out" with scenarios {
  with_tool(() => {
    run = run_command("--length 500 --trucks 20,20 --haul 25 --min-load 7 --open 00:40 --sheet")
    expect run.stdout == """
      Load  Truck  Tonnes  Fills  Leaves  Arrives   Tips  Empty   Back
         1      1  20.000  21:00   21:04    21:29  21:36  22:03  22:28
         2      2  20.000  21:44   21:48    22:13  22:13  22:47  23:12
         3      1  19.940  22:28   22:32    22:57  22:57  23:31  23:56

      """
    expect run.stderr == """
      Road:    135 m by 3.7 m, 50 mm thick, takes 59.940 t in 3 loads.
      Tonight: 135 m of 500 m, to open at 00:40.
      Supply:  on average, enough for 1.58 m/min.
      Rolling: 3 lanes; on each stretch, roller 1 makes 13 passes.
      Steady:  1.02 m/min, limited by the trucks' round trip.
               No stops. No cold patches. Laid by 23:48.
               Ready for traffic by 00:32.
      Hurried: 2.04 m/min, for comparison.
               1 stop, for 24 min. 6 of 81 patches left cold. Laid by 23:06.
               Why cold: 6 too near the paver to roll.
               Ready for traffic by 23:52.

      """
  })
}

test "a whole road that's ready in time isn't cut for a small load" with scenarios {
  with_tool(() => {
    expect summary_of("--length 140 --trucks 20,20 --haul 25 --min-load 7 --open 00:40") == """
      Road:    140 m by 3.7 m, 50 mm thick, takes 62.160 t in 4 loads.
      Tonight: 140 m of 140 m, to open at 00:40.
      Last:    2.160 t, under the minimum of 7.000 t.
      Supply:  on average, enough for 1.58 m/min.
      Rolling: 3 lanes; on each stretch, roller 1 makes 13 passes.
      Steady:  1.02 m/min, limited by the trucks' round trip.
               No stops. No cold patches. Laid by 23:53.
               Ready for traffic by 00:40.
      Hurried: 2.04 m/min, for comparison.
               1 stop, for 24 min. 6 of 84 patches left cold. Laid by 23:09.
               Why cold: 6 too near the paver to roll.
               Ready for traffic by 23:56.

      """
  })
}

test "the minimum load is at most half of the smallest truck, hired or not" with scenarios {
  with_tool(() => {
    expect run_command("{each("--hire", "--trucks")} 20,9.9 --min-load 5 --sheet")
      == refusal("--min-load can't be more than half of the smallest truck")
    expect run_command("{each("--hire", "--trucks")} 20,10 --min-load 5 --sheet").exit_code == 0
  })
}

test "a minimum load that makes no sense is refused" with scenarios {
  with_tool(() => {
    expect run_command("--trucks 100 --min-load {each("0", "50.1")}")
      == refusal("--min-load must be 0.1 to 50")
    expect run_command("--min-load 4.55").exit_code == 2
  })
}
