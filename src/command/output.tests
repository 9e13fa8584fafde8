// The summary, the sheet and where the output goes.
import server/scenarios { CommandResult, read_file, run_command }
import /src/main { small_job, summary_of, with_tool }

test "the sheet lists each load, and the summary gives the speed" with scenarios {
  with_tool(() => {
    run = run_command("{small_job} --sheet")
    expect run.stdout == """
      Load  Truck  Tonnes  Fills  Leaves  Arrives   Tips  Empty   Back
         1      1  20.000  21:00   21:04    21:14  21:21  21:36  21:46
         2      2  18.000  21:24   21:28    21:38  21:38  21:58  22:08
         3      1  10.000  21:46   21:48    21:58  21:59  22:10  22:20

      """
    expect run.stderr == """
      Road:    100 m by 4 m, 50 mm thick, takes 48.000 t in 3 loads.
      Supply:  on average, enough for 2.95 m/min.
      Rolling: 3 lanes; on each stretch, roller 1 makes 7 passes, roller 2 makes 5 passes.
      Steady:  1.7 m/min, limited by the trucks' round trip.
               No stops. No cold patches. Laid by 22:20.
      Hurried: 3.41 m/min, for comparison.
               1 stop, for 7 min. No cold patches. Laid by 21:57.

      """
  })
}

test "every line of the summary is in its place" with scenarios {
  with_tool(() => {
    job = "--length 1800 --width 3.65 --thickness 40 --trucks 20,20,20,18 --haul 25"
    expect summary_of(
      "{job} --start 20:30 --open 04:30 --hire 20,20,20,20 --min-load 5 --cooling 4.5"
    ) == """
      Road:    1,800 m by 3.65 m, 40 mm thick, takes 630.720 t in 33 loads.
      Tonight: 1,800 m of 1,800 m, to open at 04:30.
      Hire:    2 of the 4 on offer.
               With 0: 1,225 m at 3.05 m/min, 0 of 735 cold.
               With 1: 1,595 m at 3.97 m/min, 0 of 957 cold.
               With 2: 1,800 m at 4.89 m/min, 0 of 1,080 cold.
               With 3: 1,800 m at 5.82 m/min, 0 of 1,080 cold.
               With 4: 1,800 m at 6.74 m/min, 0 of 1,080 cold.
      Last:    5.000 t, with 4.280 t from the load before.
      Supply:  on average, enough for 5.93 m/min.
      Rolling: 3 lanes; on each stretch, roller 1 makes 7 passes, roller 2 makes 5 passes.
      Steady:  4.89 m/min, limited by the trucks' round trip.
               No stops. No cold patches. Laid by 03:14.
               Ready for traffic by 03:57.
      Hurried: 9.79 m/min, for comparison.
               5 stops, for 120 min. 126 of 1,080 patches left cold. Laid by 02:09.
               Why cold: 30 too near the paver to roll, 96 rolled too late.
               Ready for traffic by 02:53.

      """
  })
}

// It starts at 21:00. The hurried night takes 25 hours, and the steady one almost 39.
test "a job that runs past a second midnight is laid two days later" with scenarios {
  with_tool(() => {
    summary = summary_of("--trucks 20")
    expect summary.contains("477 of 480 patches left cold. Laid by 22:00+1d.")
    expect summary.contains("480 of 480 patches left cold. Laid by 11:49+2d.")
  })
}

test "--out saves what would be printed" with scenarios {
  with_tool(() => {
    expect run_command("{small_job} --out plan").stdout == ""
    expect read_file("plan") == run_command(small_job).stdout
    expect run_command("{small_job} --out missing/plan")
      == CommandResult { exit_code: 1, stderr: "paver: \"missing/plan\": no such file or folder\n" }
  })
}
