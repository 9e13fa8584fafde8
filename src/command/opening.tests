// How much road is paved if it has to open. last_load.tests has what --min-load does to a part.
import server/scenarios { read_file, run_command }
import /src/main { refusal, summary_of, with_tool }

test "a road that's ready in time is paved whole" with scenarios {
  with_tool(() => {
    expect summary_of("--open 01:16") == """
      Road:    800 m by 3.7 m, 50 mm thick, takes 355.200 t in 19 loads.
      Tonight: 800 m of 800 m, to open at 01:16.
      Supply:  on average, enough for 5.58 m/min.
      Rolling: 3 lanes; on each stretch, roller 1 makes 7 passes, roller 2 makes 5 passes.
      Steady:  4.52 m/min, limited by the trucks' round trip.
               No stops. No cold patches. Laid by 00:28.
               Ready for traffic by 01:16.
      Hurried: 9.05 m/min, for comparison.
               3 stops, for 55 min. 27 of 480 patches left cold. Laid by 23:54.
               Why cold: 12 too near the paver to roll, 15 rolled too late.
               Ready for traffic by 00:42.

      """
  })
}

test "a road that's too long is cut, on both nights" with scenarios {
  with_tool(() => {
    expect summary_of("--length 2500 --open 05:00") == """
      Road:    1,815 m by 3.7 m, 50 mm thick, takes 805.860 t in 42 loads.
      Tonight: 1,815 m of 2,500 m, to open at 05:00.
      Supply:  on average, enough for 5.58 m/min.
      Rolling: 3 lanes; on each stretch, roller 1 makes 7 passes, roller 2 makes 5 passes.
      Steady:  4.52 m/min, limited by the trucks' round trip.
               No stops. No cold patches. Laid by 04:12.
               Ready for traffic by 05:00.
      Hurried: 9.05 m/min, for comparison.
               6 stops, for 114 min. 54 of 1,089 patches left cold. Laid by 02:45.
               Why cold: 36 too near the paver to roll, 18 rolled too late.
               Ready for traffic by 03:33.

      """
  })
}

test "the sheet has just the loads for tonight's part" with scenarios {
  with_tool(() => {
    expect run_command("--length 2500 --open 05:00 --sheet").stdout
      == run_command("--length 1815 --sheet").stdout
  })
}

// The part's weight is rounded up by more, so on its own it would be allowed a faster pace.
test "the reason for the speed is the whole road's" with scenarios {
  with_tool(() => {
    mat = "--width 2.55 --thickness 25 --density 2345"
    run = run_command("{mat} --rollers 1 --cooling 1 --open 22:50 --clear 0")
    expect run.stderr.contains("Tonight: 20 m of 800 m")
    expect run.stderr.contains("Steady:  1.75 m/min, limited by the rollers.")
    expect run.stdout.contains("The steady one is limited by the rollers.")
  })
}

test "a part that takes one load keeps the whole road's supply and speed" with scenarios {
  with_tool(() => {
    run = run_command("--min-load 7 --open 22:22")
    expect run.stdout.contains("the average supply of 5.58 m/min")
    expect run.stderr == """
      Road:    15 m by 3.7 m, 50 mm thick, takes 6.660 t in 1 load.
      Tonight: 15 m of 800 m, to open at 22:22.
      Last:    6.660 t, under the minimum of 7.000 t.
      Supply:  on average, enough for 5.58 m/min.
      Rolling: 3 lanes; on each stretch, roller 1 makes 7 passes, roller 2 makes 5 passes.
      Steady:  4.52 m/min, limited by the trucks' round trip.
               No stops. No cold patches. Laid by 21:35.
               Ready for traffic by 22:22.
      Hurried: 9.05 m/min, for comparison.
               No stops. No cold patches. Laid by 21:33.
               Ready for traffic by 22:21.

      """
  })
}

test "a hurried night that's ready late says so" with scenarios {
  with_tool(() => {
    fleet = List.filled(14, "20").join(",")
    summary =
      summary_of("--trucks {fleet} --rollers 3,3,3 --cooling 20 --early 0 --hurry 9 --open 23:17")
    expect summary.contains("Ready for traffic by 23:17.\nHurried:")
    expect summary.ends_with("Ready for traffic by 23:18.\n")
  })
}

test "an opening at the starting time is 24 hours on" with scenarios {
  with_tool(() => {
    summary = summary_of("--length 20000 --open 21:00")
    expect summary.contains("Tonight: 6,160 m of 20,000 m, to open at 21:00+1d.")
    expect summary.contains("Ready for traffic by 21:00+1d.\nHurried:")
  })
}

test "a road that takes all day is ready at the same time tomorrow" with scenarios {
  with_tool(() => {
    expect summary_of("--length 20000 --open 21:00") == """
      Road:    6,160 m by 3.7 m, 50 mm thick, takes 2,735.040 t in 142 loads.
      Tonight: 6,160 m of 20,000 m, to open at 21:00+1d.
      Supply:  on average, enough for 5.58 m/min.
      Rolling: 3 lanes; on each stretch, roller 1 makes 7 passes, roller 2 makes 5 passes.
      Steady:  4.52 m/min, limited by the trucks' round trip.
               No stops. No cold patches. Laid by 20:12.
               Ready for traffic by 21:00+1d.
      Hurried: 9.05 m/min, for comparison.
               23 stops, for 435 min. 207 of 3,696 patches left cold. Laid by 16:06.
               Why cold: 138 too near the paver to roll, 69 rolled too late.
               Ready for traffic by 16:54.

      """
  })
}

test "an opening that makes no sense is refused" with scenarios {
  with_tool(() => {
    expect run_command("--clear 30") == refusal("--clear needs --open")
    expect run_command("--open 05:00 --clear {each(-1, 241)}")
      == refusal("--clear must be 0 to 240")
    expect run_command("--open {each("05:00:00", "05:00:30", "05:00.5", "24:00", "5")}")
      == refusal("--open must be a time of day with no seconds, such as 05:00")
  })
}

test "nothing is written if no road can be ready" with scenarios {
  with_tool(() => {
    expect run_command("--open 22:19 --out plan {each("", "--sheet", "--hurry 1")}")
      == refusal("no road can be ready by 22:19")
    expect read_file("plan") is none
  })
}
