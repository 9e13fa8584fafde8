// The hurried night, and which --hurry is refused.
import server/scenarios { run_command }
import /src/main { refusal, small_job, summary_of, with_tool }
import /src/units { Speed }

test "the hurried speed can be given, but has to be a hurry" with scenarios {
  with_tool(() => {
    expect run_command("{small_job} --hurry 7.5").stderr.contains("Hurried: 7.5 m/min")
    expect run_command("{small_job} --hurry 1.7")
      == refusal("--hurry must be above the steady speed of 1.706 m/min")
  })
}

test "the fastest --hurry stops at every load" with scenarios {
  with_tool(() => {
    expect summary_of("--hurry 100") == """
      Road:    800 m by 3.7 m, 50 mm thick, takes 355.200 t in 19 loads.
      Supply:  on average, enough for 5.58 m/min.
      Rolling: 3 lanes; on each stretch, roller 1 makes 7 passes, roller 2 makes 5 passes.
      Steady:  4.52 m/min, limited by the trucks' round trip.
               No stops. No cold patches. Laid by 00:28.
      Hurried: 100.02 m/min, for comparison.
               18 stops, for 126 min. 80 of 480 patches left cold. Laid by 23:44.
               Why cold: 18 too near the paver to roll, 62 rolled too late.

      """
  })
}

// The trucks and both rollers could keep up 4.52 m/min.
test "--hurry is judged against the speed that was chosen" with scenarios {
  with_tool(() => {
    expect summary_of("--cooling 9 --hurry 4")
      .contains("Steady:  3.77 m/min, limited by the cooling of the mat.")
    expect run_command("--cooling 9 --hurry 3.7")
      == refusal("--hurry must be above the steady speed of 3.771 m/min")
    expect run_command("--cooling 8 --hurry 4")
      == refusal("--hurry must be above the steady speed of 4.114 m/min")
  })
}

// With none hired the speed would be 1.5 m/min, and with all three, 3.39.
test "--hurry is judged against the choice that's taken, and doesn't sway it" with scenarios {
  with_tool(() => {
    job = "--trucks 20,20,20 --haul 30 --cooling 5.5 --hire 20,20,20"
    expect run_command("{job} --hurry 2")
      == refusal("--hurry must be above the steady speed of 2.134 m/min")
    expect summary_of("{job} --hurry 2.2").contains("Hire:    1 of the 3 on offer.")
  })
}

test "a refused --hurry isn't told to beat a speed that it's already above" with scenarios {
  with_tool(() => {
    expect run_command("--hurry 4.525")
      == refusal("--hurry must be above the steady speed of 4.526 m/min")
  })
}

type ShortLength = Int where 1 <= it <= 60
type Thickness = Int where 10 <= it <= 300
type Haul = Int where 1 <= it <= 120
type Trucks = Int where 1 <= it <= 8

test "a refusal names the fastest --hurry that's refused" (
  length: ShortLength,
  thickness: Thickness,
  haul: Haul,
  trucks: Trucks,
) with scenarios {
  with_tool(() => {
    fleet = List.filled(trucks, "20").join(",")
    args = "--length {length} --thickness {thickness} --haul {haul} --trucks {fleet} --sheet"
    slowest = run_command("{args} --hurry 0.001")
    named = slowest.stderr.cut_text("speed of ").1 else panic("it wasn't refused")
    speed = Speed.read(named.cut(' ').0) else panic("that's no speed")
    expect run_command("{args} --hurry {speed}") == slowest
    expect run_command("{args} --hurry {speed + 0.001}").exit_code == 0
  })
}
