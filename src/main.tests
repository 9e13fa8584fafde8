// These tests run the real main on a simulated machine.
import server/scenarios { CommandResult, read_file, run_command }

fn with_tool(scene: fn()) { scenarios.run(main, autostart: false, scene) }

fn refusal(message: Str) -> CommandResult {
  CommandResult { exit_code: 2, stderr: "paver: {message} (see --help)\n" }
}

const small_job = "--length 100 --width 4 --trucks 20,18 --haul 10"

test "the sheet lists each load, and the summary gives the speed" with scenarios {
  with_tool(() => {
    run = run_command("{small_job} --sheet")
    expect run.stdout == """
      Load  Truck  Tonnes  Fills  Leaves  Arrives   Tips  Empty   Back
         1      1  20.000  21:00   21:04    21:14  21:21  21:36  21:46
         2      2  18.000  21:24   21:28    21:38  21:38  21:58  22:08
         3      1  10.000  21:46   21:48    21:58  21:59  22:10  22:20

      """
    expect run.stderr == """
      Road:    100 m by 4 m, 50 mm thick, takes 48.000 t in 3 loads.
      Supply:  on average, enough for 2.95 m/min.
      Rolling: 3 lanes; on each stretch, roller 1 makes 7 passes, roller 2 makes 5 passes.
      Steady:  1.7 m/min, limited by the trucks' round trip.
               No stops. No cold patches. Laid by 22:20.
      Hurried: 3.41 m/min, for comparison.
               1 stop, for 7 min. No cold patches. Laid by 21:57.

      """
  })
}

test "--out saves what would be printed" with scenarios {
  with_tool(() => {
    expect run_command("{small_job} --out plan").stdout == ""
    expect read_file("plan") == run_command(small_job).stdout
    expect run_command("{small_job} --out missing/plan")
      == CommandResult { exit_code: 1, stderr: "paver: \"missing/plan\": no such file or folder\n" }
  })
}

test "a job that makes no sense is refused" with scenarios {
  with_tool(() => {
    expect run_command("--length 0") == refusal("--length must be 1 to 20000")
    expect run_command("--width 370") == refusal("--width must be 0.5 to 16")
    expect run_command("--min-temp 150") == refusal("--min-temp must be below --mix-temp")
    expect run_command("--overlap 0.9") == refusal("--overlap can't be more than half of --drum")
    expect run_command("--rollers 4,0")
      == refusal("--rollers must be speeds from 0.5 to 20 km/h, such as 4.5,4")
    expect run_command("--trucks 20,0")
      == refusal("--trucks must be sizes from 1 to 100 tonnes, such as 20,20,18.5")
  })
}

test "the hurried speed can be given, but has to be a hurry" with scenarios {
  with_tool(() => {
    expect run_command("{small_job} --hurry 7.5").stderr.contains("Hurried: 7.5 m/min")
    expect run_command("{small_job} --hurry 1.7")
      == refusal("--hurry must be above the steady speed of 1.7 m/min")
  })
}

test "the picture repeats, unless it's to play once" with scenarios {
  with_tool(() => {
    picture = run_command(small_job).stdout
    expect picture.starts_with("<svg ") and picture.ends_with("</svg>\n")
    expect picture.contains("indefinite") and not picture.contains("freeze")
    expect not run_command("{small_job} --once").stdout.contains("indefinite")
  })
}
