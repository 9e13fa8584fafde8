// The options of a job, their ranges and the help.
import server/scenarios { run_command }
import /src/main { refusal, with_tool }

test "a job that makes no sense is refused" with scenarios {
  with_tool(() => {
    expect run_command("--length 0") == refusal("--length must be 1 to 20000")
    expect run_command("--width 370") == refusal("--width must be 0.5 to 16")
    expect run_command("--min-temp 150") == refusal("--min-temp must be below --mix-temp")
    expect run_command("--overlap 0.9") == refusal("--overlap can't be more than half of --drum")
    expect run_command("--rollers 4,0")
      == refusal("--rollers must be speeds from 0.5 to 20 km/h, such as 4.5,4")
    expect run_command("--trucks 20,0")
      == refusal("--trucks must be sizes from 1 to 100 tonnes, such as 20,20,18.5")
  })
}

test "the plant, the mix and the drums can all be given" with scenarios {
  with_tool(() => {
    job = "--length 120 --density 2350 --plant 90 --mix-temp 160 --min-temp 90"
    run = run_command("{job} --drum 2.1 --overlap 0.2 --hopper 12 --early 3 --sheet")
    expect run.stdout == """
      Load  Truck  Tonnes  Fills  Leaves  Arrives   Tips  Empty   Back
         1      1  20.000  21:00   21:13    21:33  21:37  21:42  22:02
         2      2  20.000  21:13   21:26    21:46  21:47  21:55  22:15
         3      3  12.170  21:26   21:34    21:54  21:56  22:03  22:23

      """
    expect run.stderr == """
      Road:    120 m by 3.7 m, 50 mm thick, takes 52.170 t in 3 loads.
      Supply:  on average, enough for 3.45 m/min.
      Rolling: 2 lanes; on each stretch, roller 1 makes 5 passes, roller 2 makes 3 passes.
      Steady:  3.45 m/min, limited by the plant's output.
               No stops. No cold patches. Laid by 22:11.
      Hurried: 6.9 m/min, for comparison.
               2 stops, for 6 min. No cold patches. Laid by 21:59.

      """
  })
}

// An option's line in the help.
fn help_for(option: Str) -> Text {
  help = run_command("--help").stdout
  help.lines().first_where(line => line.starts_with("  {option} ")) else panic("no such option")
}

test "the help gives the ranges of the lists" with scenarios {
  with_tool(() => {
    expect help_for(each("--trucks", "--hire")).contains("(1 to 100)")
    expect help_for("--rollers").contains("(0.5 to 20)")
  })
}

test "the help gives each number the range that its refusal names" with scenarios {
  with_tool(() => {
    for line in run_command("--help").stdout.lines() {
      // Leave out the flags, the file and the times of day.
      [option, value] = line.trim().cut_text("  ").0.words().list() else continue
      if value == "HH:MM" or value == "--help" { continue }

      refused = run_command("{option} 999999").stderr
      (before, some(after)) = refused.cut_text(" to ") else panic("the refusal gives no range")
      (low, high) = (before.cut_last(' ').1 else "", after.cut(' ').0)
      expect line.contains("({low} to {high})")
      for end in [low, high] {
        expect run_command("{option} {end} --sheet").stderr != refused
      }
    }
  })
}
