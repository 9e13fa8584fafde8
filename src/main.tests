// These tests run the real main on a simulated machine.
import server/scenarios { CommandResult, read_file, run_command }

fn with_tool(scene: fn()) { scenarios.run(main, autostart: false, scene) }

fn refusal(message: Str) -> CommandResult {
  CommandResult { exit_code: 2, stderr: "paver: {message} (see --help)\n" }
}

const small_job = "--length 100 --width 4 --trucks 20,18 --haul 10"

test "the sheet lists each load" with scenarios {
  with_tool(() => {
    expect run_command(small_job).stdout == """
      Load  Truck  Tonnes  Loads  Leaves  Arrives   Tips  Empty   Back
         1      1  20.000  21:00   21:04    21:14  21:14  21:30  21:40
         2      2  18.000  21:14   21:17    21:27  21:30  21:42  21:52
         3      1  10.000  21:40   21:42    21:52  21:52  21:54  22:04

      """
  })
}

test "--out saves what would be printed" with scenarios {
  with_tool(() => {
    expect run_command("{small_job} --out plan").stdout == ""
    expect read_file("plan") == run_command(small_job).stdout
    expect run_command("{small_job} --out missing/plan")
      == CommandResult { exit_code: 1, stderr: "paver: \"missing/plan\": no such file or folder\n" }
  })
}

test "a job that makes no sense is refused" with scenarios {
  with_tool(() => {
    expect run_command("--length 0") == refusal("--length must be 1 to 20000")
    expect run_command("--width 370") == refusal("--width must be 0.5 to 16")
    expect run_command("--trucks 20,0")
      == refusal("--trucks must be sizes from 1 to 100 tonnes, such as 20,20,18.5")
  })
}
