// Runs the real main on a simulated machine, for the tests in command/, which has a file for each
// feature.
import server/scenarios { CommandResult, run_command }

pub fn with_tool(scene: fn()) { scenarios.run(main, autostart: false, scene) }

pub const small_job = "--length 100 --width 4 --trucks 20,18 --haul 10"

pub fn refusal(message: Str) -> CommandResult {
  CommandResult { exit_code: 2, stderr: "paver: {message} (see --help)\n" }
}

pub fn summary_of(args: Str) -> Text { run_command("{args} --sheet").stderr }

// The summary's lines about the two nights.
pub fn nights_of(args: Str) -> Text { summary_of(args).lines()[3..].join("\n") }
