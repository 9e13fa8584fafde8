// The command, which is the only part of the program that reaches the outside world.
import cli
import io
import ./job { Job }
import ./pacing
import ./sheet
import ./summary

// Plans a night of road paving.
data Options {
  job: Job,
  out: cli.File?,  // save to this file instead of printing
}

Options is cli.Cli { out as "-o --out FILE" }

fn main() -> u8 {
  options = cli.read<Options>("paver") catch e { return cli.report(e) }
  steady = pacing.steady_night(options.job)
  output = sheet.dispatch_sheet(steady)
  io.save_or_print(options.out?.path(), add => add(output)) catch e {
    return io.report(1, "paver: {e}")
  }

  io.print_error(summary.summary(steady))
  0
}
