// The command, which is the only part of the program that reaches the outside world.
import cli
import io
import system
import ./job { Job, PaverSpeed }
import ./pacing
import ./picture/page
import ./sheet
import ./summary
import ./words

// Plans a night of road paving, and writes it as an animated SVG.
data Options {
  job: Job,
  hurry: PaverSpeed?,  // a speed to compare, in meters a minute, if not twice the steady one
  playback: page.Playback,
  sheet: Bool,     // write the dispatch sheet instead of the picture
  out: cli.File?,  // save to this file instead of printing
}

Options is cli.Cli { hurry as "--hurry SPEED", out as "-o --out FILE" }

fn main() -> u8 {
  options = cli.read<Options>("paver") catch e { return cli.report(e) }
  steady = pacing.steady_night(options.job)
  hurried = pacing.hurried_night(steady, options.hurry) else {
    speed = words.speed_in_full(steady.job.speed_at(steady.pace))
    return cli.report(
      cli.invalid(
        "paver",
        "--hurry must be above the steady speed of {system.unquoted_line(speed)}",
      )
    )
  }

  output = if options.sheet {
    sheet.dispatch_sheet(steady)
  } else {
    page.draw(steady, hurried, options.playback)
  }

  io.save_or_print(options.out?.path(), add => add(output)) catch e {
    return io.report(1, "paver: {e}")
  }

  io.print_error(summary.summary(steady, hurried))
  0
}
