// The command, which is the only part of the program that reaches the outside world.
import cli
import io
import system
import ./fleet { Fleet }
import ./hiring
import ./job { Job, PaverSpeed }
import ./opening { ClearMinutes, OpenTime, Opening }
import ./pacing
import ./picture/page
import ./sheet
import ./summary
import ./words

const usual_clear = 30

// Plans a night of road paving, and writes it as an animated SVG.
data Options {
  job: Job,
  open: OpenTime?,       // pave only as much as can be ready for traffic by this time
  clear: ClearMinutes?,  // minutes for hardening and lifting the cones, if not 30
  // trucks on offer, in tonnes, to be hired in this order if they help (1 to 100)
  hire: Fleet?,
  hurry: PaverSpeed?,  // a speed to compare, in meters a minute, if not twice the steady one
  playback: page.Playback,
  sheet: Bool,     // write the dispatch sheet instead of the picture
  out: cli.File?,  // save to this file instead of printing
}
  where clear is none or open is not none, "--clear needs --open",
    // A Job checks only its own trucks, and would panic if one that's too small joined them later.
    // The message is Job's, and is written again because a `where` can't take it from a constant.
    hire?.can_make_up(job.min_load) else true,
    "--min-load can't be more than half of the smallest truck"

Options is cli.Cli {
  open as "--open HH:MM",
  clear as "--clear MIN",
  hire as "--hire T,T,...",
  hurry as "--hurry SPEED",
  out as "-o --out FILE"
}

fn main() -> u8 {
  options = cli.read<Options>("paver") catch e { return cli.report(e) }
  start = options.job.start
  opening = options.open.map(open => Opening(start, open.watch, options.clear else usual_clear))
  (plan, hire) = hiring.choose(options.job, options.hire?.sizes else [], opening) else {
    due = opening else panic("only an opening can leave no plan")
    return refuse("no road can be ready by {words.clock(start, due.at)}")
  }

  steady = plan.steady
  hurried = pacing.hurried_night(steady, options.hurry) else {
    speed = words.speed_in_full(steady.job.speed_at(steady.pace))
    return refuse("--hurry must be above the steady speed of {speed}")
  }

  output = if options.sheet {
    sheet.dispatch_sheet(steady)
  } else {
    page.draw(plan, hurried, options.playback)
  }

  io.save_or_print(options.out?.path(), add => add(output)) catch e {
    return io.report(1, "paver: {e}")
  }

  io.print_error(summary.summary(plan, hurried, hire))
  0
}

fn refuse(message: Str) -> u8 {
  cli.report(cli.invalid("paver", "{system.unquoted_line(message)}"))
}
