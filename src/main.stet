// The command, which is the only part of the program that reaches the outside world.
import cli
import io
import ./job { Job }
import ./loads
import ./sheet

// Plans a night of road paving.
data Options {
  job: Job,
  out: cli.File?,  // save to this file instead of printing
}

Options is cli.Cli { out as "-o --out FILE" }

fn main() -> u8 {
  options = cli.read<Options>("paver") catch e { return cli.report(e) }
  all_loads = loads.split_into_loads(options.job.total_kg(), options.job.trucks.sizes_kg())
  output = sheet.dispatch_sheet(all_loads)
  io.save_or_print(options.out?.path(), add => add(output)) catch e {
    return io.report(1, "paver: {e}")
  }

  0
}
