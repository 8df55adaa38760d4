// The command, which reads a shop's file and prints its outlook.
must only panic explicitly

import cli
import io
import system
import time { Date }
import zone
import ./outlook { Outlook }
import ./report
import ./shop { Shop }

// Shows a shop's standing, what's hurting it, and how many good orders would restore it.
data Options {
  file: cli.File,  // the shop's policy and records, in JSON
  today: Date?,    // show things as they stood on this day (YYYY-MM-DD)
  review: Date?,   // forecast the first coming review on or after this day
}

Options is cli.Cli {
  file as "FILE", today as "--today DATE", review as "--review DATE"
}

fn local_date() -> Date { zone.local(system.time_zone()).to_local(Clock.now()).date }

fn run(options: Options) {
  entered = Shop.from_json(io.read(options.file.path()))
  view = Outlook.of(entered, options.today else local_date(), options.review)
  io.with_stdout(print => print(report.render(view)))
}

fn main() -> u8 {
  options = cli.read<Options>("badge-outlook") catch e { return cli.report(e) }
  run(options) catch e {
    return io.report(1, "badge-outlook: {system.unquoted_line("{e}")}")
  }

  0
}
