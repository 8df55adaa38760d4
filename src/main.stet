// The command, which reads a shop's file and prints its outlook.
must only panic explicitly

import cli
import io
import system
import time { Date }
import zone
import ./lookahead { Lookahead, ReviewCount }
import ./outlook { Outlook }
import ./pace { ChosenPaces, MonthlyCount }
import ./report
import ./shop { Shop }

// Shows a shop's standing, what's hurting it, and how many good orders would restore it.
data Options {
  file: cli.File,                // the shop's policy and records, in JSON
  today: Date?,                  // show things as they stood on this day (YYYY-MM-DD)
  review: Date?,                 // forecast the first coming review on or after this day
  ahead: ReviewCount?,           // also show the next N reviews at your pace, if all goes well
  orders: MonthlyCount?,         // with --ahead, suppose K orders in 30 days
  conversations: MonthlyCount?,  // with --ahead, suppose K conversations in 30 days
  ratings: MonthlyCount?,        // with --ahead, suppose K ratings in 30 days
}
  where ahead is not none or (orders is none and conversations is none and ratings is none),
    "--orders, --conversations and --ratings need --ahead"

Options is cli.Cli {
  file as "FILE",
  today as "--today DATE",
  review as "--review DATE",
  ahead as "--ahead N",
  orders as "--orders K",
  conversations as "--conversations K",
  ratings as "--ratings K"
}

fn local_date() -> Date { zone.local(system.time_zone()).to_local(Clock.now()).date }

fn run(options: Options) {
  entered = Shop.from_json(io.read(options.file.path()))
  today = options.today else local_date()
  view = Outlook.of(entered, today, options.review)
  Options { orders, conversations, ratings, .. } = options
  chosen = ChosenPaces { orders, conversations, ratings }
  ahead = options.ahead.map(count => Lookahead.of(entered, today, count, chosen))
  io.with_stdout(print => print(report.render(view, ahead)))
}

fn main() -> u8 {
  options = cli.read<Options>("badge-outlook") catch e { return cli.report(e) }
  run(options) catch e {
    return io.report(1, "badge-outlook: {system.unquoted_line("{e}")}")
  }

  0
}
