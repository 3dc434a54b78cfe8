import cli
import io
import system
import ./layout
import ./mending
import ./race
import ./report
import ./units { tick_ms }

// The upper limit keeps the sums of a race's times inside 64 bits.
type Period = Duration where 0s <= it <= 10_000h, "must be from 0s to 10000h"
type Rows = Int where it >= 0, "can't be negative"

// Races digital slot cars on a layout, and prints a lap chart and the trouble spots.
data Options {
  file: cli.FileOrDash,  // the track, the drivers and the cars
  time: Period = 10m,    // how long the race lasts
  marshal: Period = 3s,  // how long a marshal takes to reach a car
  seed: Int = 1,         // picks the drivers' mistakes and the sparks
  rows: Rows = 12,       // the most laps, trouble spots and causes to show, or 0 for all
  why: Bool,             // say why the marshals were called, and what's worth mending
}

Options is cli.Cli {
  file as "FILE", time as "-t --time DURATION", marshal as "--marshal DURATION"
}

fn report_error(exit_code: u8, message: Str) -> u8 {
  io.report(exit_code, "slotcars: {system.unquoted_line(message)}")
}

fn main() -> u8 {
  options = cli.read<Options>("slotcars") catch e { return cli.report(e) }
  contents = io.reader_or_stdin(options.file.path()).read_all() catch e {
    return report_error(2, "{e}")
  }

  plan = layout.parse(contents) catch e {
    place = if e.line_number is some(number) { "line {number}: " } else { "" }
    return report_error(1, "{place}{e.message}")
  }

  settings = race.Settings {
    ticks: options.time.ms() / tick_ms,
    marshal_ticks: options.marshal.ms() / tick_ms,
    seed: options.seed,
    asks_why: options.why,
  }

  max_rows = if options.rows == 0 { Int.max_value() } else { options.rows }
  outcome = race.run(plan, settings)
  var output = report.text(plan, outcome, max_rows)
  if options.why {
    output.add("\n")
    output.add(report.cause_table(plan, outcome.tolls, max_rows, charge => {
      mending.laps_gained(plan, settings, outcome, charge)
    }))
  }

  io.with_stdout(add => add(output)) catch e {
    return report_error(3, "the output is incomplete: {e}")
  }

  0
}
