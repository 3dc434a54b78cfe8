import cli
import io
import system
import ./layout
import ./report

// Races digital slot cars on a layout, and prints a lap chart and the trouble spots.
data Options {
  file: cli.FileOrDash,  // the track, the drivers and the cars
}

Options is cli.Cli { file as "FILE" }

fn report_error(exit_code: u8, message: Str) -> u8 {
  io.report(exit_code, "slotcars: {system.unquoted_line(message)}")
}

fn read_text(file: cli.FileOrDash) -> Text {
  var text = ""
  io.reader_or_stdin(file.path()).each_line(line => text.add("{line.utf8_lossy()}\n"))
  text
}

fn main() -> u8 {
  options = cli.read<Options>("slotcars") catch e { return cli.report(e) }
  text = read_text(options.file) catch e { return report_error(2, "{e}") }
  plan = layout.parse(text) catch e {
    place = if e.line_number is some(number) { "line {number}: " } else { "" }
    return report_error(1, "{place}{e.message}")
  }

  output = report.track_summary(plan)
  io.with_stdout(add => add(output)) catch e {
    return report_error(3, "the output is incomplete: {e}")
  }

  0
}
