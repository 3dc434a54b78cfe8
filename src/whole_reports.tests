// Runs the command on the layouts in test/layouts, and checks every byte of what it prints against
// test/reports.
import server/scenarios { CommandResult, run_command }
import ./main { with_tool }

const layouts = embed "../test/layouts/"
const reports = embed "../test/reports/"

fn expect_report(options: Str, input: Str, stdout: Str) {
  with_tool(() => {
    expect run_command("- {options}", input: input) == CommandResult { stdout }
  })
}

fn layout(name: Str) -> Text { file_in(layouts, "{name}.txt") }

// A report's file has a line such as "LEGEND slid missed" in place of its legend, so that those
// words are written just once.
fn report(name: Str) -> Text {
  lines = file_in(reports, "{name}.out").lines().map(line => {
    if line.strip_prefix("LEGEND ") is some(headings) { legend(headings) } else { "{line}\n" }
  })

  lines.join("")
}

fn file_in(folder: [(Str, [u8])], name: Str) -> Text {
  (_, contents) = folder.first_where(file => file.0 == name) else panic("the file is there")
  contents.utf8() else panic("the file is text")
}

fn legend(headings: Str) -> Text {
  width = headings.words().map(heading => heading.size).max() else panic("it has a heading")
  headings.words().map(heading => "{"{heading}:".pad_end(width + 3)}{meaning(heading)}\n").join("")
}

// These are kept apart from the program's own words, which they check.
table meaning(heading: Str) -> Str {
  "slid"      => "cornered too hard, and came off"
  "swiped"    => "was switched into a car, and came off"
  "stalled"   => "stopped on a dead strip"
  "uncounted" => "passed a checkpoint or the line while off the track"
  "misrouted" => "didn't go the way that it asked at a switch"
  "bumped"    => "ran into the car ahead"
  "missed"    => "lost a packet on a dead strip"
  "garbled"   => "lost a packet to noise"
  else        => panic("the legend has no such heading")
}

// Causes.

test "on the hall circuit, the slides are charged to the dead strip before the curve"
    with scenarios {
  input = layout("steady_hall")
  expect_report("--time 600s --rows 3 --why", input, report("steady_hall"))
}

test "--why says so if no marshal was called" with scenarios {
  input = layout("clean_oval")
  expect_report("--time 10s --rows 2 --why", input, report("clean_oval"))
}

test "a slide is charged to the earliest lost packet that braked, though mending that gains nothing"
    with scenarios {
  input = layout("noise_then_dead_strip")
  expect_report("--time 60s --rows 3 --why", input, report("noise_then_dead_strip"))
}

test "a lost packet that didn't brake isn't charged, and the last wait ends with the race"
    with scenarios {
  input = layout("dead_strip_far_from_curve")
  expect_report("--time 6s --rows 0 --why", input, report("dead_strip_far_from_curve"))
}

test "each lane of a dead strip is charged for its own stalls, and is mended alone" with scenarios {
  input = layout("dead_in_both_lanes")
  expect_report("--time 20s --marshal 5s --rows 2 --why", input, report("dead_in_both_lanes"))
}

test "a slide in the inner lane is charged to the switch that led there" with scenarios {
  input = layout("switch_before_curve")
  expect_report("--time 60s --rows 2 --why", input, report("switch_before_curve"))
}

test "a swipe is charged to the flap if the car didn't ask to change lanes" with scenarios {
  input = layout("dragged_across")
  expect_report("--time 30s --rows 4 --why", input, report("dragged_across"))
}

test "a swipe is charged to the dead strip that lost the button's release" with scenarios {
  input = layout("dead_strip_before_switch")
  expect_report("--time 40s --rows 4 --why", input, report("dead_strip_before_switch"))
}
