// Runs the command on the layouts in test/layouts, and checks every byte of what it prints against
// test/reports.
import server/scenarios { CommandResult, run_command }
import ./main { with_tool }

const layouts = embed "../test/layouts/"
const reports = embed "../test/reports/"

fn expect_report(options: Str, input: Str, stdout: Str) {
  with_tool(() => {
    expect run_command("- {options}", input: input) == CommandResult { stdout }
  })
}

fn layout(name: Str) -> Text { file_in(layouts, "{name}.txt") }

// A report's file has a line such as "LEGEND slid missed" in place of its legend, so that those
// words are written just once.
fn report(name: Str) -> Text {
  lines = file_in(reports, "{name}.out").lines().map(line => {
    if line.strip_prefix("LEGEND ") is some(headings) { legend(headings) } else { "{line}\n" }
  })

  lines.join("")
}

fn file_in(folder: [(Str, [u8])], name: Str) -> Text {
  (_, contents) = folder.first_where(file => file.0 == name) else panic("the file is there")
  contents.utf8() else panic("the file is text")
}

fn legend(headings: Str) -> Text {
  width = headings.words().map(heading => heading.size).max() else panic("it has a heading")
  headings.words().map(heading => "{"{heading}:".pad_end(width + 3)}{meaning(heading)}\n").join("")
}

// These are kept apart from the program's own words, which they check.
table meaning(heading: Str) -> Str {
  "slid"      => "cornered too hard, and came off"
  "swiped"    => "was switched into a car, and came off"
  "stalled"   => "stopped on a dead strip"
  "uncounted" => "passed a checkpoint or the line while off the track"
  "misrouted" => "didn't go the way that it asked at a switch"
  "bumped"    => "ran into the car ahead"
  "missed"    => "lost a packet on a dead strip"
  "garbled"   => "lost a packet to noise"
  else        => panic("the legend has no such heading")
}

// Causes.

test "on the hall circuit, the slides are charged to the dead strip before the curve"
    with scenarios {
  input = layout("steady_hall")
  expect_report("--time 600s --rows 3 --why", input, report("steady_hall"))
}

test "--why says so if no marshal was called" with scenarios {
  input = layout("clean_oval")
  expect_report("--time 10s --rows 2 --why", input, report("clean_oval"))
}

test "a slide is charged to the earliest lost packet that braked, though mending that gains nothing"
    with scenarios {
  input = layout("noise_then_dead_strip")
  expect_report("--time 60s --rows 3 --why", input, report("noise_then_dead_strip"))
}

test "a lost packet that didn't brake isn't charged, and the last wait ends with the race"
    with scenarios {
  input = layout("dead_strip_far_from_curve")
  expect_report("--time 6s --rows 0 --why", input, report("dead_strip_far_from_curve"))
}

test "each lane of a dead strip is charged for its own stalls, and is mended alone" with scenarios {
  input = layout("dead_in_both_lanes")
  expect_report("--time 20s --marshal 5s --rows 2 --why", input, report("dead_in_both_lanes"))
}

test "a slide in the inner lane is charged to the switch that led there" with scenarios {
  input = layout("switch_before_curve")
  expect_report("--time 60s --rows 2 --why", input, report("switch_before_curve"))
}

test "a swipe is charged to the flap if the car didn't ask to change lanes" with scenarios {
  input = layout("dragged_across")
  expect_report("--time 30s --rows 4 --why", input, report("dragged_across"))
}

test "a swipe is charged to the dead strip that lost the button's release" with scenarios {
  input = layout("dead_strip_before_switch")
  expect_report("--time 40s --rows 4 --why", input, report("dead_strip_before_switch"))
}

// Springs.

test "a car that's slower than the spring is misrouted, and quicker ones cross" with scenarios {
  input = layout("slower_than_spring")
  expect_report("--time 20s --rows 0", input, report("slower_than_spring"))
}

test "each switch's spring keeps its own time" with scenarios {
  input = layout("two_springs")
  expect_report("--time 20s --rows 0", input, report("two_springs"))
}

test "a spring's time is rounded down, so a lone car just misses the flap" with scenarios {
  input = layout("lone_car").replace("spring=100", "spring=99.999")
  expect_report("--time 20s --rows 0", input, report("spring_rounded_down"))
}

test "the longest spring lets a slow car across" with scenarios {
  input = layout("lone_car").replace("spring=100", "spring=10000")
  expect_report("--time 20s --rows 0", input, report("longest_spring"))
}

test "--why mends a sprung switch into a straight" with scenarios {
  input = layout("swipes_at_springs")
  expect_report("--time 20s --rows 0 --why", input, report("swipes_at_springs"))
}

test "--why keeps the dead lane of a sprung switch that it mends" with scenarios {
  input = layout("dead_sprung_switch")
  expect_report("--time 20s --rows 0 --why", input, report("dead_sprung_switch"))
}

test "a spring that's too short, or isn't on a switch, is a mistake in the file" with scenarios {
  (piece, message) = each(
    (
      "switch right spring=4.999",
      "spring must be from 5 to 10000 ms, with at most 3 decimals, not '4.999'",
    ),
    ("straight 350 spring=200", "unknown setting 'spring'"),
  )
  input = layout("lone_car").replace("switch right spring=100", piece)
  with_tool(() => {
    expect run_command("-", input: input)
      == CommandResult { exit_code: 1, stderr: "slotcars: line 2: {message}\n" }
  })
}

// Bumps and carries.

test "cars that brake hard into a queue are bumped only for the speed that it takes off them"
    with scenarios {
  input = layout("braking_into_queue")
  expect_report("--time 20s --rows 0", input, report("braking_into_queue"))
}

test "a car that comes off beside a queue is carried to the front of it" with scenarios {
  input = layout("queue")
  expect_report("--time 30s --rows 0 --why", input, report("carried_past_queue"))
}

test "a checkpoint that a car is carried over is uncounted" with scenarios {
  input = layout("queue").replace("90\ncurve", "90\ncheckpoint\ncurve")
  expect_report("--time 30s --rows 0", input, report("carried_over_checkpoint"))
}

// Stuck cars.

test "a race that freezes has every car named as stuck" with scenarios {
  input = layout("frozen")
  expect_report("--time 75s --rows 0", input, report("frozen"))
}

test "a car that's stranded on noise is stuck, and one that moved within the time isn't"
    with scenarios {
  input = layout("stranded")
  expect_report("--time 33s --rows 0 --why", input, report("stranded"))
}

test "no car is stuck in a race that's shorter than 30 s and the marshal's time" with scenarios {
  input = layout("stranded")
  expect_report("--time 34s --marshal 5s --rows 0", input, report("stranded_too_briefly"))
}

test "a car that runs into a stranded one is bumped once, and is stuck too" with scenarios {
  input = layout("stranded").replace("car a d speed=2", "car a d speed=2 accel=100")
  expect_report("--time 45s --rows 0", input, report("stranded_and_bumped"))
}

test "a skid is a move until the car has stopped, to the tick" with scenarios {
  input = layout("skid_beside_full_lane")
  stuck = report("skid_beside_full_lane")
  not_yet = stuck.replace("STUCK for the last 33.000 s or more: c4\n", "")
  expect_report("--time 34130ms --rows 0", input, not_yet)
  expect_report("--time 34135ms --rows 0", input, stuck)
}

// Odd layouts, and the usual options.

test "a skid over a checkpoint or the line is uncounted" with scenarios {
  input = layout("skids_over_line")
  expect_report("--time 20s --rows 0", input, report("skids_over_line"))
}

test "a car is pushed round a track with no power, and that isn't a call" with scenarios {
  input = layout("no_power")
  expect_report("--time 40s --rows 0 --why", input, report("no_power"))
}

test "a track whose ends don't meet is raced, with a warning" with scenarios {
  input = layout("ends_apart")
  expect_report("--time 20s --rows 0", input, report("ends_apart"))
}

test "a race usually lasts ten minutes, and shows 12 rows" with scenarios {
  input = layout("noisy_oval")
  expect_report("--seed 7", input, report("noisy_oval"))
}
