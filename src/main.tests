// These tests run the real main on a simulated machine.
import server/scenarios { CommandResult, run_command }

const oval = """
  straight 2000
  curve left 400 180
  straight 2000
  curve left 400 180
  driver ann
  car red ann
  """

pub fn with_tool(scene: fn()) {
  scenarios.run(main, autostart: false, files: [("oval", oval)], scene)
}

test "a layout is read from a file or from standard input" with scenarios {
  with_tool(() => {
    from_file = run_command("oval -t 10s")
    expect from_file.stdout.starts_with(
      "The left lane is 6.199 m long, and the right lane 6.827 m."
    )
    expect run_command("- -t 10s", input: oval) == CommandResult { stdout: from_file.stdout }
  })
}

test "each mistake has its message and exit code" with scenarios {
  with_tool(() => {
    expect run_command("-", input: "\nramp")
      == CommandResult { exit_code: 1, stderr: "slotcars: line 2: unknown keyword 'ramp'\n" }
    expect run_command("-")
      == CommandResult { exit_code: 1, stderr: "slotcars: there's no track\n" }
    expect run_command("x")
      == CommandResult { exit_code: 2, stderr: "slotcars: \"x\": no such file or folder\n" }
  })
}

test "a race that takes no time has no laps" with scenarios {
  with_tool(() => {
    expect run_command("oval -t 0s").stdout
      .ends_with("No car finished a lap.\n\nThere were no trouble spots.\n")
  })
}

test "--rows limits the lap chart, and 0 shows all of it" with scenarios {
  with_tool(() => {
    expect run_command("oval -t 30s --rows 3").stdout.contains("for 3 of 14 laps")
    expect run_command("oval -t 30s --rows 0").stdout.contains("(time and place)")
    expect run_command("oval --rows -1").exit_code == 2
  })
}

// Besides the wait, a lap has 1 s of driving, 0.5 s each of coasting and pushing, and 46 ms that
// are lost in speeding up.
test "--marshal sets how long a stalled car waits" with scenarios {
  with_tool(() => {
    input = "straight 500 dead=both\nstraight 1000\ndriver a\ncar x a speed=1"
    wait = each(0, 3, 7)
    row = run_command("- -t 30s --marshal {wait}s", input: input).stdout.lines()[6]
    expect row.words().list()[4] == "{2 + wait}.046"
  })
}

const hall: [u8] = embed "../examples/hall.txt"
const hall_report: [u8] = embed "../examples/hall.out"

test "the example gives its report every time, and another with another seed" with scenarios {
  with_tool(() => {
    scenarios.write_file("hall", hall)
    expect run_command("hall --rows 5").stdout.bytes == hall_report
    expect run_command("hall --rows 5 --seed 2").stdout.bytes != hall_report
  })
}

// The second car gets its first packet a tick later, and makes that up exactly.
test "two cars that finish level share first place" with scenarios {
  with_tool(() => {
    level = "straight 4000\ndriver a\ncar x a speed=1 accel=50\ncar y a speed=1 accel=100"
    expect run_command("- -t 5s", input: level).stdout.lines()[5..12] == [
      "place  car  driver  laps   best   mean",
      "1      x    a          1  4.000  4.000",
      "1      y    a          1  4.000  4.000",
      "",
      "Lap chart (time and place)",
      "lap         x         y",
      "  1  4.000 P1  4.000 P1",
    ]
  })
}

// These are "jörg" and "jürg" in Latin-1.
test "names that aren't UTF-8 are refused, and not taken for each other" with scenarios {
  with_tool(() => {
    input = concat(["straight 900\ndriver j", [0xf6], "rg\ncar red j", [0xfc], "rg"])
    expect run_command("- -t 0s", input: input)
      == CommandResult { exit_code: 1, stderr: "slotcars: line 2: the text isn't UTF-8\n" }
  })
}

type NonAscii = u8 where it >= 0x80

test "a name is read exactly or refused, and a comment is never read" (odd: List<NonAscii>)
    with scenarios {
  with_tool(() => {
    name = concat(["zoë", odd])
    input = concat(["straight 900 # ", name, "\ndriver ", name, "\ncar red ", name])
    result = run_command("- -t 0s", input: input)
    if name.utf8() is none {
      expect result
        == CommandResult { exit_code: 1, stderr: "slotcars: line 2: the text isn't UTF-8\n" }
    } else {
      expect result.exit_code == 0 and result.stdout.contains("red  zoë")
    }
  })
}

test "a byte-order mark and CR LF make no difference" with scenarios {
  with_tool(() => {
    expect run_command("- -t 10s", input: "\u{feff}" + oval.replace("\n", "\r\n"))
      == run_command("oval -t 10s")
  })
}

// The whole report for a layout.
fn expect_report(options: Str, input: Str, report: Str) {
  with_tool(() => {
    expect run_command("- {options}", input: input) == CommandResult { stdout: "{report}\n" }
  })
}

fn expect_why(options: Str, input: Str, report: Str) {
  expect_report("{options} --why", input, report)
}

test "a race that freezes has every car named as stuck" with scenarios {
  input = """
    switch right
    straight 350
    curve left 150 180
    straight 350
    switch left
    curve left 150 180
    driver d wobble=0 lanes=weave nerve=64
    car c1 d speed=2
    car c2 d speed=2
    car c3 d speed=2
    car c4 d speed=2
    car c5 d speed=2
    car c6 d speed=2
    car c7 d speed=2
    car c8 d speed=2
    car c9 d speed=2
    car c10 d speed=2
    car c11 d speed=2
    car c12 d speed=2
    car c13 d speed=2
    car c14 d speed=2
    car c15 d speed=2
    car c16 d speed=2
    """
  expect_report("--time 75s --rows 0", input, """
    The left lane is 2.028 m long, and the right lane 2.657 m.
    The track takes 1.200 m by 0.500 m, and its ends meet.

    Standings (times in seconds)
    place  car  driver  laps   best   mean  swiped  misrouted  bumped
    1      c1   d          7  1.962  3.975       1          1       .
    2      c11  d          7  1.970  4.343       .          .       1
    3      c13  d          7  1.953  4.369       .          .       .
    4      c12  d          5  1.965  4.794       1          1       .
    5      c9   d          5  1.972  4.850       2          .       .
    6      c6   d          5  2.970  5.340       1          .       .
    7      c15  d          5  1.984  5.164       2          .       .
    8      c4   d          5  3.172  5.778       1          .       .
    9      c10  d          4  2.338  6.373       2          1       1
    10     c14  d          4  3.007  5.820       2          .       2
    11     c3   d          4  6.179  7.657       2          .       1
    12     c2   d          4  2.729  7.799       3          .       .
    13     c8   d          4  3.272  8.082       3          .       .
    14     c5   d          4  7.160  8.326       3          .       .
    15     c7   d          3  7.168  8.355       3          .       .
    16     c16  d          3  5.788  7.420       2          .       1
    STUCK for the last 33.000 s or more: c1, c2, c3, c4, c5, c6, c7, c8, c9, c10, c11, c12, c13, c14, c15, c16

    Lap chart (time and place)
    lap         c1        c11        c13        c12         c9         c6        c15         c4        c10        c14         c3          c2          c8         c5          c7        c16
      1  3.014 P01  2.443 P05  2.354 P06  2.442 P03  2.441 P04  7.873 P11  2.315 P07  8.418 P13  2.338 P02  3.007 P15  7.236 P08   8.093 P10   8.197 P14  7.160 P09   7.168 P12  7.996 P16
      2  2.304 P01  1.970 P04  1.953 P05  1.965 P02  1.972 P03  2.970 P09  1.984 P06  3.172 P10  7.478 P07  3.152 P12  8.581 P15   2.729 P08   3.272 P11  7.354 P13   7.414 P14  5.788 P16
      3  1.962 P01  2.667 P02  2.998 P03  7.632 P04  7.721 P05  3.463 P07  7.451 P06  3.263 P08  8.321 P09  8.652 P12  6.179 P13   8.608 P10   8.433 P11  9.081 P14  10.481 P15  8.477 P16
      4  3.248 P01  3.497 P02  3.184 P03  4.240 P04  4.281 P05  5.297 P07  4.862 P06  5.474 P08  7.353 P09  8.470 P10  8.632 P11  11.768 P12  12.426 P13  9.710 P14           -          -
      5  3.330 P01  3.672 P02  4.192 P03  7.690 P04  7.833 P05  7.095 P06  9.207 P07  8.562 P08          -          -          -           -           -          -           -          -
      6  4.638 P01  7.125 P02  6.866 P03          -          -          -          -          -          -          -          -           -           -          -           -          -
      7  9.330 P01  9.031 P02  9.040 P03          -          -          -          -          -          -          -          -           -           -          -           -          -

    Trouble spots (worst first)
    line  piece               lane   swiped  misrouted  bumped
    5     switch left         right      17          2       1
    1     switch right        left       11          1       .
    4     straight 350        right       .          .       3
    2     straight 350        right       .          .       1
    3     curve left 150 180  right       .          .       1

    swiped:     was switched into a car, and came off
    misrouted:  didn't go the way that it asked at a switch
    bumped:     ran into the car ahead
    """)
}

test "a car that's stranded on noise is stuck, and one that moved within the time isn't"
    with scenarios {
  input = """
    curve left 500 180
    straight 2000
    curve left 500 180
    straight 1900 noise=100
    straight 100
    driver d wobble=0
    car a d speed=2
    car b d speed=2
    car c d speed=2
    """
  expect_why("--time 33s --rows 0", input, """
    The left lane is 6.827 m long, and the right lane 7.456 m.
    The track takes 3.200 m by 1.200 m, and its ends meet.

    Standings (times in seconds)
    place  car  driver  laps   best   mean  bumped  garbled
    1      b    d          8  3.728  3.733       .      528
    2      a    d          0      -      -       1     2029
    2      c    d          0      -      -       .     2200
    STUCK for the last 33.000 s or more: c

    Lap chart (time and place)
    lap         b  a  c
      1  3.766 P1  -  -
      2  3.728 P1  -  -
      3  3.728 P1  -  -
      4  3.728 P1  -  -
      5  3.728 P1  -  -
      6  3.728 P1  -  -
      7  3.728 P1  -  -
      8  3.728 P1  -  -

    Trouble spots (worst first)
    line  piece                    lane   bumped  garbled
    4     straight 1900 noise=100  left        1     4229
    4     straight 1900 noise=100  right       .      528

    bumped:   ran into the car ahead
    garbled:  lost a packet to noise

    No marshal was called.
    """)
}

test "no car is stuck in a race that's shorter than 30 s and the marshal's time" with scenarios {
  input = """
    curve left 500 180
    straight 2000
    curve left 500 180
    straight 1900 noise=100
    straight 100
    driver d wobble=0
    car a d speed=2
    car b d speed=2
    car c d speed=2
    """
  expect_report("--time 34s --marshal 5s --rows 0", input, """
    The left lane is 6.827 m long, and the right lane 7.456 m.
    The track takes 3.200 m by 1.200 m, and its ends meet.

    Standings (times in seconds)
    place  car  driver  laps   best   mean  bumped  garbled
    1      b    d          9  3.728  3.732       .      572
    2      a    d          0      -      -       1     2096
    2      c    d          0      -      -       .     2266

    Lap chart (time and place)
    lap         b  a  c
      1  3.766 P1  -  -
      2  3.728 P1  -  -
      3  3.728 P1  -  -
      4  3.728 P1  -  -
      5  3.728 P1  -  -
      6  3.728 P1  -  -
      7  3.728 P1  -  -
      8  3.728 P1  -  -
      9  3.728 P1  -  -

    Trouble spots (worst first)
    line  piece                    lane   bumped  garbled
    4     straight 1900 noise=100  left        1     4362
    4     straight 1900 noise=100  right       .      572

    bumped:   ran into the car ahead
    garbled:  lost a packet to noise
    """)
}

test "a car that runs into a stranded one is bumped once, and is stuck too" with scenarios {
  input = """
    curve left 500 180
    straight 2000
    curve left 500 180
    straight 1900 noise=100
    straight 100
    driver d wobble=0
    car a d speed=2 accel=100
    car b d speed=2
    car c d speed=2
    """
  expect_report("--time 45s --rows 0", input, """
    The left lane is 6.827 m long, and the right lane 7.456 m.
    The track takes 3.200 m by 1.200 m, and its ends meet.

    Standings (times in seconds)
    place  car  driver  laps   best   mean  bumped  garbled
    1      b    d         12  3.728  3.731       .      762
    2      a    d          0      -      -       1     2836
    2      c    d          0      -      -       .     3000
    STUCK for the last 33.000 s or more: a, c

    Lap chart (time and place)
    lap         b  a  c
      1  3.766 P1  -  -
      2  3.728 P1  -  -
      3  3.728 P1  -  -
      4  3.728 P1  -  -
      5  3.728 P1  -  -
      6  3.728 P1  -  -
      7  3.728 P1  -  -
      8  3.728 P1  -  -
      9  3.728 P1  -  -
     10  3.728 P1  -  -
     11  3.728 P1  -  -
     12  3.728 P1  -  -

    Trouble spots (worst first)
    line  piece                    lane   bumped  garbled
    4     straight 1900 noise=100  left        1     5836
    4     straight 1900 noise=100  right       .      762

    bumped:   ran into the car ahead
    garbled:  lost a packet to noise
    """)
}
