// Tests the command itself, by running the real main on a simulated machine. What it prints of a
// race is checked in whole_reports.tests and why.tests.
import server/scenarios { CommandResult, run_command }

const oval = """
  straight 2000
  curve left 400 180
  straight 2000
  curve left 400 180
  driver ann
  car red ann
  """

pub fn with_tool(scene: fn()) {
  scenarios.run(main, autostart: false, files: [("oval", oval)], scene)
}

test "a layout is read from a file or from standard input" with scenarios {
  with_tool(() => {
    from_file = run_command("oval -t 10s")
    expect from_file.stdout.starts_with(
      "The left lane is 6.199 m long, and the right lane 6.827 m."
    )
    expect run_command("- -t 10s", input: oval) == CommandResult { stdout: from_file.stdout }
  })
}

test "each mistake has its message and exit code" with scenarios {
  with_tool(() => {
    expect run_command("-", input: "\nramp")
      == CommandResult { exit_code: 1, stderr: "slotcars: line 2: unknown keyword 'ramp'\n" }
    expect run_command("-")
      == CommandResult { exit_code: 1, stderr: "slotcars: there's no track\n" }
    expect run_command("x")
      == CommandResult { exit_code: 2, stderr: "slotcars: \"x\": no such file or folder\n" }
  })
}

test "a track that's just too short, or a race that's too long, is refused" with scenarios {
  with_tool(() => {
    expect run_command("-", input: "straight 499.999\ndriver a\ncar x a\ncar y a\ncar z a\n")
      == CommandResult {
        exit_code: 1,
        stderr: "slotcars: the track is too short for the starting grid\n",
      }

    expect run_command("- --time 10001h", input: "straight 500\ndriver a\ncar x a\n")
      == CommandResult {
        exit_code: 2,
        stderr: "slotcars: --time: must be from 0s to 10000h (see --help)\n",
      }
  })
}

test "a race that takes no time has no laps" with scenarios {
  with_tool(() => {
    expect run_command("oval -t 0s").stdout
      .ends_with("No car finished a lap.\n\nThere were no trouble spots.\n")
  })
}

test "--rows limits the lap chart, and 0 shows all of it" with scenarios {
  with_tool(() => {
    expect run_command("oval -t 30s --rows 3").stdout.contains("for 3 of 14 laps")
    expect run_command("oval -t 30s --rows 0").stdout.contains("(time and place)")
    expect run_command("oval --rows -1").exit_code == 2
  })
}

// Besides the wait, a lap has 1 s of driving, 0.5 s each of coasting and pushing, and 46 ms that
// are lost in speeding up.
test "--marshal sets how long a stalled car waits" with scenarios {
  with_tool(() => {
    input = "straight 500 dead=both\nstraight 1000\ndriver a\ncar x a speed=1"
    wait = each(0, 3, 7)
    row = run_command("- -t 30s --marshal {wait}s", input: input).stdout.lines()[6]
    expect row.words().list()[4] == "{2 + wait}.046"
  })
}

const hall: [u8] = embed "../examples/hall.txt"
const hall_report: [u8] = embed "../examples/hall.out"

test "the example gives its report every time, and another with another seed" with scenarios {
  with_tool(() => {
    scenarios.write_file("hall", hall)
    expect run_command("hall --rows 5").stdout.bytes == hall_report
    expect run_command("hall --rows 5 --seed 2").stdout.bytes != hall_report
  })
}

const readme: [u8] = embed "../README.md"
const readme_layout: [u8] = embed "../examples/oval.txt"

// Whether README.md has this text as a whole indented block.
fn is_in_readme(text: Str) -> Bool {
  lines = text.lines().map(line => if line.is_empty() { "" } else { "    {line}" })
  readme.contains("\n\n{lines.join("\n")}\n\n")
}

test "README.md's example runs as shown" with scenarios {
  with_tool(() => {
    expect is_in_readme(readme_layout.utf8_lossy())
    usual = run_command("- --time 1m --rows 4", input: readme_layout).stdout
    expect is_in_readme(usual)
    with_causes = run_command("- --time 1m --rows 4 --why", input: readme_layout).stdout
    expect is_in_readme(try with_causes.strip_prefix("{usual}\n"))
  })
}

// The second car gets its first packet a tick later, and makes that up exactly.
test "two cars that finish level share first place" with scenarios {
  with_tool(() => {
    level = "straight 4000\ndriver a\ncar x a speed=1 accel=50\ncar y a speed=1 accel=100"
    expect run_command("- -t 5s", input: level).stdout.lines()[5..12] == [
      "place  car  driver  laps   best   mean",
      "1      x    a          1  4.000  4.000",
      "1      y    a          1  4.000  4.000",
      "",
      "Lap chart (time and place)",
      "lap         x         y",
      "  1  4.000 P1  4.000 P1",
    ]
  })
}

// These are "jörg" and "jürg" in Latin-1.
test "names that aren't UTF-8 are refused, and not taken for each other" with scenarios {
  with_tool(() => {
    input = concat(["straight 900\ndriver j", [0xf6], "rg\ncar red j", [0xfc], "rg"])
    expect run_command("- -t 0s", input: input)
      == CommandResult { exit_code: 1, stderr: "slotcars: line 2: the text isn't UTF-8\n" }
  })
}

type NonAscii = u8 where it >= 0x80

test "a name is read exactly or refused, and a comment is never read" (odd: List<NonAscii>)
    with scenarios {
  with_tool(() => {
    name = concat(["zoë", odd])
    input = concat(["straight 900 # ", name, "\ndriver ", name, "\ncar red ", name])
    result = run_command("- -t 0s", input: input)
    if name.utf8() is none {
      expect result
        == CommandResult { exit_code: 1, stderr: "slotcars: line 2: the text isn't UTF-8\n" }
    } else {
      expect result.exit_code == 0 and result.stdout.contains("red  zoë")
    }
  })
}

test "a byte-order mark and CR LF make no difference" with scenarios {
  with_tool(() => {
    expect run_command("- -t 10s", input: "\u{feff}" + oval.replace("\n", "\r\n"))
      == run_command("oval -t 10s")
  })
}
