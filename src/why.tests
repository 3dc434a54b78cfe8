// Checks what --why prints for random files, against the standings and against files that are
// mended by hand.
import server/scenarios { run_command }
import ./main { with_tool }
import ./samples { random_file }

// The rows of the table that has this title, each as a map from its headings to its cells.
fn table_in(report: Str, title: Str) -> List<Map<Text, Text>> {
  section = report.split_text("\n\n").first_where(text => text.starts_with(title)) else return []
  rows = section.lines()[1..].map(line => {
    line.split_text("  ").filter(cell => not cell.is_blank()).map(cell => "{cell.trim()}")
  })

  rows[1..].map(cells => Map.of_pairs(List.filled_by(cells.size, i => (rows[0][i], cells[i]))))
}

// A kind of trouble that didn't happen has no column.
fn column_total(rows: [Map<Text, Text>], heading: Str) -> Int {
  rows.sum(row => match row.get(heading) {
    none | some(".") => 0
    some(cell) => cell.to_int() else panic("it's a number")
  })
}

fn without_setting(line: Str, name: Str) -> Text {
  line.words().filter(word => not word.starts_with("{name}=")).join(" ")
}

// Edits a line of a file as the row of a cause says to.
fn mended_by_hand(file: Str, row: Map<Text, Text>) -> Text {
  var lines = file.lines().map(line => "{line}")
  edit line = lines[(row["line"].to_int() else panic("it's a number")) - 1]
  other_lane = if row["lane"] == "left" { "right" } else { "left" }
  line = match row["cause"] {
    "dead strip" => line.replace("dead={row["lane"]}", "").replace("=both", "={other_lane}")
    "noise" => without_setting(line, "noise")
    else => without_setting(line, "spring").replace("switch {other_lane}", "straight 350")
  }

  lines.join("\n")
}

test "--why adds to the usual report, its calls add up, and each gain is that of the edited file" (
  seed: Int,
) with scenarios {
  set_time_limit(120s)
  with_tool(() => {
    (left, right) = each(("", ""), (" spring=60", " spring=400"))
    file = random_file(seed)
      .replace("switch left", "switch left{left}")
      .replace("switch right", "switch right{right}")
    command = "- --time 20s --marshal 300ms --seed={seed} --rows 0"
    usual = run_command(command, input: file).stdout
    report = run_command("{command} --why", input: file).stdout
    expect report.starts_with("{usual}\n")

    standings = table_in(usual, "Standings")
    rows = table_in(report, "Causes")
    expect column_total(rows, "calls")
      == ["slid", "swiped", "stalled"].sum(heading => column_total(standings, heading))
    for row in rows {
      if row["cause"] == "cornering" {
        expect row["laps if mended"] == "-"
        continue
      }

      again = table_in(run_command(command, input: mended_by_hand(file, row)).stdout, "Standings")
      expect again.size == standings.size
      expect row["laps if mended"].to_int()
        == column_total(again, "laps") - column_total(standings, "laps")
    }
  })
}
