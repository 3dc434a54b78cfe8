// Writes what the command prints.
import unicode { Align }
import ./layout { Layout }
import ./race { CarOutcome, Outcome }
import ./units { meters_text, seconds_text }

pub fn text(layout: Layout, outcome: Outcome) -> Text {
  [track_summary(layout), standings(layout, outcome)].join("\n")
}

fn track_summary(layout: Layout) -> Text {
  left = meters_text(layout.lane_length(:left))
  right = meters_text(layout.lane_length(:right))
  "The left lane is {left} m long, and the right lane {right} m.\n"
}

// A table whose first `text_columns` columns are words, and whose others are numbers.
fn titled_table(title: Str, rows: [List<Text>], text_columns: Int) -> Text {
  alignments = List.filled_by(rows[0].size, i => if i < text_columns { Align.left } else { :right })
  "{title}\n{unicode.format_table(rows, alignments)}"
}

// The cars' addresses, by most laps, and then by who finished that many first.
fn finishing_order(cars: [CarOutcome]) -> List<Int> {
  List
    .filled_by(cars.size, address => address)
    .sorted_by(address => (-cars[address].laps.size, cars[address].laps.last()?.end else 0))
}

fn standings(layout: Layout, outcome: Outcome) -> Text {
  var rows: List<List<Text>> = [["place", "car", "driver", "laps", "best", "mean"]]
  for index, address in finishing_order(outcome.cars) {
    specs = layout.cars[address]
    times = outcome.cars[address].laps.map(lap => lap.time)
    var row: List<Text> = ["{index + 1}", specs.name, specs.driver.name, "{times.size}"]
    if times.min() is some(best) {
      row.extend([seconds_text(best), seconds_text(times.sum() / times.size)])
    } else {
      row.extend(["-", "-"])
    }

    rows.push(row)
  }

  titled_table("Standings (times in seconds)", rows, 3)
}
