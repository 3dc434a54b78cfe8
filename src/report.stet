// Writes what the command prints.
import unicode { Align }
import ./call_log { Tolls }
import ./causes { Charge, Place }
import ./floor
import ./lap_log { Lap }
import ./layout { Layout }
import ./race { CarOutcome, Outcome, Stuck }
import ./trouble { Tally, Trouble }
import ./units { Side, meters_text, millimeter, seconds_text, thousandths_text, tick_microseconds }

pub fn text(layout: Layout, outcome: Outcome, max_rows: Int) -> Text {
  [
    track_summary(layout),
    standings(layout, outcome) + stuck_line(layout, outcome.stuck),
    lap_chart(layout, outcome, max_rows),
    trouble_spots(layout, outcome, max_rows),
  ].join("\n")
}

fn track_summary(layout: Layout) -> Text {
  left = meters_text(layout.lane_length(:left))
  right = meters_text(layout.lane_length(:right))
  lanes = "The left lane is {left} m long, and the right lane {right} m."

  footprint = floor.footprint(layout)
  size = "The track takes {meters_text(footprint.length)} m by {meters_text(footprint.width)} m"
  if footprint.gap < millimeter and footprint.skew == 0 {
    return "{lanes}\n{size}, and its ends meet.\n"
  }

  miss = "{meters_text(footprint.gap)} m and {thousandths_text(footprint.skew)} degrees"
  "{lanes}\n{size}.\nITS ENDS DON'T MEET: they miss by {miss}.\n"
}

// A table whose first `text_columns` columns are words, and whose others are numbers.
fn titled_table(title: Str, rows: [List<Text>], text_columns: Int) -> Text {
  alignments = List.filled_by(rows[0].size, i => if i < text_columns { Align.left } else { :right })
  "{title}\n{unicode.format_table(rows, alignments)}"
}

// A key that sorts by most laps, and then by who finished that many first.
fn finishing_rank(car: CarOutcome) -> (Int, Int) { (-car.laps.size, car.laps.last.end) }

// The cars' addresses, with the winner's first.
fn finishing_order(cars: [CarOutcome]) -> List<Int> {
  List.filled_by(cars.size, address => address).sorted_by(address => finishing_rank(cars[address]))
}

// Cars that finish level share a place.
fn finishing_place(cars: [CarOutcome], address: Int) -> Int {
  1 + cars.count(other => finishing_rank(other) < finishing_rank(cars[address]))
}

fn standings(layout: Layout, outcome: Outcome) -> Text {
  var rows: List<List<Text>> = [
    heading(["place", "car", "driver", "laps", "best", "mean"], outcome),
  ]
  for address in finishing_order(outcome.cars) {
    specs = layout.cars[address]
    laps = outcome.cars[address].laps
    place = finishing_place(outcome.cars, address)
    var row: List<Text> = ["{place}", specs.name, specs.driver.name, "{laps.size}"]
    if laps.best_time is some(best) {
      row.extend([seconds_text(best), seconds_text(laps.total_time / laps.size)])
    } else {
      row.extend(["-", "-"])
    }

    rows.push(row + trouble_cells(outcome.cars[address].troubles, outcome))
  }

  titled_table("Standings (times in seconds)", rows, 3)
}

fn stuck_line(layout: Layout, stuck: Stuck) -> Text {
  if stuck.cars.is_empty() { return "" }
  names = stuck.cars.map(address => layout.cars[address].name).join(", ")
  "STUCK for the last {seconds_text(stuck.ticks * tick_microseconds)} s or more: {names}\n"
}

// A row for each lap that's shown, with the time that each car took over it, and the place that the
// car was in at the end of it.
fn lap_chart(layout: Layout, outcome: Outcome, max_rows: Int) -> Text {
  order = finishing_order(outcome.cars)
  lap_count = outcome.cars[order[0]].laps.size
  if lap_count == 0 { return "No car finished a lap.\n" }

  var rows: List<List<Text>> = [["lap"]]
  for address in order { rows[0].push(layout.cars[address].name) }
  shown_laps = spread_over(lap_count, max_rows)
  columns = outcome.cars.map(car => car.laps.pick(shown_laps))
  for index, lap in shown_laps {
    var row: List<Text> = ["{lap + 1}"]
    for address in order { row.push(lap_cell(columns, address, index)) }
    rows.push(row)
  }

  shown = if max_rows < lap_count { ", for {max_rows} of {lap_count} laps" } else { "" }
  titled_table("Lap chart (time and place{shown})", rows, 0)
}

// At most `max_rows` of the numbers below `count`, evenly spaced, and ending with the last.
fn spread_over(count: Int, max_rows: Int) -> List<Int> {
  require count >= 1, max_rows >= 1

  rows = min(count, max_rows)
  if rows == 1 { return [count - 1] }
  List.filled_by(rows, row => row * (count - 1) / (rows - 1))
}

// `columns` has each car's laps, of those that are shown.
fn lap_cell(columns: [List<Lap>], address: Int, row: Int) -> Text {
  own = columns[address].get(row) else return "-"
  ahead = columns.count(laps => laps.get(row) is some(other) and other.end < own.end)
  "{seconds_text(own.time)} P{(ahead + 1).zero_pad("{columns.size}".size)}"
}

// A kind of trouble only gets a column if it happened.
fn troubles_seen(outcome: Outcome) -> List<Trouble> {
  Trouble.all.filter(trouble => outcome.cars.any(car => car.troubles.count(trouble) > 0))
}

fn heading(first: [Str], outcome: Outcome) -> List<Text> {
  first.map(name => "{name}") + troubles_seen(outcome).map(trouble => "{trouble.heading}")
}

fn trouble_cells(tally: Tally, outcome: Outcome) -> List<Text> {
  troubles_seen(outcome).map(trouble => match tally.count(trouble) {
    0 => "."
    count => "{count}"
  })
}

fn place_cells(layout: Layout, place: Place) -> List<Text> {
  piece = layout.pieces[place.piece]
  line = if piece.shape is :start_line { "-" } else { "{piece.line_number}" }
  [line, piece.label, place.side.name]
}

fn worst_title(name: Str, count: Int, max_rows: Int) -> Text {
  if max_rows < count { "{name} (the worst {max_rows} of {count})" } else { "{name} (worst first)" }
}

data Spot { place: Place, tally: Tally }

fn trouble_spots(layout: Layout, outcome: Outcome, max_rows: Int) -> Text {
  var spots = List<Spot>()
  for piece, lanes in outcome.spots {
    for side in Side.all {
      tally = lanes[Int(side)]
      if not tally.is_empty() { spots.push(Spot { place: Place { piece, side }, tally }) }
    }
  }

  if spots.is_empty() { return "There were no trouble spots.\n" }
  spots.sort_by(spot => spot.tally.rank())

  var rows: List<List<Text>> = [heading(["line", "piece", "lane"], outcome)]
  for spot in spots[..min(max_rows, spots.size)] {
    rows.push(place_cells(layout, spot.place) + trouble_cells(spot.tally, outcome))
  }

  title = worst_title("Trouble spots", spots.size, max_rows)
  "{titled_table(title, rows, 3)}\n{legend(outcome)}"
}

fn legend(outcome: Outcome) -> Text {
  rows = troubles_seen(outcome).map(trouble => {
    row: List<Text> = ["{trouble.heading}:", trouble.meaning]
    row
  })

  unicode.format_table(rows, [])
}

// `laps_gained` runs a whole race, so it's only called for the rows that are shown.
pub fn cause_table(
  layout: Layout,
  tolls: Tolls,
  max_rows: Int,
  laps_gained: fn(Charge) -> Int?,
) -> Text {
  if tolls.is_empty() { return "No marshal was called.\n" }
  ranked = tolls.keys().sorted_by(charge => {
    (-tolls[charge].ticks, charge.place.piece, Int(charge.place.side), charge.cause.label)
  })

  var rows: List<List<Text>> = [
    ["line", "piece", "lane", "cause", "calls", "seconds", "laps if mended"],
  ]
  for charge in ranked.first_items(max_rows) {
    toll = tolls[charge]
    seconds = seconds_text(toll.ticks * tick_microseconds)
    cells: List<Text> = [
      charge.cause.label,
      "{toll.calls}",
      seconds,
      gain_cell(laps_gained(charge)),
    ]
    rows.push(place_cells(layout, charge.place) + cells)
  }

  titled_table(worst_title("Causes", ranked.size, max_rows), rows, 4)
}

fn gain_cell(gain: Int?) -> Text {
  laps = gain else return "-"
  if laps > 0 { "+{laps}" } else { "{laps}" }
}
