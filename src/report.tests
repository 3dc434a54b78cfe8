import ./call_log { Toll }
import ./causes { Cause }
import ./lap_log { LapLog }

fn car_with(lap_ends_ms: [Int]) -> CarOutcome {
  var laps = LapLog(), start = 0
  for end in lap_ends_ms {
    laps.push(Lap { end: end * 1000, time: (end - start) * 1000 })
    start = end
  }

  CarOutcome { laps, troubles: Tally {} }
}

fn three_cars() -> Layout {
  layout.parse("straight 900\ndriver ann\ncar red ann\ncar blue ann\ncar gray ann")
}

fn close_finish() -> Outcome {
  Outcome {
    cars: [car_with([1000, 2100, 3300]), car_with([1100, 2100, 3200]), car_with([])],
    spots: [],
  }
}

test "cars with equal laps are placed by who finished them first" {
  expect standings(three_cars(), close_finish()).lines() == [
    "Standings (times in seconds)",
    "place  car   driver  laps   best   mean",
    "1      blue  ann        3  1.000  1.067",
    "2      red   ann        3  1.000  1.100",
    "3      gray  ann        0      -      -",
  ]
}

test "one call for a marshal is worse than any number of bumps" {
  var outcome = Outcome { ..close_finish(), spots: [[Tally {}; 2], [Tally {}; 2]] }
  expect trouble_spots(three_cars(), outcome, 9) == "There were no trouble spots.\n"

  for (piece, lane, trouble) in [(0, 0, Trouble.bumped), (0, 0, :bumped), (1, 1, :slid_off)] {
    outcome.spots[piece][lane].add(trouble)
    outcome.cars[0].troubles.add(trouble)
  }

  expect trouble_spots(three_cars(), outcome, 2).lines() == [
    "Trouble spots (worst first)",
    "line  piece         lane   slid  bumped",
    "1     straight 900  right     1       .",
    "-     start line    left      .       2",
    "",
    "slid:    cornered too hard, and came off",
    "bumped:  ran into the car ahead",
  ]
  expect trouble_spots(three_cars(), outcome, 1).starts_with("Trouble spots (the worst 1 of 2)")
  expect standings(three_cars(), outcome).lines()[3]
    == "2      red   ann        3  1.000  1.100     1       2"
}

test "the legend says what became of a car, and doesn't guess why" {
  var outcome = close_finish()
  for trouble in [Trouble.misrouted, :uncounted] { outcome.cars[0].troubles.add(trouble) }
  expect legend(outcome).lines() == [
    "uncounted:  passed a checkpoint or the line while off the track",
    "misrouted:  didn't go the way that it asked at a switch",
  ]
}

test "the lap chart shows the lead changing, and a dead heat" {
  expect lap_chart(three_cars(), close_finish(), 3).lines() == [
    "Lap chart (time and place)",
    "lap      blue       red  gray",
    "  1  1.100 P2  1.000 P1     -",
    "  2  1.000 P1  1.100 P1     -",
    "  3  1.100 P1  1.200 P2     -",
  ]
  expect lap_chart(three_cars(), close_finish(), 2)
    .starts_with("Lap chart (time and place, for 2 of 3 laps)")
}

test spread_over {
  3, 12  => [0, 1, 2]
  101, 5 => [0, 25, 50, 75, 100]
  101, 1 => [100]
}

test "the summary says whether the ends meet" {
  expect track_summary(layout.parse("curve left 400 360\ndriver a\ncar x a")).lines()[1]
    == "The track takes 1.000 m by 1.000 m, and its ends meet."
  expect track_summary(three_cars()).lines()[2]
    == "ITS ENDS DON'T MEET: they miss by 0.900 m and 0.000 degrees."
}

// There are so few of these that cars often finish level.
type LapSeconds = Int where 1 <= it <= 2
type FewLaps = List<LapSeconds> where it.size <= 3

test "one car is placed above another just if it did better" (times: [FewLaps; 3]) {
  cars = times.map(laps => car_with(List.filled_by(laps.size, i => laps[..=i].sum(s => s * 1000))))
  var places = Map<Text, Int>()
  for row in standings(three_cars(), Outcome { cars, spots: [] }).lines()[2..] {
    cells = row.words().list()
    places[cells[1]] = cells[0].to_int() else panic("a place is a number")
  }

  expect places.values().is_sorted() and places.values()[0] == 1
  for a, first in three_cars().cars {
    for b, second in three_cars().cars {
      did_better = times[a].size > times[b].size
        or (times[a].size == times[b].size and times[a].sum() < times[b].sum())
      expect (places[first.name] < places[second.name]) == did_better
    }
  }
}

fn tied_tolls() -> Tolls {
  var tolls = Tolls()
  for (piece, side, cause, ticks) in [
    (2, Side.left, Cause.cornering, 200),
    (1, :right, :flap, 200),
    (1, :left, :noise, 200),
    (1, :left, :dead_strip, 200),
    (2, :right, :noise, 201),
  ] {
    tolls[Charge { place: Place { piece, side }, cause }] = Toll { calls: 1 + tolls.size, ticks }
  }

  tolls
}

fn switch_and_curve() -> Layout {
  layout.parse("switch left\ncurve left 400 90\ndriver a\ncar x a")
}

test "causes go by their seconds, and then by the file's order, the lane and the alphabet" {
  text = cause_table(switch_and_curve(), tied_tolls(), 5, charge => match charge.cause {
    :cornering => none
    :dead_strip => 59
    :flap | :lane_change => -3
    :noise => 0
  })

  expect text.lines() == [
    "Causes (worst first)",
    "line  piece              lane   cause       calls  seconds  laps if mended",
    "2     curve left 400 90  right  noise           5    1.005               0",
    "1     switch left        left   dead strip      4    1.000             +59",
    "1     switch left        left   noise           3    1.000               0",
    "1     switch left        right  flap            2    1.000              -3",
    "2     curve left 400 90  left   cornering       1    1.000               -",
  ]
}

test "no race is run for a cause that isn't shown" {
  var races = 0
  text = cause_table(switch_and_curve(), tied_tolls(), 2, _ => {
    races += 1
    0
  })

  expect text.starts_with("Causes (the worst 2 of 5)") and text.lines().size == 4 and races == 2
}
