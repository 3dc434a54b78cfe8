import ./laps { Lap }

fn car_with(lap_ends_ms: [Int]) -> CarOutcome {
  var laps = List<Lap>(), start = 0
  for end in lap_ends_ms {
    laps.push(Lap { end: end * 1000, time: (end - start) * 1000 })
    start = end
  }

  CarOutcome { laps }
}

fn three_cars() -> Layout {
  layout.parse("straight 900\ndriver ann\ncar red ann\ncar blue ann\ncar gray ann")
}

fn close_finish() -> Outcome {
  Outcome { cars: [car_with([1000, 2100, 3300]), car_with([1100, 2100, 3200]), car_with([])] }
}

test "cars with equal laps are placed by who finished them first" {
  expect standings(three_cars(), close_finish()).lines() == [
    "Standings (times in seconds)",
    "place  car   driver  laps   best   mean",
    "1      blue  ann        3  1.000  1.067",
    "2      red   ann        3  1.000  1.100",
    "3      gray  ann        0      -      -",
  ]
}
