fn race_for(seconds: Int, text: Str) -> Outcome {
  run(layout.parse(text), Settings { ticks: seconds * 200, seed: 1 })
}

test "a car at a steady 2 m/s takes exactly 2.5005 s over 5.001 m" {
  laps =
    race_for(11, "straight 3000\ncheckpoint\nstraight 2001\ndriver a\ncar x a speed=2").cars[0].laps
  expect laps.size == 4 and laps[1..].all(lap => lap.time == 2_500_500)
  expect laps[0].time > 2_500_500  // It was still speeding up at the line.
}

test "a fast car is held up by a slow one in its lane, but not by one in the other" {
  cars = race_for(61, """
    straight 4000
    driver a
    car slow a speed=1
    car free a speed=4
    car stuck a speed=4
    """).cars
  expect cars.map(car => car.laps.size) == [15, 60, 15]
}
