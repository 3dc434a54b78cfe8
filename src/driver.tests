import ./layout
import ./units { meter_per_second, millimeter }

// The left lane's curve has a radius of 200 mm, so the car slides off it above 2 m/s. From its top
// speed of 5.11 m/s, where a step of the throttle is 1 cm/s, it needs 1.1 m to brake for that.
const hairpin = """
  curve left 250 180
  straight 5000
  driver ann nerve=100 wobble=100 headway=100
  car red ann speed=5.11 brake=10 grip=20
  """

fn ann() -> Driver {
  plan = layout.parse(hairpin)
  Driver(plan.cars[0], Track(plan), 2, random.new(1))
}

// At 2 m/s, which is 10 mm a tick.
fn cruising(to_go_mm: Int) -> Motion {
  Motion { speed: 2 * meter_per_second, to_go: to_go_mm * millimeter }
}

test "a driver is flat out on a straight, and brakes for a curve beyond the line" {
  expect ann().wish(:left, 2, cruising(1200), none).throttle == 511
  expect ann().wish(:left, 2, cruising(271), none).throttle == 300  // 3^2 = 2^2 + 2 * 10 * 0.25
  expect ann().wish(:left, 2, cruising(20), none).throttle == 200
  expect ann().wish(:left, 1, cruising(1), none).throttle == 200
}

test "the outside lane is faster" {
  expect ann().wish(:right, 1, cruising(99), none).throttle == 244
}

test "a driver who is late brakes as if the curve were further off" {
  late = Driver { ..ann(), early: -100_000 }
  expect late.wish(:left, 2, cruising(71), none).throttle == 300
}

test "a driver matches the speed of a car that's one headway ahead" {
  for (gap_mm, expected) in [(220, 100), (370, 200), (0, 0)] {
    ahead = Traffic { gap: gap_mm * millimeter, speed: meter_per_second }
    expect ann().wish(:left, 2, cruising(4000), ahead).throttle == expected
  }
}

test "a timid driver is flat out on a curve that could be taken at twice the top speed" {
  plan = layout.parse("curve left 99000 9\ndriver ann nerve=50\ncar red ann speed=20 grip=100")
  timid = Driver(plan.cars[0], Track(plan), 1, random.new(1))
  expect timid.wish(:left, 1, cruising(9000), none).throttle == 511
}
