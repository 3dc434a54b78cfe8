import ./layout
import ./track { Track }
import ./units { meter_per_second, millimeter }

// The left lane's curve has a radius of 200 mm, so the car slides off it above 2 m/s. From its top
// speed of 5.11 m/s, where a step of the throttle is 1 cm/s, it needs 1.1 m to brake for that.
const hairpin = """
  curve left 250 180
  straight 5000
  driver ann nerve=100 wobble=100 headway=100
  car red ann speed=5.11 brake=10 grip=20
  """

fn ann() -> Driver {
  plan = layout.parse(hairpin)
  Driver(plan.cars[0], Track(plan).bends, 2, random.new(1))
}

// The throttle at 2 m/s, which is 10 mm a tick, at some distance from the end of a stretch.
fn Driver.throttle_at(
  self,
  side: Side,
  index: Int,
  to_go_mm: Int,
  ahead: Traffic = no_traffic,
  text: Str = hairpin,
) -> Int {
  track = Track(layout.parse(text))
  var driver = copy self
  ground = track.stretch(side, index).ground
  driver.look_from(ground)
  motion = Motion { nose: ground.end - to_go_mm * millimeter, speed: 2 * meter_per_second }
  driver.throttle_for(driver.wish(track.bends, ground, motion, ahead).square)
}

test "a driver is flat out on a straight, and brakes for a curve beyond the line" {
  expect ann().throttle_at(:left, 2, 1200) == 511
  expect ann().throttle_at(:left, 2, 271) == 300  // 3^2 = 2^2 + 2 * 10 * 0.25
  expect ann().throttle_at(:left, 2, 20) == 200
  expect ann().throttle_at(:left, 1, 1) == 200
}

test "the outside lane is faster" { expect ann().throttle_at(:right, 1, 99) == 244 }

test "a driver who is late brakes as if the curve were further off" {
  late = Driver { ..ann(), early: -100_000 }
  expect late.throttle_at(:left, 2, 71) == 300
}

test "a driver matches the speed of a car that's one headway ahead" {
  for (gap_mm, expected) in [(220, 100), (370, 200), (0, 0)] {
    ahead = Traffic { gap: gap_mm * millimeter, speed: meter_per_second }
    expect ann().throttle_at(:left, 2, 4000, ahead) == expected
  }
}

test "a timid driver is flat out on a curve that could be taken at twice the top speed" {
  text = "curve left 99000 9\ndriver ann nerve=50\ncar red ann speed=20 grip=100"
  plan = layout.parse(text)
  timid = Driver(plan.cars[0], Track(plan).bends, 1, random.new(1))
  expect timid.throttle_at(:left, 1, 9000, text: text) == 511
}

test "the throttle is exact on both sides of each of its steps" (top_speed: TopSpeed) {
  plan = layout.parse(hairpin)
  driver = Driver(CarSpec { ..plan.cars[0], top_speed }, Track(plan).bends, 2, random.new(1))
  for step in 0..=full_throttle {
    speed = (step * top_speed).ceil_div(full_throttle)
    expect driver.throttle_for(speed * speed) == step
    if step > 0 { expect driver.throttle_for(speed * speed - 1) == step - 1 }
  }
}
