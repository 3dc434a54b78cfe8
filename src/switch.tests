import ./glide { Glide, Motion }
import ./units { Side, meter }

fn all_at(nose: Int) -> Glides { [Glide.halt(0, Motion { nose, speed: 0 }); 64] }

// Whether a switch that starts at 1 m in the left lane and 2 m in the right moves, with one car.
fn moves_with_car_at(side: Side, nose: Int) -> Bool {
  var switch = Switch([meter, 2 * meter]), rings = [Ring(5 * meter), Ring(5 * meter)]
  _ = rings[Int(side)].insert(all_at(nose), 0, 0, nose)
  switch.request(true, 0)
  _ = switch.settle(edit rings, all_at(nose), 0)
  switch.is_thrown
}

test moves_with_car_at {
  :left, 1_099_999_999  => true
  :left, 1_100_000_000  => false
  :left, 1_299_999_999  => false
  :left, 1_300_000_000  => true
  :left, 2_200_000_000  => true
  :right, 2_200_000_000 => false
  :right, 1_200_000_000 => true
}

test "a request waits for the flap to be clear" {
  var switch = Switch([0, 0]), rings = [Ring(meter), Ring(meter)]
  glides = all_at(200 * millimeter)
  _ = rings[0].insert(glides, 0, 7, 200 * millimeter)
  switch.request(true, 0)
  expect switch.settle(edit rings, glides, 0) == Obstacle { car: 7, distance: 100 * millimeter }
  expect not switch.is_settled()
  rings[0].remove(7)
  expect switch.settle(edit rings, glides, 0) is none
  expect switch.is_settled() and switch.is_thrown
}

// The ticks in which a clear flap moves, if cars come to the sensor in these ticks.
fn moves_with(spring: Spring?, asking: [Int], not_asking: [Int]) -> List<Int> {
  var switch = Switch([0, 0], spring), rings = [Ring(meter), Ring(meter)], moves = List<Int>()
  for tick in 0..2000 {
    was_thrown = switch.is_thrown
    if asking.has(tick) or not_asking.has(tick) { switch.request(asking.has(tick), tick) }
    switch.spring_back(tick)
    _ = switch.settle(edit rings, all_at(0), tick)
    if switch.is_thrown != was_thrown { moves.push(tick) }
  }

  moves
}

test moves_with {
  none, [1000], []         => [1000]
  40, [1000], []           => [1000, 1040]
  1, [1000], []            => [1000, 1001]
  40, [1000, 1030], []     => [1000, 1070]
  40, [1000, 1040], []     => [1000, 1080]
  40, [1000, 1041], []     => [1000, 1040, 1041, 1081]
  40, [1000], [1010]       => [1000, 1010]
  40, [1000, 1020], [1010] => [1000, 1010, 1020, 1060]
}

test "a spring doesn't move the flap beneath a car, but does once it's clear" {
  var switch = Switch([0, 0], 40), rings = [Ring(meter), Ring(meter)]
  glides = all_at(200 * millimeter)
  switch.request(true, 0)
  _ = switch.settle(edit rings, glides, 0)
  _ = rings[1].insert(glides, 40, 7, 200 * millimeter)
  switch.spring_back(40)
  expect switch.settle(edit rings, glides, 40) is not none and switch.is_thrown
  rings[1].remove(7)
  expect switch.settle(edit rings, glides, 41) is none and not switch.is_thrown
}
