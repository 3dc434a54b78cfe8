import ./glide { Glide, Motion }
import ./units { Side, meter }

fn all_at(nose: Int) -> Glides { [Glide.halt(0, Motion { nose, speed: 0 }); 64] }

// Whether a switch that starts at 1 m in the left lane and 2 m in the right moves, with one car.
fn moves_with_car_at(side: Side, nose: Int) -> Bool {
  var switch = Switch([meter, 2 * meter]), rings = [Ring(5 * meter), Ring(5 * meter)]
  _ = rings[Int(side)].insert(all_at(nose), 0, 0, nose)
  switch.request(true)
  _ = switch.settle(edit rings, all_at(nose), 0)
  switch.is_thrown
}

test moves_with_car_at {
  :left, 1_099_999_999  => true
  :left, 1_100_000_000  => false
  :left, 1_299_999_999  => false
  :left, 1_300_000_000  => true
  :left, 2_200_000_000  => true
  :right, 2_200_000_000 => false
  :right, 1_200_000_000 => true
}

test "a request waits for the flap to be clear" {
  var switch = Switch([0, 0]), rings = [Ring(meter), Ring(meter)]
  glides = all_at(200 * millimeter)
  _ = rings[0].insert(glides, 0, 7, 200 * millimeter)
  switch.request(true)
  expect switch.settle(edit rings, glides, 0) == Obstacle { car: 7, distance: 100 * millimeter }
  expect not switch.is_settled()
  rings[0].remove(7)
  expect switch.settle(edit rings, glides, 0) is none
  expect switch.is_settled() and switch.is_thrown
}
