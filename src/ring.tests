import ./units { Speed, max_speed, meter, millimeter }

fn ring_with(noses_mm: [Int]) -> Ring {
  var ring = Ring(meter)
  for car, nose in noses_mm {
    if not ring.insert(car, nose * millimeter) { panic("the test's cars fit") }
  }

  ring
}

fn steady(speed: Speed) -> Motion {
  Motion { speed, target: speed, rise: max_speed, to_go: 1000 * meter }
}

fn Ring.places(self) -> List<(Int, Int)> { @slots.map(slot => (slot.car, slot.nose / millimeter)) }

test "a car fits nose to tail with another, even across the line, but no closer" {
  ring = ring_with([50])
  expect ring.has_room(200 * millimeter, 0) and not ring.has_room(200 * millimeter - 1, 0)
  expect ring.has_room(900 * millimeter, 0) and not ring.has_room(900 * millimeter + 1, 0)
  expect not ring.has_room(50 * millimeter, 0)
  expect ring.has_room(210 * millimeter, 10 * millimeter)
  expect not ring.has_room(210 * millimeter, 10 * millimeter + 1)
  expect ring.has_room(890 * millimeter, 0, 10 * millimeter)
  expect not ring.has_room(890 * millimeter, 0, 10 * millimeter + 1)
}

test "the car ahead is found round the line" {
  expect ring_with([100, 800]).ahead_of(800 * millimeter)
    == Neighbor { car: 0, gap: 150 * millimeter }
  expect ring_with([]).ahead_of(0) is none
}

test "a fast car stops at the tail of a parked one beyond the line" {
  var ring = ring_with([200, 880]), motions = [steady(0), steady(max_speed)]
  expect ring.advance(edit motions) == 0b01
  expect ring.places() == [(0, 200), (1, 980)]
  expect ring.advance(edit motions) == 0b11
  expect ring.places() == [(1, 50), (0, 200)]
  ring.remove(0)
  expect ring.places() == [(1, 50)]
}

test "cars stay in their order at any speeds" (speeds: List<[Speed; 4]>) {
  var ring = ring_with([0, 150, 500, 850])
  var traveled = [0, 150 * millimeter, 500 * millimeter, 850 * millimeter]
  for tick in speeds {
    var motions = tick.map(speed => steady(speed))
    _ = ring.advance(edit motions)
    for car in 0..4 { traveled[car] += motions[car].speed }
    for car in 0..3 { expect traveled[car] + car_length <= traveled[car + 1] }
    expect traveled[3] + car_length <= traveled[0] + meter
    expect ring.slots.size == 4 and ring.slots.all(slot => slot.nose == traveled[slot.car] % meter)
  }
}
