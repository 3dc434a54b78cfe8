import ./glide { Motion }
import ./units { meter, millimeter }

// A meter of lane, with cars at rest.
type Parked { ring: Ring = Ring(meter), glides: Glides = [at_rest(0); address_count] }

fn at_rest(nose: Int) -> Glide { Glide.halt(0, Motion { nose, speed: 0 }) }

fn Parked.insert(edit self, car: Address, nose: Int, clearance: Size = 0) -> Bool {
  @glides[car] = at_rest(nose)
  @ring.insert(@glides, 0, car, nose, clearance) is none
}

fn parked_at(noses_mm: [Int]) -> Parked {
  var parked = Parked {}
  for car, nose in noses_mm {
    if not parked.insert(car, nose * millimeter) { panic("the test's cars fit") }
  }

  parked
}

fn fits_by_car_at_50(nose: Int, clear_behind: Size) -> Bool {
  var parked = parked_at([50])
  parked.insert(1, nose, clear_behind)
}

test "a car fits nose to tail with another, even across the line, but no closer" {
  expect fits_by_car_at_50(200 * millimeter, 0) and not fits_by_car_at_50(200 * millimeter - 1, 0)
  expect fits_by_car_at_50(900 * millimeter, 0) and not fits_by_car_at_50(900 * millimeter + 1, 0)
  expect not fits_by_car_at_50(50 * millimeter, 0)
  expect fits_by_car_at_50(210 * millimeter, 10 * millimeter)
  expect not fits_by_car_at_50(210 * millimeter, 10 * millimeter + 1)
}

test "a driver who looks wants clear track both ahead and behind" {
  var parked = parked_at([50])
  nose = each(210, 890) * millimeter
  expect parked.ring.has_room(parked.glides, 0, nose, 10 * millimeter)
  expect not parked.ring.has_room(parked.glides, 0, nose, 10 * millimeter + 1)
}

test "the car ahead is found round the line" {
  var parked = parked_at([100, 800]), empty = parked_at([])
  expect parked.ring.around(parked.glides, 0, 800 * millimeter)?.ahead
    == Neighbor { car: 0, gap: 150 * millimeter }
  expect empty.ring.around(empty.glides, 0, 0) is none
}

type SomeCar = Int where 0 <= it < 8
type Place = Int where 0 <= it < 40

// Each step takes a car out of the lane if it's in it, and otherwise tries to put it in.
test "a car joins exactly where it fits, and the ring stays in order" (
  steps: List<(SomeCar, Place)>,
) {
  var parked = Parked {}, model = List<(Int, Int)>()
  for (car, place) in steps {
    nose = place * 25 * millimeter
    if model.any(other => other.1 == car) {
      parked.ring.remove(car)
      model.retain(other => other.1 != car)
    } else {
      fits = model.all(other => car_length <= (other.0 - nose).abs() <= meter - car_length)
      expect parked.insert(car, nose) == fits
      if fits { model.push((nose, car)) }
    }

    model.sort()
    for other in 0..address_count {
      expect parked.ring.members.includes(other) == model.any(each_car => each_car.1 == other)
    }

    for i, (_, behind) in model {
      ahead = model[(i + 1) % model.size].1
      expect parked.ring.ahead[behind] == ahead and parked.ring.behind[ahead] == behind
    }
  }
}

fn way_to_room_mm(noses_mm: [Int], from_mm: Int) -> Int? {
  var parked = parked_at(noses_mm)
  parked.ring.way_to_room(parked.glides, 0, from_mm * millimeter).map(way => way / millimeter)
}

test way_to_room_mm {
  [], 500                 => 0
  [500], 350              => 0
  [500], 351              => 299
  [500], 500              => 150
  [500], 650              => 0
  [100, 400], 100         => 150
  [100, 399], 100         => 449
  [900, 50], 800          => 400
  [0, 300, 550, 800], 151 => 999
  [0, 299, 550, 800], 151 => none
}
