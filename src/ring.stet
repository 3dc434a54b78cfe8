// The cars in one lane, in their order around it. A car can only meet the next one in the ring, so
// that's the only one that it's compared with. The ring has the order, and the glides the places.
import ./car_set { CarSet }
import ./glide { Glide }
import ./packet { Address, address_count }
import ./units { Tick, car_length }

// Each car's glide, by its address.
pub type Glides = [Glide; address_count]

type Links = [Address; address_count]

const part_count = 64

pub type Ring {
  pub readonly length: Int,
  pub readonly members: CarSet = CarSet(),
  pub readonly ahead: Links = [0; address_count],
  pub readonly behind: Links = [0; address_count],
  // For each part of the lane, the car that was last found there, as a place to start looking.
  last_found: [Address; part_count] = [0; part_count],
  part_shift: Int,
}
  claim @length >= car_length
  claim are_linked(@members, @ahead, @behind)

spec fn are_linked(members: CarSet, ahead: Links, behind: Links) -> Bool {
  opaque

  every car: Address {
    if members.has(car) {
      members.has(ahead[car])
        and behind[ahead[car]] == car
        and members.has(behind[car])
        and ahead[behind[car]] == car
    }
  }
}

// A car may have crossed the line in this tick, and not yet have been put back by a lap.
pub spec fn Ring.place(self, glides: Glides, tick: Int, car: Address) -> Int {
  nose = glides[car].nose_at(tick)
  if nose < @length { nose } else { nose - @length }
}

// How far one place is ahead of another. One that's level is a lap ahead.
pub spec fn Ring.lead(self, from: Int, to: Int) -> Int {
  if to > from { to - from } else { to - from + @length }
}

// Whether two cars with their noses at these places are clear of each other, both ways round.
pub spec fn Ring.are_apart(self, first: Int, second: Int) -> Bool {
  car_length <= (first - second).abs() <= @length - car_length
}

// At the end of a tick no two cars overlap, and each is linked to the nearest one ahead of it.
pub spec fn Ring.is_in_order(self, glides: Glides, tick: Int) -> Bool {
  opaque

  every car: Address {
    if @members.has(car) {
      place = @place(glides, tick, car)
      0 <= place < @length and every other: Address {
        if @members.has(other) {
          (other == car or @are_apart(place, @place(glides, tick, other)))
            and @lead(place, @place(glides, tick, @ahead[car]))
              <= @lead(place, @place(glides, tick, other))
        }
      }
    }
  }
}

// The clear track in front of a car.
pub spec fn Ring.gap_ahead(self, glides: Glides, tick: Int, car: Address) -> Int {
  @lead(@place(glides, tick, car), @place(glides, tick, @ahead[car])) - car_length
}

// Whether another car with its nose at `nose` would overlap none of these.
pub spec fn Ring.fits(self, glides: Glides, tick: Int, nose: Int) -> Bool {
  every car: Address {
    if @members.has(car) { @are_apart(nose, @place(glides, tick, car)) }
  }
}

pub spec fn Ring.is_full(self, glides: Glides, tick: Int) -> Bool {
  opaque

  every nose in 0..@length { not @fits(glides, tick, nose) }
}

// Whether there's no room from `nose` until at least `way` ahead of it.
spec fn Ring.is_blocked(self, glides: Glides, tick: Int, nose: Int, way: Int) -> Bool {
  every place in 0..@length {
    if @fits(glides, tick, place) {
      way <= if place == nose { 0 } else { @lead(nose, place) }
    }
  }
}

// Whether nothing differs but where a search starts.
pub spec fn Ring.is_same_as(self, other: Ring) -> Bool {
  @length == other.length
    and @members == other.members
    and @ahead == other.ahead
    and @behind == other.behind
}

pub fn Ring.new(length: Int) -> Ring {
  require length >= car_length
  claim result.length == length and every car: Address { not result.members.has(car) }

  Ring { length, part_shift: (length / part_count).bit_width() }
}

// The clear track from a nose to the tail of a car ahead, which is negative if they overlap. A car
// that's level is a lap ahead, so one that's alone follows its own tail.
pub inline fn Ring.gap(self, nose: Int, nose_ahead: Int) -> Int {
  claim result == @lead(nose, nose_ahead) - car_length

  lead = nose_ahead - nose
  lap = if lead > 0 { 0 } else { @length }
  lead + lap - car_length
}

pub data Neighbor { car: Address, gap: Int }
pub data Neighbors { behind: Neighbor, ahead: Neighbor }

inline fn Ring.neighbor(self, glides: Glides, tick: Tick, nose: Int, car: Address) -> Neighbor {
  claim result.car == car and result.gap == @lead(nose, @place(glides, tick, car)) - car_length

  place = glides[car].at(tick).nose
  Neighbor { car, gap: @gap(nose, if place < @length { place } else { place - @length }) }
}

// The cars on each side of a nose at the end of a tick, or none if the lane is empty.
pub fn Ring.around(edit self, glides: Glides, tick: Tick, nose: Int) -> Neighbors? {
  claim @is_same_as(old self)
  claim if result is some(near) {
    @members.has(near.behind.car)
      and @members.has(near.ahead.car)
      and @ahead[near.behind.car] == near.ahead.car
      and near.ahead.gap == @lead(nose, @place(glides, tick, near.ahead.car)) - car_length
      and near.behind.gap
        == @length - @lead(nose, @place(glides, tick, near.behind.car)) - car_length
  } else {
    every car: Address { not @members.has(car) }
  }

  // No car is nearer than they are.
  claim if (old self).is_in_order(glides, tick) and 0 <= nose < @length and result is some(near) {
    every car: Address {
      if @members.has(car) {
        @lead(nose, @place(glides, tick, near.ahead.car))
          <= @lead(nose, @place(glides, tick, car))
          <= @lead(nose, @place(glides, tick, near.behind.car))
      }
    }
  }

  if @members.is_empty() { return none }
  part = nose >> @part_shift
  first = if @members.includes(@last_found[part]) { @last_found[part] } else { @members.first() }

  // Both gaps are measured forward from the nose, so the car behind has the largest of all.
  var ahead = @neighbor(glides, tick, nose, first), behind = ahead
  if ahead.gap < @length / 2 {
    loop {
      // This goes back from a car that's ahead, keeping its gap.
      invariant ahead.gap == @lead(nose, @place(glides, tick, ahead.car)) - car_length

      behind = @neighbor(glides, tick, nose, @behind[ahead.car])
      if behind.gap >= ahead.gap { break }
      ahead = behind
    }
  } else {
    loop {
      // This goes forward from a car that's behind, keeping its gap.
      invariant behind.gap == @lead(nose, @place(glides, tick, behind.car)) - car_length

      ahead = @neighbor(glides, tick, nose, @ahead[behind.car])
      if ahead.gap <= behind.gap { break }
      behind = ahead
    }
  }

  @last_found[part] = ahead.car
  behind.gap = @length - 2 * car_length - behind.gap
  Neighbors { behind, ahead }
}

// Whether another car would fit with its nose at `nose`, with this much clear track around it.
pub fn Ring.has_room(edit self, glides: Glides, tick: Tick, nose: Int, clearance: Size) -> Bool {
  claim @is_same_as(old self)

  near = @around(glides, tick, nose) else return true
  near.ahead.gap >= clearance and near.behind.gap >= clearance
}

// A car that's in the way until it has gone this much further, or left its lane.
pub data Obstacle { car: Address, distance: Int }

// How far another car would have to go from `nose` to overlap none, or none if the lane is full.
pub fn Ring.way_to_room(edit self, glides: Glides, tick: Tick, nose: Int) -> Int? {
  require 0 <= nose < @length
  proved require @is_in_order(glides, tick)
  claim @is_same_as(old self)

  // A car fits there, and nowhere nearer.
  claim if result is some(way) {
    0 <= way < @length
      and (old self).fits(glides, tick, @beyond(nose, way))
      and (old self).is_blocked(glides, tick, nose, way)
  } else {
    (old self).is_full(glides, tick)
  }

  var way = 0
  while way < @length {
    // Each step goes just clear of a car that's in the way.
    invariant @is_same_as(old self) and way >= 0 and (old self).is_blocked(glides, tick, nose, way)

    proof stays_in_order(old self, glides, tick, self, glides)
    near = @around(glides, tick, @beyond(nose, way)) else return way
    if near.ahead.gap < 0 {
      way += near.ahead.gap + 2 * car_length
    } else if near.behind.gap < 0 {
      way -= near.behind.gap
    } else {
      return way
    }
  }

  none
}

// The place that's `way` ahead of a nose, which is less than a lap.
pub inline fn Ring.beyond(self, nose: Int, way: Int) -> Int {
  if way < @length - nose { nose + way } else { way - (@length - nose) }
}

// Puts a car in the lane, unless there's no room for it and for `clearance` behind it.
pub fn Ring.insert(
  edit self,
  glides: Glides,
  tick: Tick,
  car: Address,
  nose: Int,
  clearance: Size = 0,
) -> Obstacle? {
  require 0 <= nose < @length, not @members.includes(car)
  spec was_in_order = (old self).is_in_order(glides, tick)

  // A car joins exactly where it fits.
  claim if was_in_order {
    (result is none) == every other: Address {
      if (old self).members.has(other) {
        place = @place(glides, tick, other)
        @are_apart(nose, place) and @lead(place, nose) >= car_length + clearance
      }
    }
  }

  claim if result is some(obstacle) { @is_same_as(old self) and @members.has(obstacle.car) }
  claim if result is some(obstacle) and was_in_order { obstacle.distance > 0 }
  claim if result is none { @has_gained(old self, car) }

  // The ring is in order again once the car's glide puts it there.
  claim if result is none and was_in_order {
    every placed: Glides {
      if placed[car].nose_at(tick) == nose
          and (old self).has_same_places(glides, tick, placed, tick) {
        @is_in_order(placed, tick)
      }
    }
  }

  if @around(glides, tick, nose) is some(Neighbors { behind, ahead }) {
    proof if was_in_order {
      is_on_lane(old self, glides, tick, behind.car)
      is_on_lane(old self, glides, tick, ahead.car)
    }

    if behind.gap < clearance {
      return Obstacle { car: behind.car, distance: behind.gap + 2 * car_length }
    }

    if ahead.gap < 0 { return Obstacle { car: ahead.car, distance: -ahead.gap } }
    (@ahead[behind.car], @behind[car]) = (car, behind.car)
    (@ahead[car], @behind[ahead.car]) = (ahead.car, car)
  } else {
    (@ahead[car], @behind[car]) = (car, car)
  }

  @members.add(car)
  none
}

pub fn Ring.remove(edit self, car: Address) {
  require @members.includes(car)
  claim (old self).has_gained(self, car)

  (behind, ahead) = (@behind[car], @ahead[car])
  (@ahead[behind], @behind[ahead]) = (ahead, behind)
  @members.remove(car)
}

// Whether this is the `smaller` ring with one more car, and the others in the same order.
pub spec fn Ring.has_gained(self, smaller: Ring, car: Address) -> Bool {
  @length == smaller.length
    and @members.has(car)
    and not smaller.members.has(car)
    and every other: Address {
      if other != car {
        @members.has(other) == smaller.members.has(other)
          and if @members.has(other) {
            smaller.ahead[other] == if @ahead[other] == car { @ahead[car] } else { @ahead[other] }
          }
      }
    }
}

pub spec fn Ring.has_same_places(
  self,
  glides: Glides,
  tick: Int,
  later: Glides,
  later_tick: Int,
) -> Bool {
  every car: Address {
    if @members.has(car) { @place(later, later_tick, car) == @place(glides, tick, car) }
  }
}

pub proof fn has_neighbors(ring: Ring, car: Address) {
  require ring.members.has(car)
  claim ring.members.has(ring.ahead[car]) and ring.behind[ring.ahead[car]] == car
  claim ring.members.has(ring.behind[car]) and ring.ahead[ring.behind[car]] == car
}

pub proof fn is_on_lane(ring: Ring, glides: Glides, tick: Int, car: Address) {
  require ring.is_in_order(glides, tick), ring.members.has(car)
  claim 0 <= ring.place(glides, tick, car) < ring.length
  claim ring.gap_ahead(glides, tick, car) >= 0
}

// In a full lane no gap is as long as a car.
pub proof fn has_short_gap(ring: Ring, glides: Glides, tick: Int, car: Address) {
  spec nose = ring.place(glides, tick, car) + car_length
  spec place = if nose < ring.length { nose } else { nose - ring.length }

  require ring.is_in_order(glides, tick), ring.is_full(glides, tick), ring.members.has(car)

  claim ring.gap_ahead(glides, tick, car) < car_length

  prove not ring.fits(glides, tick, place)
}

// A full lane is still full if none of its cars has left or moved.
pub proof fn stays_full(ring: Ring, glides: Glides, tick: Int, larger: Ring, later: Glides) {
  require ring.is_full(glides, tick), larger.length == ring.length
  require every car: Address {
    if ring.members.has(car) { larger.members.has(car) and later[car] == glides[car] }
  }

  claim larger.is_full(later, tick)
}

pub proof fn stays_in_order(ring: Ring, glides: Glides, tick: Int, same: Ring, later: Glides) {
  require ring.is_in_order(glides, tick), same.is_same_as(ring)
  require ring.has_same_places(glides, tick, later, tick)
  claim same.is_in_order(later, tick)
}

// When a car leaves, the others are still in order, and none has a shorter gap ahead.
pub proof fn closes_up(ring: Ring, glides: Glides, tick: Int, car: Address, smaller: Ring) {
  require ring.is_in_order(glides, tick), ring.has_gained(smaller, car)
  claim smaller.is_in_order(glides, tick)
  claim every other: Address {
    if smaller.members.has(other) {
      smaller.gap_ahead(glides, tick, other) >= ring.gap_ahead(glides, tick, other)
    }
  }

  has_neighbors(ring, car)
}

// Whether each car starts short of the line, and goes forward by no more than the gap that it had.
pub spec fn Ring.moves_within_gaps(self, glides: Glides, tick: Int, later: Glides) -> Bool {
  every car: Address {
    if @members.has(car) {
      glides[car].nose_at(tick) < @length
        and 0 <= travel(glides, tick, later, car) <= @gap_ahead(glides, tick, car)
    }
  }
}

// How far a car goes in the tick after `tick`.
pub spec fn travel(glides: Glides, tick: Int, later: Glides, car: Address) -> Int {
  later[car].nose_at(tick + 1) - glides[car].nose_at(tick)
}

// After such a move the ring is still in order, and no car has passed another: each lead has
// changed by just the difference in how far the two went, and not by a lap.
pub proof fn no_car_passes(ring: Ring, glides: Glides, tick: Int, later: Glides) {
  require ring.is_in_order(glides, tick), ring.moves_within_gaps(glides, tick, later)
  claim ring.is_in_order(later, tick + 1)
  claim every car: Address {
    every other: Address {
      if ring.members.has(car) and ring.members.has(other) {
        ring.lead(ring.place(later, tick + 1, car), ring.place(later, tick + 1, other))
          == ring.lead(ring.place(glides, tick, car), ring.place(glides, tick, other))
            + travel(glides, tick, later, other)
            - travel(glides, tick, later, car)
      }
    }
  }

  prove every car: Address {
    every other: Address {
      if ring.members.has(car) and ring.members.has(other) {
        pair_is_kept(ring, glides, tick, later, car, other)
      }
    }
  } by {
    keeps_pair(ring, glides, tick, later, car, other)
  }
}

spec fn pair_is_kept(
  ring: Ring,
  glides: Glides,
  tick: Int,
  later: Glides,
  car: Address,
  other: Address,
) -> Bool {
  place = ring.place(later, tick + 1, car)
  lead = ring.lead(place, ring.place(later, tick + 1, other))
  0 <= place < ring.length
    and (other == car or ring.are_apart(place, ring.place(later, tick + 1, other)))
    and ring.lead(place, ring.place(later, tick + 1, ring.ahead[car])) <= lead
    and lead
      == ring.lead(ring.place(glides, tick, car), ring.place(glides, tick, other))
        + travel(glides, tick, later, other)
        - travel(glides, tick, later, car)
}

proof fn keeps_pair(
  ring: Ring,
  glides: Glides,
  tick: Int,
  later: Glides,
  car: Address,
  other: Address,
) {
  require ring.is_in_order(glides, tick), ring.moves_within_gaps(glides, tick, later)
  require ring.members.has(car), ring.members.has(other)
  claim pair_is_kept(ring, glides, tick, later, car, other)

  has_neighbors(ring, car)
  has_neighbors(ring, other)
  has_neighbors(ring, ring.ahead[car])
}

pub proof fn are_clear(ring: Ring, glides: Glides, tick: Int, car: Address, other: Address) {
  spec (place, other_place) = (ring.place(glides, tick, car), ring.place(glides, tick, other))

  require ring.is_in_order(glides, tick),
    ring.members.has(car),
    ring.members.has(other),
    car != other

  claim ring.are_apart(place, other_place)
  claim ring.gap_ahead(glides, tick, car) <= ring.lead(place, other_place) - car_length
}
