// The cars in one lane, in their order around it. A car can only meet the next one in the ring, so
// that's the only one that it's compared with. The ring has the order, and the glides the places.
import ./car_set { CarSet }
import ./glide { Glide }
import ./packet { Address, address_count }
import ./units { Tick, car_length }

// Each car's glide, by its address.
pub type Glides = [Glide; address_count]

const part_count = 64

pub type Ring {
  pub readonly length: Int,
  pub readonly members: CarSet = CarSet(),
  pub readonly ahead: [Address; address_count] = [0; address_count],
  pub readonly behind: [Address; address_count] = [0; address_count],
  // For each part of the lane, the car that was last found there, as a place to start looking.
  last_found: [Address; part_count] = [0; part_count],
  part_shift: Int,
}

pub fn Ring.new(length: Int) -> Ring {
  require length >= car_length

  Ring { length, part_shift: (length / part_count).bit_width() }
}

// The clear track from a nose to the tail of a car ahead, which is negative if they overlap. A car
// that's level is a lap ahead, so one that's alone follows its own tail.
pub inline fn Ring.gap(self, nose: Int, nose_ahead: Int) -> Int {
  lead = nose_ahead - nose
  lap = if lead > 0 { 0 } else { @length }
  lead + lap - car_length
}

pub data Neighbor { car: Address, gap: Int }
pub data Neighbors { behind: Neighbor, ahead: Neighbor }

// A car may have crossed the line in this tick, and not yet have been put back by a lap.
inline fn Ring.neighbor(self, glides: Glides, tick: Tick, nose: Int, car: Address) -> Neighbor {
  place = glides[car].at(tick).nose
  Neighbor { car, gap: @gap(nose, if place < @length { place } else { place - @length }) }
}

// The cars on each side of a nose at the end of a tick, or none if the lane is empty.
pub fn Ring.around(edit self, glides: Glides, tick: Tick, nose: Int) -> Neighbors? {
  if @members.is_empty() { return none }
  part = nose >> @part_shift
  first = if @members.includes(@last_found[part]) { @last_found[part] } else { @members.first() }

  // Both gaps are measured forward from the nose, so the car behind has the largest of all.
  var ahead = @neighbor(glides, tick, nose, first), behind = ahead
  if ahead.gap < @length / 2 {
    loop {
      behind = @neighbor(glides, tick, nose, @behind[ahead.car])
      if behind.gap >= ahead.gap { break }
      ahead = behind
    }
  } else {
    loop {
      ahead = @neighbor(glides, tick, nose, @ahead[behind.car])
      if ahead.gap <= behind.gap { break }
      behind = ahead
    }
  }

  @last_found[part] = ahead.car
  behind.gap = @length - 2 * car_length - behind.gap
  Neighbors { behind, ahead }
}

// Whether another car would fit with its nose at `nose`, with this much clear track around it.
pub fn Ring.has_room(edit self, glides: Glides, tick: Tick, nose: Int, clearance: Size) -> Bool {
  near = @around(glides, tick, nose) else return true
  near.ahead.gap >= clearance and near.behind.gap >= clearance
}

// A car that's in the way until it has gone this much further, or left its lane.
pub data Obstacle { car: Address, distance: Int }

// Puts a car in the lane, unless there's no room for it and for `clearance` behind it.
pub fn Ring.insert(
  edit self,
  glides: Glides,
  tick: Tick,
  car: Address,
  nose: Int,
  clearance: Size = 0,
) -> Obstacle? {
  require 0 <= nose < @length

  if @around(glides, tick, nose) is some(Neighbors { behind, ahead }) {
    if behind.gap < clearance {
      return Obstacle { car: behind.car, distance: behind.gap + 2 * car_length }
    }

    if ahead.gap < 0 { return Obstacle { car: ahead.car, distance: -ahead.gap } }
    @link(behind.car, car)
    @link(car, ahead.car)
  } else {
    @link(car, car)
  }

  @members.add(car)
  none
}

pub fn Ring.remove(edit self, car: Address) {
  require @members.includes(car)

  @link(@behind[car], @ahead[car])
  @members.remove(car)
}

fn Ring.link(edit self, behind: Address, ahead: Address) {
  @ahead[behind] = ahead
  @behind[ahead] = behind
}
