// A lane switch. Measured from the start of its piece, it has:
//
//   0 mm           a sensor, which reads the lane change button from the decoder of a passing car
//   100 to 150 mm  a flap, whose tie bar runs beneath both lanes
//   200 mm         the fork, where a nose takes its car into the other lane if the flap is thrown
//
// No car covers more than 100 mm in a tick, so each of those is reached in a different tick, and a
// car is still over the flap when it takes the fork.
import ./ring { Glides, Obstacle, Ring }
import ./units { Tick, millimeter }

pub const piece_length = 350 * millimeter
pub const fork_offset = 200 * millimeter
const flap_start = 100 * millimeter
const flap_end = 150 * millimeter

pub type Switch {
  pub readonly is_thrown: Bool = false,
  starts: [Int; 2],  // Where the piece starts in each lane.
  should_be_thrown: Bool = false,
}

pub fn Switch.new(starts: [Int; 2]) -> Switch { Switch { starts } }

// Notes what a car at the sensor wants, in place of any earlier request.
pub fn Switch.request(edit self, is_changing_lane: Bool) {
  claim @is_thrown == old @is_thrown and @should_be_thrown == is_changing_lane

  @should_be_thrown = is_changing_lane
}

pub fn Switch.is_settled(self) -> Bool { @is_thrown == @should_be_thrown }

pub fn Switch.is_idle(self) -> Bool { not (@is_thrown | @should_be_thrown) }

// Moves the flap as it was asked to, at the end of a tick, unless a car is over it.
pub fn Switch.settle(edit self, edit rings: [Ring; 2], glides: Glides, tick: Tick) -> Obstacle? {
  for lane in 0..2 {
    // The first car whose nose is at the flap or beyond covers it, until its tail is past the end.
    near = rings[lane].around(glides, tick, @starts[lane] + flap_start - 1) else continue
    distance = flap_end - flap_start + 1 - near.ahead.gap
    if distance > 0 { return Obstacle { car: near.ahead.car, distance } }
  }

  @is_thrown = @should_be_thrown
  none
}
