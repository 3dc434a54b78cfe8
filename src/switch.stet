// A lane switch. Measured from the start of its piece, it has:
//
//   0 mm           a sensor, which reads the lane change button from the decoder of a passing car
//   100 to 150 mm  a flap, whose tie bar runs beneath both lanes
//   200 mm         the fork, where a nose takes its car into the other lane if the flap is thrown
//
// No car covers more than 100 mm in a tick, so each of those is reached in a different tick, and a
// car is still over the flap when it takes the fork.
import ./ring { Ring }
import ./units { car_length, millimeter }

pub const piece_length = 350 * millimeter
pub const fork_offset = 200 * millimeter
const flap_start = 100 * millimeter
const flap_end = 150 * millimeter

pub type Switch {
  pub readonly is_thrown: Bool = false,
  starts: [Int; 2],  // Where the piece starts in each lane.
  should_be_thrown: Bool = false,
}

pub fn Switch.new(starts: [Int; 2]) -> Switch { Switch { starts } }

// Notes what a car at the sensor wants, in place of any earlier request.
pub fn Switch.request(edit self, is_changing_lane: Bool) {
  claim @is_thrown == old @is_thrown and @should_be_thrown == is_changing_lane

  @should_be_thrown = is_changing_lane
}

pub fn Switch.is_settled(self) -> Bool { @is_thrown == @should_be_thrown }

// Moves the flap as it was asked to, unless that has to wait.
pub fn Switch.settle(edit self, rings: [Ring; 2]) {
  claim @is_thrown
    == if is_beneath_a_car(@starts, rings) { old @is_thrown } else { old @should_be_thrown }

  if not is_covered(rings[0], @starts[0]) and not is_covered(rings[1], @starts[1]) {
    @is_thrown = @should_be_thrown
  }
}

// A nose that's over the flap or a car's length past it is still on this piece, so it can't have
// crossed the start line.
fn is_covered(ring: Ring, start: Int) -> Bool {
  ring.slots.any(slot => flap_start <= slot.nose - start < flap_end + car_length)
}

// Whether some car in either lane has its nose at the flap or beyond, and its tail short of the
// end.
spec fn is_beneath_a_car(starts: [Int; 2], rings: [Ring; 2]) -> Bool {
  any lane in 0..2 {
    any slot in rings[lane].slots {
      slot.nose >= starts[lane] + flap_start and slot.nose - car_length < starts[lane] + flap_end
    }
  }
}
