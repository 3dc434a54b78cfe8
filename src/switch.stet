// A lane switch. Measured from the start of its piece, it has:
//
//   0 mm           a sensor, which reads the lane change button from the decoder of a passing car
//   100 to 150 mm  a flap, whose tie bar runs beneath both lanes
//   200 mm         the fork, where a nose takes its car into the other lane if the flap is thrown
//
// No car covers more than 100 mm in a tick, so each of those is reached in a different tick, and a
// car is still over the flap when it takes the fork.
//
// A switch may have a spring, which ends a request to change lanes after a set time.
import ./packet { Address }
import ./ring { Glides, Obstacle, Ring }
import ./units { Lane, Tick, car_length, millimeter, not_ever }

pub const piece_length = 350 * millimeter
pub const fork_offset = 200 * millimeter
const flap_start = 100 * millimeter
const flap_end = 150 * millimeter

// How many ticks a request to change lanes lasts.
pub type Spring = Tick where it > 0

pub type Switch {
  pub readonly is_thrown: Bool = false,
  pub readonly starts: [Int; 2],  // Where the piece starts in each lane.
  pub readonly spring: Spring?,
  pub readonly asked_at: Tick = 0,  // The last tick in which a car asked to change lanes.
  should_be_thrown: Bool = false,
}

pub fn Switch.new(starts: [Int; 2], spring: Spring? = none) -> Switch { Switch { starts, spring } }

// Notes what a car at the sensor wants, in place of any earlier request.
pub fn Switch.request(edit self, is_changing_lane: Bool, tick: Tick) {
  claim @is_thrown == old @is_thrown and @should_be_thrown == is_changing_lane
  claim @starts == old @starts and @spring == old @spring
  claim @asked_at == if is_changing_lane { tick } else { old @asked_at }

  @should_be_thrown = is_changing_lane
  if is_changing_lane { @asked_at = tick }
}

// The tick in which the spring will end the request, unless another car comes to the sensor first.
pub fn Switch.request_end(self) -> Int {
  if @should_be_thrown and @spring is some(ticks) { @asked_at + ticks } else { not_ever }
}

// Whether the switch has a spring, and no car has asked to change lanes within its time.
pub spec fn Switch.has_run_out(self, tick: Int) -> Bool {
  @spring is some(ticks) and tick - @asked_at >= ticks
}

// Ends the request if its time has run out. The flap is left for `settle` to move.
pub fn Switch.spring_back(edit self, tick: Tick) {
  claim identical(self, Switch { ..old self, should_be_thrown: @should_be_thrown })

  // It's never early or late, and a switch with no spring is left alone.
  claim @should_be_thrown == (old @should_be_thrown and not @has_run_out(tick))

  if tick >= @request_end() { @should_be_thrown = false }
}

pub fn Switch.is_settled(self) -> Bool { @is_thrown == @should_be_thrown }

pub fn Switch.is_idle(self) -> Bool { not (@is_thrown | @should_be_thrown) }

// Moves the flap as it was asked to, at the end of a tick, unless a car is over it.
pub fn Switch.settle(edit self, edit rings: [Ring; 2], glides: Glides, tick: Tick) -> Obstacle? {
  require @fits(rings[0], 0), @fits(rings[1], 1)
  spec are_in_order = every lane in 0..2 { (old rings)[lane].is_in_order(glides, tick) }
  claim every lane in 0..2 { rings[lane].is_same_as((old rings)[lane]) }
  claim every lane in 0..2 { @clear_place(lane) < rings[lane].length }
  claim identical(self, Switch { ..old self, is_thrown: @is_thrown })
  claim @is_thrown == if result is none { @should_be_thrown } else { old @is_thrown }

  // It stays still if a car is over it, and only then.
  claim if are_in_order {
    (result is not none) == @is_beneath_a_car(old rings, glides, tick)
  }

  // What it waits for is a car that's over it, and only until that one is clear.
  claim if are_in_order and result is some(Obstacle { car, distance }) {
    any lane in 0..2 {
      place = rings[lane].place(glides, tick, car)
      rings[lane].members.has(car)
        and @is_beneath(lane, place)
        and place + distance == @clear_place(lane)
    }
  }

  for lane in 0..2 {
    invariant if are_in_order {
      every earlier in 0..lane {
        not @is_beneath_a_car_in(earlier, (old rings)[earlier], glides, tick)
      }
    }

    // The first car whose nose is at the flap or beyond covers it, until its tail is past the end.
    near = rings[lane].around(glides, tick, @starts[lane] + flap_start - 1) else continue
    proof if are_in_order {
      ring.is_on_lane((old rings)[lane], glides, tick, near.ahead.car)
    }

    distance = flap_end - flap_start + 1 - near.ahead.gap
    if distance > 0 { return Obstacle { car: near.ahead.car, distance } }
  }

  @is_thrown = @should_be_thrown
  none
}

fn Switch.fits(self, ring: Ring, lane: Lane) -> Bool {
  0 <= @starts[lane] <= ring.length - piece_length
}

// Whether some car in either lane is over the flap at the end of a tick.
pub spec fn Switch.is_beneath_a_car(self, rings: [Ring; 2], glides: Glides, tick: Int) -> Bool {
  @is_beneath_a_car_in(0, rings[0], glides, tick) or @is_beneath_a_car_in(1, rings[1], glides, tick)
}

spec fn Switch.is_beneath_a_car_in(
  self,
  lane: Lane,
  ring: Ring,
  glides: Glides,
  tick: Int,
) -> Bool {
  any car: Address {
    ring.members.has(car) and @is_beneath(lane, ring.place(glides, tick, car))
  }
}

// Whether a car has its nose at the flap or beyond, and its tail short of the end.
pub spec fn Switch.is_beneath(self, lane: Lane, nose: Int) -> Bool {
  @flap_place(lane) <= nose < @clear_place(lane)
}

pub spec fn Switch.flap_place(self, lane: Lane) -> Int { @starts[lane] + flap_start }

// Where a car's nose is as its tail leaves the flap.
pub spec fn Switch.clear_place(self, lane: Lane) -> Int { @starts[lane] + flap_end + car_length }
