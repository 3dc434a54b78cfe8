// Decides what a driver does with the hand controller. Speeds are compared by their squares, since
// braking over a distance takes the same amount off the square at any speed.
import random { Rng }
import ./bends { Bend, sight, within_sight }
import ./layout { CarSpec, LaneHabit }
import ./packet { Command, address_count, full_throttle }
import ./track { Stretch }
import ./units { Side, Speed, max_speed, tick_microseconds }

pub type Square = Int where 0 <= it <= max_speed * max_speed

// The ticks from one of a car's packets to the next.
pub type Cycle = Int where 1 <= it <= address_count

// How one car takes one bend.
pub data Pace {
  along: Speed,        // What the driver aims for.
  slide: Speed,        // The car slides off above this.
  at_tighter: Square,  // What's allowed at the next tighter bend, with room to brake for the rest.
}

// In microseconds.
type Earliness = Int where -5_000_000 <= it <= 5_000_000

pub type Driver {
  car: CarSpec,
  pub readonly paces: List<Pace>,  // One for each of the track's bends.
  pub readonly cycle: Cycle,
  rng: Rng,
  early: Earliness = 0,  // How early the driver will brake for the next curve.
}

// The car ahead, as the driver sees it.
pub data Traffic { gap: Int, speed: Speed }

pub fn Driver.new(car: CarSpec, all_bends: [Bend], cycle: Cycle, take rng: Rng) -> Driver {
  Driver { car, paces: plan_paces(car, all_bends), cycle, rng }
}

fn plan_paces(car: CarSpec, all_bends: [Bend]) -> List<Pace> {
  at_tighter = car.top_speed * car.top_speed
  var paces = all_bends.map(bend => {
    radius = bend.radius else return Pace { along: car.top_speed, slide: max_speed, at_tighter }
    slide = (car.grip * radius).isqrt()
    along = min(slide * car.driver.nerve / 100_000, car.top_speed)
    Pace { along, slide: min(slide, max_speed), at_tighter }
  })

  // The second time round carries the first curves' braking back over the line.
  for _ in 0..2 {
    for index, bend in reverse all_bends {
      next = paces[bend.tighter]
      braking_room = 2 * car.braking * all_bends[bend.tighter].to_tighter
      paces[index].at_tighter = min(next.along * next.along, next.at_tighter + braking_room)
    }
  }

  paces
}

// On entering each curve, the driver draws how well they'll judge the next.
pub inline fn Driver.enter_curves(edit self, count: Int) {
  for _ in 0..count {
    @early = @rng.between(-@car.driver.wobble, @car.driver.wobble)
  }
}

// The most that the car can be doing before its next packet.
pub inline fn Driver.fastest(self, speed: Speed) -> Speed {
  min(speed + @car.acceleration * @cycle, @car.top_speed)
}

// Returns the most throttle that seems safe until the car's next packet, and whether the driver
// would like the other lane.
pub inline fn Driver.wish(
  self,
  all_bends: [Bend],
  side: Side,
  stretch: Stretch,
  nose: Int,
  speed: Speed,
  ahead: Traffic?,
) -> Command {
  alone = @square_for_curves(all_bends, stretch, nose, speed)
  square = if ahead is some(traffic) {
    min(alone, @square_for_traffic(speed, traffic))
  } else {
    alone
  }

  Command {
    throttle: square.isqrt() * full_throttle / @car.top_speed,
    is_changing_lane: wants_other_lane(@car.driver.lanes, side, square < alone),
  }
}

table wants_other_lane(habit: LaneHabit, side: Side, is_held_up: Bool) -> Bool {
  :left  | :right | _    => true
  :right | :left  | _    => true
  :pass  | _      | true => true
  :weave | _      | _    => true
  _      | _      | _    => false
}

inline fn Driver.square_for_curves(
  self,
  all_bends: [Bend],
  stretch: Stretch,
  nose: Int,
  speed: Speed,
) -> Int {
  reach = @fastest(speed) * @cycle + speed * @early / tick_microseconds

  // Keep to the pace of the tightest bend within reach, and brake in time for those beyond.
  to_bend = min(stretch.bend_start - nose, sight)
  var bend = stretch.bend, to_tighter = to_bend + all_bends[bend].to_tighter
  var room = if to_bend > 0 { max(to_bend - reach, 0) } else { 0 }
  while to_tighter <= reach {
    bend = all_bends[bend].tighter
    to_tighter += all_bends[bend].to_tighter
    room = 0
  }

  pace = @paces[bend]
  for_bend = pace.along * pace.along + 2 * @car.braking * room
  for_tighter = pace.at_tighter + 2 * @car.braking * within_sight(to_tighter - reach)
  min(min(for_bend, for_tighter), @car.top_speed * @car.top_speed)
}

inline fn Driver.square_for_traffic(self, speed: Speed, ahead: Traffic) -> Int {
  kept_clear = speed * @cycle + speed * @car.driver.headway / tick_microseconds
  max(ahead.speed * ahead.speed + 2 * @car.braking * (min(ahead.gap, sight) - kept_clear), 0)
}
