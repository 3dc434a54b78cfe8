// Decides what a driver does with the hand controller. Speeds are compared by their squares, since
// braking over a distance takes the same amount off the square at any speed.
import random { Rng }
import ./layout { CarSpec, LaneHabit }
import ./motion { Motion, Speed, max_speed }
import ./packet { Command, full_throttle }
import ./track { Stretch, Track }
import ./units { Side, meter, tick_microseconds }

// Any car can stop within this distance, even after the longest headway.
const sight = 1000 * meter

// The squares of the speeds that a driver allows along a stretch, and at its start. The second
// leaves room to brake for everything that follows.
data Pace { along: Int, at_start: Int, length: Int }

pub type Driver {
  car: CarSpec,
  paces: [List<Pace>; 2],
  cycle: Int,  // The ticks from one of this car's packets to the next.
  rng: Rng,
  early: Int = 0,  // How many microseconds early the driver will brake for the next curve.
}

// The car ahead, as the driver sees it.
pub data Traffic { gap: Int, speed: Speed }

pub fn Driver.new(car: CarSpec, track: Track, cycle: Int, take rng: Rng) -> Driver {
  paces = [plan_lane(car, track.lanes[0]), plan_lane(car, track.lanes[1])]
  Driver { car, paces, cycle, rng }
}

// The speed above which a car slides off a stretch.
pub fn slide_speed(car: CarSpec, stretch: Stretch) -> Int {
  radius = stretch.radius else return max_speed
  (car.grip * radius).isqrt()
}

fn plan_lane(car: CarSpec, stretches: [Stretch]) -> List<Pace> {
  var paces = stretches.map(stretch => {
    speed = if stretch.radius is none {
      car.top_speed
    } else {
      min(slide_speed(car, stretch) * car.driver.nerve / 100_000, car.top_speed)
    }

    Pace { along: speed * speed, at_start: speed * speed, length: stretch.length }
  })

  // The second time round carries the first curves' braking back over the line.
  var at_end = car.top_speed * car.top_speed
  for _ in 0..2 {
    for index in reverse 0..paces.size {
      edit pace = paces[index]
      pace.at_start = min(pace.along, at_end + 2 * car.braking * pace.length)
      at_end = pace.at_start
    }
  }

  paces
}

// Draws how well the driver will judge the next curve.
pub fn Driver.enter_curve(edit self) {
  @early = @rng.between(-@car.driver.wobble, @car.driver.wobble)
}

// Returns the most throttle that seems safe until the car's next packet, and whether the driver
// would like the other lane.
pub fn Driver.wish(self, side: Side, stretch: Int, motion: Motion, ahead: Traffic?) -> Command {
  alone = @square_for_curves(side, stretch, motion)
  square = if ahead is some(traffic) {
    min(alone, @square_for_traffic(motion.speed, traffic))
  } else {
    alone
  }

  Command {
    throttle: square.isqrt() * full_throttle / @car.top_speed,
    is_changing_lane: wants_other_lane(@car.driver.lanes, side, square < alone),
  }
}

table wants_other_lane(habit: LaneHabit, side: Side, is_held_up: Bool) -> Bool {
  :left  | :right | _    => true
  :right | :left  | _    => true
  :pass  | _      | true => true
  :weave | _      | _    => true
  _      | _      | _    => false
}

fn Driver.square_for_curves(self, side: Side, stretch: Int, motion: Motion) -> Int {
  fastest = min(motion.speed + @car.acceleration * @cycle, @car.top_speed)
  reach = fastest * @cycle + motion.speed * @early / tick_microseconds
  paces = @paces[Int(side)][..]

  // Keep to the pace of each stretch within reach, and brake in time for those beyond.
  var index = stretch, square = paces[stretch].along, beyond_reach = motion.to_go - reach
  loop {
    index = if index + 1 == paces.size { 0 } else { index + 1 }
    pace = paces[index]
    if beyond_reach > 0 {
      return min(square, pace.at_start + 2 * @car.braking * beyond_reach)
    }

    square = min(square, pace.along)
    beyond_reach += pace.length
  }
}

fn Driver.square_for_traffic(self, speed: Speed, ahead: Traffic) -> Int {
  kept_clear = speed * @cycle + speed * @car.driver.headway / tick_microseconds
  max(ahead.speed * ahead.speed + 2 * @car.braking * (min(ahead.gap, sight) - kept_clear), 0)
}
