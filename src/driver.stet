// Decides what a driver does with the hand controller. Speeds are compared by their squares, since
// braking over a distance takes the same amount off the square at any speed.
import hint
import random { Rng }
import ./bends { Bend, Distance, no_bend, sight, within_sight }
import ./layout { CarSpec, LaneHabit, TopSpeed, max_wobble }
import ./packet { Throttle, address_count, full_throttle }
import ./track { Length, Stretch }
import ./units { Side, Speed, max_speed, tick_microseconds }

pub type Square = Int where 0 <= it <= max_speed * max_speed

// The ticks from one of a car's packets to the next.
pub type Cycle = Int where 1 <= it <= address_count

// How one car takes one bend.
pub data Pace {
  along: Speed,        // What the driver aims for.
  slide: Speed,        // The car slides off above this.
  at_tighter: Square,  // What's allowed at the next tighter bend, with room to brake for the rest.
}

// In microseconds.
type Earliness = Int where -max_wobble <= it <= max_wobble

type Offset = Int where -sight <= it <= sight

// What a driver makes of the bends from one stretch. The distances are from its end.
data Outlook {
  bend: Size = no_bend,
  to_bend: Offset = sight,
  to_tighter: Distance = sight,
  along: Square = 0,
  at_tighter: Square = 0,
  steady: Square = 0,  // What the driver aims for here when there's nothing to brake for.
}

pub type Driver {
  car: CarSpec,
  pub readonly paces: List<Pace>,  // One for each of the track's bends.
  pub readonly cycle: Cycle,
  throttle_per_speed: F64,  // A hair too high.
  rng: Rng,
  outlook: Outlook = Outlook {},
  early: Earliness = 0,  // How early the driver will brake for the next curve.
}

// The car ahead, as the driver sees it.
pub data Traffic { gap: Int, speed: Speed }

pub const no_traffic = Traffic { gap: sight, speed: 0 }

// The most throttle that seems safe until the car's next packet, and whether traffic lowered it.
pub data Wish { throttle: Throttle, is_held_up: Bool, is_steady: Bool }

pub fn Driver.new(car: CarSpec, all_bends: [Bend], cycle: Cycle, take rng: Rng) -> Driver {
  throttle_per_speed = 1.000_000_001 * F64(full_throttle) / F64(car.top_speed)
  Driver { car, paces: plan_paces(car, all_bends), cycle, throttle_per_speed, rng }
}

fn plan_paces(car: CarSpec, all_bends: [Bend]) -> List<Pace> {
  at_tighter = car.top_speed * car.top_speed
  var paces = all_bends.map(bend => {
    radius = bend.radius else return Pace { along: car.top_speed, slide: max_speed, at_tighter }
    slide = (car.grip * radius).isqrt()
    along = min(slide * car.driver.nerve / 100_000, car.top_speed)
    Pace { along, slide: min(slide, max_speed), at_tighter }
  })

  // The second time round carries the first curves' braking back over the line.
  for _ in 0..2 {
    for index, bend in reverse all_bends {
      next = paces[bend.tighter]
      braking_room = 2 * car.braking * all_bends[bend.tighter].to_tighter
      paces[index].at_tighter = min(next.along * next.along, next.at_tighter + braking_room)
    }
  }

  paces
}

// Draws how well the driver will judge the next curve.
pub inline fn Driver.enter_curve(edit self) {
  @early = @rng.between(-@car.driver.wobble, @car.driver.wobble)
}

// Tells the driver which stretch the car is on.
pub inline fn Driver.look_from(edit self, stretch: Stretch, all_bends: [Bend]) {
  pace = @paces[stretch.bend]
  to_bend = min(stretch.bend_start - stretch.end(), sight)
  @outlook = Outlook {
    bend: stretch.bend,
    to_bend: if stretch.radius is none { to_bend } else { -sight },  // Always within reach.
    to_tighter: within_sight(to_bend + all_bends[stretch.bend].to_tighter),
    along: pace.along * pace.along,
    at_tighter: pace.at_tighter,
    steady: if stretch.radius is none {
      @car.top_speed * @car.top_speed
    } else {
      pace.along * pace.along
    },
  }
}

// The most that the car can be doing before its next packet.
pub inline fn Driver.fastest(self, speed: Speed) -> Speed {
  min(speed + @car.acceleration * @cycle, @car.top_speed)
}

// `to_go` is from the nose to the end of the stretch.
pub inline fn Driver.wish(
  self,
  all_bends: [Bend],
  to_go: Length,
  speed: Speed,
  ahead: Traffic,
) -> Wish {
  alone = @square_for_curves(all_bends, to_go, speed)
  square = min(alone, @square_for_traffic(speed, ahead))
  Wish {
    throttle: @throttle_for(square),
    is_held_up: square < alone,
    is_steady: square == @outlook.steady,
  }
}

// For how many ticks a steady wish is sure to stay as it is, even if the car ahead stops dead. The
// car goes no faster than `speed`, and the answer is cut short to keep it within `room`.
pub inline fn Driver.steady_ticks(self, to_go: Length, speed: Speed, gap: Int, room: Int) -> Int {
  longest_reach = @fastest(speed) * @cycle + speed * @car.driver.wobble / tick_microseconds
  to_end = to_go - longest_reach
  per_distance = 2 * @car.braking
  for_bend = @outlook.along + per_distance * (to_end + @outlook.to_bend)
  for_tighter = @outlook.at_tighter + per_distance * (to_end + @outlook.to_tighter)
  is_on_bend = @outlook.to_bend < 0
  for_curves = min(for_tighter, if is_on_bend { for_tighter } else { for_bend })
  lowest = min(for_curves, @square_for_traffic(speed, Traffic { gap, speed: 0 }))

  // Each of those squares falls by `per_distance` for each step forward.
  spare = min(lowest - @outlook.steady, per_distance * min(room, sight))
  max(spare, 0) / (per_distance * speed)
}

fn exact_throttle(square: Square, top_speed: TopSpeed) -> Throttle {
  hint.no_inline()
  square.isqrt() * full_throttle / top_speed
}

// The estimate is never too low, and is too high about once in 100,000 times.
inline fn Driver.throttle_for(self, square: Square) -> Throttle {
  estimate = (F64(square).sqrt() * @throttle_per_speed).to_int(0, full_throttle)
    else panic("it's no more than the top speed")
  needed = (estimate * @car.top_speed + (full_throttle - 1)) / full_throttle
  if needed * needed <= square { estimate } else { exact_throttle(square, @car.top_speed) }
}

pub fn Driver.wants_other_lane(self, side: Side, wish: Wish) -> Bool {
  wants_other_lane(@car.driver.lanes, side, wish.is_held_up)
}

table wants_other_lane(habit: LaneHabit, side: Side, is_held_up: Bool) -> Bool {
  :left  | :right | _    => true
  :right | :left  | _    => true
  :pass  | _      | true => true
  :weave | _      | _    => true
  _      | _      | _    => false
}

// Keeps to the pace of the tightest bend within reach, and brakes in time for those beyond.
inline fn Driver.square_for_curves(self, all_bends: [Bend], to_go: Length, speed: Speed) -> Int {
  reach = @fastest(speed) * @cycle + speed * @early / tick_microseconds
  to_end = to_go - reach
  if to_end + @outlook.to_tighter <= 0 { return @square_with_tighter_in_reach(all_bends, to_end) }

  for_bend = @outlook.along + 2 * @car.braking * max(to_end + @outlook.to_bend, 0)
  for_tighter = @outlook.at_tighter + 2 * @car.braking * (to_end + @outlook.to_tighter)
  min(min(for_bend, for_tighter), @outlook.steady)
}

inline fn Driver.square_with_tighter_in_reach(self, all_bends: [Bend], to_end: Int) -> Int {
  var bend = @outlook.bend, room = to_end + @outlook.to_tighter
  while room <= 0 {
    bend = all_bends[bend].tighter
    room += all_bends[bend].to_tighter
  }

  pace = @paces[bend]
  min(pace.along * pace.along, pace.at_tighter + 2 * @car.braking * room)
}

inline fn Driver.square_for_traffic(self, speed: Speed, ahead: Traffic) -> Int {
  kept_clear = speed * @cycle + speed * @car.driver.headway / tick_microseconds
  max(ahead.speed * ahead.speed + 2 * @car.braking * (min(ahead.gap, sight) - kept_clear), 0)
}
