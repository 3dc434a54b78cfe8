// Decides what a driver does with the hand controller. Speeds are compared by their squares, since
// braking over a distance takes the same amount off the square at any speed.
import random { Rng }
import ./bends { Bend, sight }
import ./glide { Motion }
import ./layout { CarSpec, LaneHabit, TopSpeed, Wobble, max_headway, max_wobble }
import ./packet { Throttle, address_count, full_throttle }
import ./track { Ground }
import ./units { Side, Speed, max_rate, max_speed, tick_microseconds }

pub type Square = Int where 0 <= it <= max_speed * max_speed

// The ticks from one of a car's packets to the next.
pub type Cycle = Int where 1 <= it <= address_count

// There's one of these for each car and each bend, so its speeds are narrow.
type NarrowSpeed = u32 where it <= max_speed

// How one car takes one bend.
pub data Pace {
  along: NarrowSpeed,  // What the driver aims for.
  slide: NarrowSpeed,  // The car slides off above this.
  at_tighter: Square,  // What's allowed at the next tighter bend, with room to brake for the rest.
}

// In microseconds.
type Earliness = Int where -max_wobble <= it <= max_wobble

// What a car's pace makes of the ground that it's on.
pub data Outlook {
  along: Square = 0,
  at_tighter: Square = 0,
  steady: Square = 0,  // What the driver aims for here when there's nothing to brake for.
  slide_next: Speed = max_speed,  // The car slides off the ground's bend above this,
  slide_here: Speed = max_speed,  // and off the ground itself above this.
}

// What braking takes off the square of the speed for each nanometer.
type Slope = Int where 0 < it <= 2 * max_rate

type Gain = Int where 0 < it <= address_count * max_rate
type Lead = Int where 0 < it <= address_count * tick_microseconds + max_headway

pub type Driver {
  pub readonly outlook: Outlook = Outlook {},
  pub readonly cycle: Cycle,
  pub readonly top_speed: TopSpeed,
  pub readonly gain: Gain,  // The most speed that the car can gain in a cycle.
  slope: Slope,
  lead: Lead,  // The microseconds that are kept clear behind another car: a cycle and the headway.
  throttle_per_speed: F64,  // A hair too high.
  early: Earliness = 0,  // How early the driver will brake for the next curve.
  wobble: Wobble,
  rng: Rng,
  pub readonly paces: List<Pace>,  // One for each of the track's bends.
  lane_wishes: [[Bool; 2]; 2],     // The table below, by lane and by whether the car is held up.
  pub readonly looks_first: Bool,
}
  claim @lead >= @cycle * tick_microseconds

// The car ahead, as the driver sees it.
pub data Traffic { gap: Int, speed: Speed }

pub const no_traffic = Traffic { gap: sight, speed: 0 }

// The square of the most speed that seems safe until the car's next packet, and of what would be
// safe with no traffic.
pub data Wish { square: Square, alone: Int }

pub fn Driver.new(car: CarSpec, all_bends: [Bend], cycle: Cycle, take rng: Rng) -> Driver {
  Driver {
    cycle,
    top_speed: car.top_speed,
    gain: car.acceleration * cycle,
    slope: 2 * car.braking,
    lead: cycle * tick_microseconds + car.driver.headway,
    throttle_per_speed: 1.000_000_001 * F64(full_throttle) / F64(car.top_speed),
    wobble: car.driver.wobble,
    rng,
    paces: plan_paces(car, all_bends),
    lane_wishes: [lane_wishes(car.driver.lanes, :left), lane_wishes(car.driver.lanes, :right)],
    looks_first: car.driver.lanes is not :weave,
  }
}

fn plan_paces(car: CarSpec, all_bends: [Bend]) -> List<Pace> {
  at_tighter = car.top_speed * car.top_speed
  var paces = all_bends.map(bend => {
    radius = bend.radius
      else return Pace { along: u32(car.top_speed), slide: max_speed, at_tighter }
    slide = (car.grip * radius).isqrt()
    along = min(slide * car.driver.nerve / 100_000, car.top_speed)
    Pace { along: u32(along), slide: u32(min(slide, max_speed)), at_tighter }
  })

  // The second time round carries the first curves' braking back over the line.
  for _ in 0..2 {
    for index, bend in reverse all_bends {
      next = paces[bend.tighter]
      braking_room = 2 * car.braking * all_bends[bend.tighter].to_tighter
      paces[index].at_tighter = min(squared(next.along), next.at_tighter + braking_room)
    }
  }

  paces
}

fn squared(speed: Speed) -> Square { speed * speed }

// Draws how well the driver will judge the next curve.
pub inline fn Driver.enter_curve(edit self) { @early = @rng.between(-@wobble, @wobble) }

// Tells the driver which ground the car is on.
pub inline fn Driver.look_from(edit self, ground: Ground) {
  Pace { along, slide, at_tighter } = @paces[ground.bend]
  steady: Speed = if ground.is_curve { along } else { @top_speed }
  slide_here: Speed = if ground.is_curve { slide } else { max_speed }
  @outlook = Outlook {
    along: squared(along),
    at_tighter,
    steady: squared(steady),
    slide_next: slide,
    slide_here,
  }
}

// The most that the car can be doing before its next packet.
pub inline fn Driver.fastest(self, speed: Speed) -> Speed { min(speed + @gain, @top_speed) }

pub inline fn Driver.wish(
  self,
  all_bends: [Bend],
  ground: Ground,
  motion: Motion,
  ahead: Traffic,
) -> Wish {
  alone = @square_for_curves(all_bends, ground, motion)
  Wish { square: min(alone, @square_for_traffic(motion.speed, ahead)), alone }
}

pub inline fn Driver.is_steady(self, wish: Wish) -> Bool { wish.square == @outlook.steady }

// For how many ticks a steady wish is sure to stay as it is, even if the car ahead stops dead. The
// car goes no faster than `speed`, and the answer is cut short to keep it within `room`.
pub inline fn Driver.steady_ticks(
  self,
  ground: Ground,
  nose: Int,
  speed: Speed,
  gap: Int,
  room: Int,
) -> Int {
  claim result >= 0
  claim if result > 0 { speed * result <= room and speed * (result + @cycle) <= gap }

  to_end = ground.end - nose - @fastest(speed) * @cycle - speed * @wobble / tick_microseconds
  for_bend = @outlook.along + @slope * (to_end + ground.to_bend)
  for_tighter = @outlook.at_tighter + @slope * (to_end + ground.to_tighter)
  for_curves = min(for_tighter, if ground.is_curve { for_tighter } else { for_bend })
  lowest = min(for_curves, @square_for_traffic(speed, Traffic { gap, speed: 0 }))

  // Each of those squares falls by the slope for each step forward.
  spare = min(lowest - @outlook.steady, @slope * min(room, sight))
  max(spare, 0) / (@slope * speed)
}

fn exact_throttle(square: Square, top_speed: TopSpeed) -> Throttle {
  square.isqrt() * full_throttle / top_speed
}

// The estimate is never too low, and is too high about once in 100,000 times.
pub inline fn Driver.throttle_for(self, square: Square) -> Throttle {
  estimate = (F64(square).sqrt() * @throttle_per_speed).to_int(0, full_throttle)
    else panic("it's no more than the top speed")
  needed = (estimate * @top_speed + (full_throttle - 1)) / full_throttle
  if needed * needed <= square { estimate } else { exact_throttle(square, @top_speed) }
}

pub fn Driver.wants_other_lane(self, side: Side, wish: Wish) -> Bool {
  @lane_wishes[Int(side)][Int(wish.square < wish.alone)]
}

fn lane_wishes(habit: LaneHabit, side: Side) -> [Bool; 2] {
  [wants_other_lane(habit, side, false), wants_other_lane(habit, side, true)]
}

table wants_other_lane(habit: LaneHabit, side: Side, is_held_up: Bool) -> Bool {
  :left  | :right | _    => true
  :right | :left  | _    => true
  :pass  | _      | true => true
  :weave | _      | _    => true
  _      | _      | _    => false
}

// Keeps to the pace of the tightest bend within reach, and brakes in time for those beyond.
inline fn Driver.square_for_curves(self, all_bends: [Bend], ground: Ground, motion: Motion) -> Int {
  reach = @fastest(motion.speed) * @cycle + motion.speed * @early / tick_microseconds
  to_end = ground.end - motion.nose - reach
  to_tighter = to_end + ground.to_tighter
  if to_tighter <= 0 {
    return @square_with_tighter_in_reach(all_bends, ground.bend, to_tighter)
  }

  for_bend = @outlook.along + @slope * max(to_end + ground.to_bend, 0)
  min(min(for_bend, @outlook.at_tighter + @slope * to_tighter), @outlook.steady)
}

inline fn Driver.square_with_tighter_in_reach(
  self,
  all_bends: [Bend],
  first: Size,
  to_tighter: Int,
) -> Int {
  var bend = first, room = to_tighter
  while room <= 0 {
    bend = all_bends[bend].tighter
    room += all_bends[bend].to_tighter
  }

  pace = @paces[bend]
  min(squared(pace.along), pace.at_tighter + @slope * room)
}

inline fn Driver.square_for_traffic(self, speed: Speed, ahead: Traffic) -> Int {
  kept_clear = speed * @lead / tick_microseconds
  max(squared(ahead.speed) + @slope * (min(ahead.gap, sight) - kept_clear), 0)
}
