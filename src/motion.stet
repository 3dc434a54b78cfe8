// A car's motion along its lane. This is all that's worked out for every car in every tick, so it
// has no branches, and anything rarer waits until `needs_attention` says so.
import ./units { Speed, max_speed, meter_per_second }

// A car that loses this much speed against the one ahead has bumped it, and isn't just leaning.
const bump_speed = meter_per_second / 2

pub data Motion {
  speed: Speed = 0,
  target: Speed = 0,  // The speed that the motor is heading for.
  rise: Speed = 0,  // The most speed that it gains in a tick.
  fall: Speed = 0,  // The most speed that it loses in a tick.
  slide_speed: Int = max_speed,  // The car slides off above this.
  to_go: Int = 0,  // From the nose to the end of the car's stretch. It's past that if this is 0.
  lost_speed: Speed = 0,  // What the last tick lost against the car ahead.
}

// Runs for one tick, with the car ahead `gap` away, and returns the distance covered.
pub inline fn Motion.roll(edit self, gap: Int) -> Speed {
  require gap >= 0
  claim result <= gap and result == @speed

  free_speed = min(max(@target, @speed - @fall), @speed + @rise)
  @speed = min(free_speed, gap)
  @lost_speed = free_speed - @speed
  @to_go -= @speed
  @speed
}

pub fn Motion.has_bumped(self) -> Bool { @lost_speed >= bump_speed }
pub fn Motion.is_sliding(self) -> Bool { @speed > @slide_speed }

pub inline fn Motion.needs_attention(self) -> Bool {
  (@to_go <= 0) | (@speed == 0) | @is_sliding() | @has_bumped()
}

test "speed moves toward the target at the motor's rates, and stays there" {
  var motion = Motion { target: 25, rise: 10, fall: 20, to_go: 100 }
  expect [motion.roll(99), motion.roll(99), motion.roll(99), motion.roll(99)] == [10, 20, 25, 25]
  motion.target = 0
  expect [motion.roll(99), motion.roll(99)] == [5, 0]
  expect motion.to_go == 15
}

test "a car that's stopped short by the one ahead has bumped it" {
  var motion = Motion { speed: meter_per_second, target: meter_per_second, to_go: max_speed }
  _ = motion.roll(meter_per_second - 1)
  expect not motion.needs_attention()
  expect motion.roll(7) == 7 and motion.has_bumped() and motion.needs_attention()
}
