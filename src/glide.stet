// A car's motion along its lane. While its motor's setting stays the same and nothing is in its
// way, its speed changes at a steady rate and then holds. So its place at any tick is a sum that
// can be worked out exactly, without going through the ticks before.
import ./units { Rate, Speed, Tick, max_rate, max_speed, meter_per_second_squared }

pub data Motion { nose: Int, speed: Speed }

// The speed that a motor is heading for, and the most that it gains or loses in a tick.
pub data Motor { target: Speed, rise: Rate, fall: Rate }

// The speed after one more tick. This is the rule that a Glide sums.
pub fn Motor.speed_after(self, speed: Speed) -> Speed {
  min(max(@target, speed - @fall), speed + @rise)
}

// Further than any car goes between two of its packets.
const max_leg = 1000 * max_speed
type Leg = Int where 0 < it <= max_leg

type Step = Int where -max_rate <= it <= max_rate
const max_ramp = max_speed / meter_per_second_squared
type Ramp = Int where 0 <= it <= max_ramp

// From the end of tick `since`, the speed changes by `step` in each of `ramp` ticks, and is
// `target` after that.
pub type Glide {
  pub readonly since: Tick,
  pub readonly start: Motion,
  target: Speed = 0,
  step: Step = 0,
  ramp: Ramp = 0,
}

pub inline fn Glide.new(since: Tick, start: Motion, motor: Motor) -> Glide {
  change = motor.target - start.speed
  step = if change < 0 { -motor.fall } else { motor.rise }
  ramp = u32(change.abs()) / u32(step.abs())  // A division is quickest on 32 bits.
  Glide { since, start, target: motor.target, step, ramp }
}

// A car that goes no further.
pub fn Glide.halt(since: Tick, start: Motion) -> Glide { Glide { since, start } }

pub fn Glide.goes_no_further(self, tick: Tick) -> Bool { @target == 0 and tick - @since >= @ramp }

// The motion at the end of a tick.
pub inline fn Glide.at(self, tick: Tick) -> Motion {
  require tick >= @since

  elapsed = tick - @since
  steps = min(elapsed, @ramp)
  ramped = @start.speed + @step * steps
  on_ramp = (steps * (@start.speed + @step + ramped)) >> 1
  speed = if elapsed > steps { @target } else { ramped }
  Motion { nose: @start.nose + (on_ramp + @target * (elapsed - steps)), speed }
}

// The first tick after the glide's start at whose end the nose has reached `place`, or rarely the
// tick before that. The place has to be on its way, and no more than `max_leg` ahead.
pub inline fn Glide.tick_reaching(self, place: Int) -> Tick {
  distance: Leg = place - @start.nose
  last_speed = @start.speed + @step * @ramp
  on_ramp = (@ramp * (@start.speed + @step + last_speed)) >> 1
  if distance > on_ramp {
    return @since + @ramp + (distance - on_ramp - 1) / @target + 1
  }

  // Twice the distance after n ticks is step * n^2 + linear * n. The rounding errs early.
  linear = 2 * @start.speed + @step
  root = F64(linear * linear + 8 * @step * distance).sqrt()
  ticks = 3.999_999_999_99 * F64(distance) / (F64(linear) + root)
  @since + (ticks.to_int(0, max_ramp) else panic("it gets there on the ramp")) + 1
}

// A glide puts a car exactly where it would be if it were moved in every tick.
pub proof fn glides_as_it_would_roll(
  since: Tick,
  start: Motion,
  motor: Motor,
  tick: Tick,
  next: Tick,
) {
  require since <= tick, next == tick + 1
  claim Glide(since, start, motor).at(since) == start
  claim Glide(since, start, motor).at(next).speed
    == motor.speed_after(Glide(since, start, motor).at(tick).speed)
  claim Glide(since, start, motor).at(next).nose
    == Glide(since, start, motor).at(tick).nose + Glide(since, start, motor).at(next).speed
}
