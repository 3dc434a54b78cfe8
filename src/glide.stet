// A car's motion along its lane. While its motor's setting stays the same and nothing is in its
// way, its speed changes at a steady rate and then holds. So its place at any tick is a sum that
// can be worked out exactly, without going through the ticks before.
import ./units { Rate, Speed, Tick, max_rate, max_speed, meter_per_second_squared }

pub data Motion { nose: Int, speed: Speed }

// The speed that a motor is heading for, and the most that it gains or loses in a tick.
pub data Motor { target: Speed, rise: Rate, fall: Rate }

// The speed after one more tick. This is the rule that a Glide sums.
pub fn Motor.speed_after(self, speed: Speed) -> Speed {
  min(max(@target, speed - @fall), speed + @rise)
}

// Further than any car goes between two of its packets.
const max_leg = 1000 * max_speed
type Leg = Int where 0 < it <= max_leg

type Step = Int where -max_rate <= it <= max_rate
const max_ramp = max_speed / meter_per_second_squared
type Ramp = Int where 0 <= it <= max_ramp

// From the end of tick `since`, the speed changes by `step` in each of `ramp` ticks, and is
// `target` after that.
pub type Glide {
  pub readonly since: Tick,
  pub readonly start: Motion,
  target: Speed = 0,
  step: Step = 0,
  ramp: Ramp = 0,
}
  // The ramp doesn't overshoot the target.
  claim min(@start.speed, @target) <= @start.speed + @step * @ramp <= max(@start.speed, @target)

// `at` for claims, where nothing overflows.
pub spec fn Glide.speed_at(self, tick: Int) -> Int {
  opaque

  claim 0 <= result <= max_speed
  claim if tick <= @since { result == @start.speed }

  elapsed = max(tick - @since, 0)
  if elapsed > @ramp { @target } else { @start.speed + @step * elapsed }
}

pub spec fn Glide.nose_at(self, tick: Int) -> Int {
  opaque

  decreases tick - @since
  claim result >= @start.nose
  claim if tick <= @since { result == @start.nose }

  if tick <= @since { @start.nose } else { @nose_at(tick - 1) + @speed_at(tick) }
}

pub inline fn Glide.new(since: Tick, start: Motion, motor: Motor) -> Glide {
  claim result.since == since and result.start == start and result.is_driven_by(motor)

  change = motor.target - start.speed
  step = if change < 0 { -motor.fall } else { motor.rise }
  ramp = u32(change.abs()) / u32(step.abs())  // A division is quickest on 32 bits.
  Glide { since, start, target: motor.target, step, ramp }
}

pub spec fn Glide.is_driven_by(self, motor: Motor) -> Bool {
  opaque

  @target == motor.target
    and @step == if @target < @start.speed { -motor.fall } else { motor.rise }
    and @ramp == (@target - @start.speed).abs() / @step.abs()
}

// A car that goes no further.
pub fn Glide.halt(since: Tick, start: Motion) -> Glide {
  claim result.since == since and result.start == start
  claim every tick: Int { result.nose_at(tick) == start.nose }

  Glide { since, start }
}

pub fn Glide.goes_no_further(self, tick: Tick) -> Bool { @target == 0 and tick - @since >= @ramp }

// The motion at the end of a tick.
pub inline fn Glide.at(self, tick: Tick) -> Motion {
  require tick >= @since
  claim result.nose == @nose_at(tick) and result.speed == @speed_at(tick)

  proof sums_its_speeds(self, tick - @since)
  elapsed = tick - @since
  steps = min(elapsed, @ramp)
  ramped = @start.speed + @step * steps
  on_ramp = (steps * (@start.speed + @step + ramped)) >> 1
  speed = if elapsed > steps { @target } else { ramped }
  Motion { nose: @start.nose + (on_ramp + @target * (elapsed - steps)), speed }
}

// The first tick after the glide's start at whose end the nose has reached `place`, or rarely an
// earlier one. The place has to be on its way, and no more than `max_leg` ahead.
pub inline fn Glide.tick_reaching(self, place: Int) -> Tick {
  // It's never late.
  claim result > @since and @nose_at(result - 1) < place

  distance: Leg = place - @start.nose
  last_speed = @start.speed + @step * @ramp
  on_ramp = (@ramp * (@start.speed + @step + last_speed)) >> 1
  if distance > on_ramp {
    held = (distance - on_ramp - 1) / @target
    proof sums_its_speeds(self, @ramp + held)
    return @since + @ramp + held + 1
  }

  // Twice the distance after n ticks is step * n^2 + linear * n. The rounding errs early.
  linear = 2 * @start.speed + @step
  root = F64(linear * linear + 8 * @step * distance).sqrt()
  estimate = 3.999_999_999_99 * F64(distance) / (F64(linear) + root)
  ticks = estimate.to_int(0, max_ramp) else panic("it gets there on the ramp")

  // The float only proposes. If it were ever late, the very next tick would be a safe answer.
  is_short = ticks <= @ramp and ticks * (linear + @step * ticks) < 2 * distance
  proof sums_its_speeds(self, ticks)
  if is_short { @since + ticks + 1 } else { @since + 1 }
}

proof fn sums_its_speeds(glide: Glide, elapsed: Int) {
  require elapsed >= 0
  decreases elapsed

  spec steps = min(elapsed, glide.ramp)
  claim 2 * (glide.nose_at(glide.since + elapsed) - glide.start.nose)
    == steps * (2 * glide.start.speed + glide.step + glide.step * steps)
      + 2 * glide.target * (elapsed - steps)

  if elapsed > 0 { sums_its_speeds(glide, elapsed - 1) }
}

pub proof fn moves_by_its_speed(glide: Glide, tick: Int) {
  require tick > glide.since
  claim glide.nose_at(tick) == glide.nose_at(tick - 1) + glide.speed_at(tick)
}

// `fastest` is at least the speed that the motor can get to in that many ticks.
pub proof fn stays_within_reach(glide: Glide, motor: Motor, ticks: Int, fastest: Int) {
  require glide.is_driven_by(motor), ticks >= 0
  require fastest
    >= max(glide.start.speed, min(motor.target, glide.start.speed + motor.rise * ticks))
  decreases ticks
  claim glide.nose_at(glide.since + ticks) <= glide.start.nose + fastest * ticks

  if ticks > 0 { stays_within_reach(glide, motor, ticks - 1, fastest) }
}

// A car that's at rest both at the start of a glide and later hasn't moved in between.
pub proof fn stays_at_rest(glide: Glide, motor: Motor, tick: Int) {
  require glide.is_driven_by(motor), glide.start.speed == 0, glide.speed_at(tick) == 0
  claim glide.nose_at(tick) == glide.start.nose
}

pub proof fn never_goes_backward(glide: Glide, earlier: Int, later: Int) {
  require earlier <= later
  decreases later - earlier
  claim glide.nose_at(earlier) <= glide.nose_at(later)

  if earlier < later { never_goes_backward(glide, earlier, later - 1) }
}

// A glide puts a car exactly where it would be if it were moved in every tick.
pub proof fn glides_as_it_would_roll(
  since: Tick,
  start: Motion,
  motor: Motor,
  tick: Tick,
  next: Tick,
) {
  require since <= tick, next == tick + 1
  claim Glide(since, start, motor).at(since) == start
  claim Glide(since, start, motor).at(next).speed
    == motor.speed_after(Glide(since, start, motor).at(tick).speed)
  claim Glide(since, start, motor).at(next).nose
    == Glide(since, start, motor).at(tick).nose + Glide(since, start, motor).at(next).speed
}
