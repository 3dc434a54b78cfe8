// A car, with its driver and all that's kept about it.
part of race

// A car that loses this much speed against the one ahead has bumped it, and isn't just leaning.
const bump_speed = meter_per_second / 2

// How quickly a car slows on dead rails, and how fast a marshal pushes it off them if it stops.
const coast_braking = 2 * meter_per_second_squared
const push_speed = meter_per_second / 2

// A car that's off the track or stalled has the tick at which a marshal gets to it.
type Status = racing | off_track(Int) | stalled(Int) | pushed

type Car {
  specs: CarSpec,
  driver: Driver,
  decoder: Decoder,
  motor: Motor,
  sparks: Rng,
  counter: LapCounter,
  side: Side,
  status: Status = :racing,
  // The curves and checkpoints since the line that have been dealt with. See `catch_up`.
  curves: Size = 0,
  checkpoints: Size = 0,
  // Packets before this tick would change nothing, unless the car is disturbed.
  calm_until: Int = 0,
  is_waited_for: Bool = false,  // The car behind counts on this one staying still.
  in_the_way_until: Int = not_ever,  // A flap or a marshal waits for the nose to get here.
  request: Bool? = none,  // What the sensor read from this car, until it reaches the fork.
  troubles: Tally = Tally {},
}

// Entering a curve or crossing a checkpoint affects no other car, so it waits until it's needed.
inline fn Car.catch_up_on_curves(edit self, stretch: Stretch) {
  @driver.enter_curves(stretch.curves - @curves)
  @curves = stretch.curves
}

inline fn Car.catch_up(edit self, stretch: Stretch) {
  @catch_up_on_curves(stretch)
  for number in @checkpoints..stretch.checkpoints { @counter.cross_checkpoint(number) }
  @checkpoints = stretch.checkpoints
}

fn Car.slides_off(self, stretch: Stretch, speed: Speed) -> Bool {
  stretch.radius is not none and speed > @driver.paces[stretch.bend].slide
}

fn Car.speed_for(self, throttle: Throttle) -> Speed { @specs.top_speed * throttle / full_throttle }

// How far the nose can get before the next packet, if the car obeys this one.
inline fn Car.furthest(self, motion: Motion, throttle: Throttle) -> Int {
  motion.nose + @fastest(motion.speed, throttle) * @driver.cycle
}

inline fn Car.fastest(self, speed: Speed, throttle: Throttle) -> Speed {
  max(speed, min(@speed_for(throttle), @driver.fastest(speed)))
}

// Short of this place, the car meets no sensor and can't slide off or lose a packet.
inline fn Car.safe_until(self, track: Track, stretch: Stretch, fastest: Speed) -> Int {
  is_slow_enough = fastest <= @driver.paces[stretch.bend].slide
  first_risk = stretch.bend_start
    + if is_slow_enough { track.bends[stretch.bend].to_tighter } else { 0 }
  min(first_risk, stretch.next_hazard)
}

// Whether the car can be held still by another from now on, with no bump or stall to record.
fn Car.can_lean(self, stretch: Stretch, speed: Speed) -> Bool {
  @motor.speed_after(speed) < bump_speed and not (stretch.rails.is_dead and @status is :racing)
}

// The motor follows the decoder, and never the driver.
inline fn Car.set_motor(edit self, is_on_dead_rails: Bool) {
  if is_on_dead_rails {
    @motor.target = if @status is :pushed { push_speed } else { 0 }
    @motor.fall = coast_braking
  } else {
    @motor.target = @speed_for(@decoder.command.throttle)
    @motor.fall = @specs.braking
  }
}
