// A car, with its driver and all that's kept about it.
part of race

// A car that loses this much speed against the one ahead has bumped it, and isn't just leaning.
const bump_speed = meter_per_second / 2

// How quickly a car slows on dead rails, and how fast a marshal pushes it off them if it stops.
const coast_braking = 2 * meter_per_second_squared
const push_speed = meter_per_second / 2

// A car that's off the track or stalled has the tick at which a marshal gets to it.
type Status = racing | off_track(Int) | stalled(Int) | pushed

// What each packet needs to know of a car's stretch.
type Ground {
  end: Int = 0,
  run_end: Int = 0,
  is_plain: Bool = false,  // The car is on it, and it has no sensor and no dead or noisy rails.
  is_dead: Bool = false,
  slide_here: Speed = max_speed,  // The car slides off above this.
  slide_next: Speed = max_speed,  // The same for this bend, or else the next.
  // Short of these places the car can't slide off, lose a packet or meet a sensor: the first at any
  // speed, and the second at up to `slide_next`.
  safe_if_fast: Int = 0,
  safe_if_slow: Int = 0,
  next_event: Int = 0,
}

type Car {
  specs: CarSpec,
  driver: Driver,
  decoder: Decoder,
  motor: Motor,
  sparks: Rng,
  counter: LapCounter,
  side: Side,
  status: Status = :racing,
  stretch: Int = 0,  // The nose may have gone on from here. See `catch_up`.
  ground: Ground = Ground {},
  // Packets before this tick would change nothing, unless the car is disturbed.
  calm_until: Int = 0,
  is_waited_for: Bool = false,  // The car behind counts on this one staying still.
  in_the_way_until: Int = not_ever,  // A flap or a marshal waits for the nose to get here.
  request: Bool? = none,  // What the sensor read from this car, until it reaches the fork.
  troubles: Tally = Tally {},
}

// Entering a curve or crossing a checkpoint affects no other car, so it waits until it's needed.
inline fn Car.catch_up(edit self, track: Track, nose: Int) {
  if nose >= @ground.end { @walk_to(track, nose) }
}

fn Car.walk_to(edit self, track: Track, nose: Int) {
  hint.no_inline()
  lane = track.lanes[Int(@side)][..]
  loop {
    @stretch += 1
    @enter(lane[@stretch])
    if nose < lane[@stretch].end() { break }
  }

  @look_around(track)
}

inline fn Car.enter(edit self, stretch: Stretch) {
  if stretch.radius is not none { @driver.enter_curve() }
  if stretch.mark is :checkpoint(number) { @counter.cross_checkpoint(number) }
}

// Has to follow any change of stretch or lane.
inline fn Car.look_around(edit self, track: Track) {
  stretch = track.stretch(@side, @stretch)
  @driver.look_from(stretch, track.bends)
  slide = @driver.paces[stretch.bend].slide
  @ground = Ground {
    end: stretch.end(),
    run_end: stretch.run_end,
    is_plain: stretch.next_hazard > stretch.start,
    is_dead: stretch.rails.is_dead,
    slide_here: if stretch.radius is none { max_speed } else { slide },
    slide_next: slide,
    safe_if_fast: min(stretch.bend_start, stretch.next_hazard),
    safe_if_slow: min(
      stretch.bend_start + track.bends[stretch.bend].to_tighter,
      stretch.next_hazard,
    ),
    next_event: stretch.next_event,
  }
}

fn Car.speed_for(self, throttle: Throttle) -> Speed { @specs.top_speed * throttle / full_throttle }

// The most that the car can be doing before its next packet, if it obeys this one.
inline fn Car.fastest(self, speed: Speed, throttle: Throttle) -> Speed {
  max(speed, min(@speed_for(throttle), @driver.fastest(speed)))
}

inline fn Car.safe_until(self, fastest: Speed) -> Int {
  if fastest <= @ground.slide_next { @ground.safe_if_slow } else { @ground.safe_if_fast }
}

// Short of this place the car needs no alarm, unless it meets the car ahead.
inline fn Car.uneventful_until(self, fastest: Speed) -> Int {
  min(@safe_until(fastest), min(@ground.next_event, @in_the_way_until))
}

// For how many ticks after a steady command each packet would only repeat it, and set no alarm.
inline fn Car.calm_ticks(self, motion: Motion, gap: Int) -> Int {
  fastest = max(motion.speed, @motor.target)
  last_place = min(@uneventful_until(fastest) - fastest * @driver.cycle, @ground.run_end) - 1
  @driver.steady_ticks(@ground.end - motion.nose, fastest, gap, last_place - motion.nose)
}

inline fn Car.has_met_something(self, motion: Motion) -> Bool {
  Motion { nose, speed } = motion
  (nose >= min(@ground.end, @in_the_way_until))
    | (speed > @ground.slide_here)
    | (@ground.is_dead & (speed == 0))
}

// Whether the car can be held still by another from now on, with no bump or stall to record.
fn Car.can_lean(self, speed: Speed) -> Bool {
  @motor.speed_after(speed) < bump_speed and not (@ground.is_dead and @status is :racing)
}

inline fn Car.set_motor(edit self) {
  if not @ground.is_dead { return @follow_decoder() }
  @motor.target = if @status is :pushed { push_speed } else { 0 }
  @motor.fall = coast_braking
}

// On live rails the motor follows the decoder, and never the driver.
inline fn Car.follow_decoder(edit self) {
  @motor.target = @speed_for(@decoder.command.throttle)
  @motor.fall = @specs.braking
}
