// A car, with its driver and all that's kept about it.
part of race

// A car that loses this much speed against the one ahead has bumped it, and isn't just leaning.
const bump_speed = meter_per_second / 2

// Speed that a car hadn't yet gained, or would have shed anyway, isn't lost against the one ahead.
inline fn is_bump(last_speed: Speed, free_speed: Speed, held_speed: Int) -> Bool {
  min(last_speed, free_speed) - held_speed >= bump_speed
}

// How quickly a car slows on dead rails, and how fast a marshal pushes it off them if it stops.
const coast_braking = 2 * meter_per_second_squared
const push_speed = meter_per_second / 2

// A car that's off the track or stalled has the tick in which it comes to a stop.
type Status = racing | off_track(Int) | stalled(Int) | pushed

// What a car has while it's off the track.
const no_ground = Ground { end: not_ever }

type Car {
  // Packets before this tick would change nothing, unless the car is disturbed.
  calm_until: Int = 0,
  ground: Ground = no_ground,
  in_the_way_until: Int = not_ever,  // A flap or a marshal waits for the nose to get here.
  motor: Motor,
  braking: Rate,
  decoder: Decoder,
  driver: Driver,
  side: Side,
  status: Status = :off_track(0),
  stretch: Int = 0,             // The nose may have gone on from here. See `catch_up`.
  is_waited_for: Bool = false,  // The car behind counts on this one staying still.
  request: Bool? = none,        // What the sensor read from this car, until it reaches the fork.
  sparks: Rng,
  garbled_at: Tick = 0,  // The last tick in which its packet was garbled.
  counter: LapCounter,
  troubles: Tally = Tally {},
  // The last tick in which it changed lanes or came off.
  left_lane_at: ProofOnly<Int> = proof_only(-1),
}
  claim @driver.gain == @motor.rise * @driver.cycle

// Entering a curve, crossing a checkpoint or going over an idle switch affects no other car, so it
// waits until it's needed.
inline fn Car.catch_up(edit self, track: Track, nose: Int) {
  claim identical(self, old self) or (old self).walks_to(self, track, nose)
  claim nose < @ground.end

  // However late this is, the car is credited with what it has passed, unless it's off the track.
  claim @is_credited(old self, track, @stretch)
  claim if old @ground == no_ground { identical(self, old self) }

  if nose >= @ground.end { @walk_to(track, nose) }
}

spec fn Car.walks_to(self, after: Car, track: Track, nose: Int) -> Bool {
  stretches = track.lanes[Int(@side)]
  after.is_same_entry(self)
    and after.decoder == @decoder
    and identical(after.sparks, @sparks)
    and after.calm_until == @calm_until
    and after.in_the_way_until == @in_the_way_until
    and after.knows_its_ground(track)
    and @ground.end <= nose < after.ground.end
    and if @knows_its_ground(track) { stretches[after.stretch].start <= nose }
}

fn Car.walk_to(edit self, track: Track, nose: Int) {
  require nose >= @ground.end
  claim (old self).walks_to(self, track, nose) and @is_credited(old self, track, @stretch)

  lane = track.lanes[Int(@side)][..]
  var index = @stretch
  loop {
    index += 1
    stretch = lane[index]
    @enter(stretch)
    if nose < stretch.ground.end {
      @stretch = index
      return @stand_on(stretch.ground)
    }
  }
}

inline fn Car.enter(edit self, stretch: Stretch) {
  proved require stretch.mark is :nothing or not stretch.ground.is_curve
  claim @counter.laps.all == old @counter.laps.all
  claim @counter.crossed
    == if stretch.mark is :checkpoint(number) {
      old @counter.crossed + [number]
    } else {
      old @counter.crossed
    }

  if stretch.ground.is_curve {
    @driver.enter_curve()
  } else if stretch.mark is :checkpoint(number) {
    @counter.cross_checkpoint(number)
  }
}

// Has to follow any change of stretch or lane.
inline fn Car.look_around(edit self, track: Track) {
  @stand_on(track.stretch(@side, @stretch).ground)
}

inline fn Car.stand_on(edit self, ground: Ground) {
  @ground = ground
  @driver.look_from(ground)
}

fn Car.speed_for(self, throttle: Throttle) -> Speed { @driver.top_speed * throttle / full_throttle }

// The most that the car can be doing before its next packet, if it obeys this one.
inline fn Car.fastest(self, speed: Speed, throttle: Throttle) -> Speed {
  max(speed, min(@speed_for(throttle), @driver.fastest(speed)))
}

inline fn Car.safe_until(self, fastest: Speed) -> Int {
  if fastest <= @driver.outlook.slide_next { @ground.safe_if_slow } else { @ground.safe_if_fast }
}

// Short of this place the car needs no alarm, unless it meets the car ahead.
inline fn Car.uneventful_until(self, fastest: Speed) -> Int {
  min(@safe_until(fastest), min(@ground.next_event, @in_the_way_until))
}

// For how many ticks after a steady command each packet would only repeat it, and set no alarm.
inline fn Car.calm_ticks(self, motion: Motion, gap: Int) -> Int {
  spec furthest = motion.nose + max(motion.speed, @motor.target) * (result + @driver.cycle)
  claim result >= 0
  claim if result > 0 {
    furthest <= motion.nose + gap and furthest < min(@ground.next_event, @in_the_way_until)
  }

  fastest = max(motion.speed, @motor.target)
  last_place = min(@uneventful_until(fastest) - fastest * @driver.cycle, @ground.run_end) - 1
  @driver.steady_ticks(@ground, motion.nose, fastest, gap, last_place - motion.nose)
}

inline fn Car.has_met_something(self, motion: Motion) -> Bool {
  Motion { nose, speed } = motion
  (nose >= min(@ground.end, @in_the_way_until))
    | (speed > @driver.outlook.slide_here)
    | (@ground.is_dead & (speed == 0))
}

// Whether the car can be held still by another from now on, with no bump or stall to record.
fn Car.can_lean(self, speed: Speed) -> Bool {
  not is_bump(speed, @motor.speed_after(speed), 0) and not (@ground.is_dead and @status is :racing)
}

inline fn Car.set_motor(edit self) {
  if not @ground.is_dead { return @follow_decoder() }
  @motor.target = if @status is :pushed { push_speed } else { 0 }
  @motor.fall = coast_braking
}

// On live rails the motor follows the decoder, and never the driver.
inline fn Car.follow_decoder(edit self) {
  @motor.target = @speed_for(@decoder.command.throttle)
  @motor.fall = @braking
}
