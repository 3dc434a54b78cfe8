// Asks a driver for a command, and sends it down the rails.
part of race

// The clear track that a driver wants in the other lane, both ahead and behind.
const lane_change_clearance = 300 * millimeter

// With more cars than this, a steady command lasts for too few packets to be worth looking ahead.
const max_calm_cycle = 16

// Every packet that's sent starts here. This finishes the usual one, which is on clean rails and
// needs no lane change button and no alarm, and hands the others on.
//
// Every car hears a packet, but the others are proved to ignore it, so they aren't shown it.
inline fn Race.send_packet(edit self, address: Address, before: Tick) {
  proved require before == @now - 1
  proved require @can_plan(address, @now - 1) and @cars[address].calm_until <= @now
  claim @has_had_its_turn(old self, address)

  motion = @glides[address].at(before)
  Motion { nose, speed } = motion
  edit car = @cars[address]
  car.catch_up(@track, nose)
  proof if car.status is not :off_track(_) { follows_on(@track, car.side, car.stretch) }
  if not car.ground.is_plain { return @send_at_hazard(address) }

  lane = @rings[Int(car.side)]
  leader = lane.ahead[address]
  ahead = @glides[leader].at(before)
  gap = lane.gap(nose, ahead.nose)
  traffic = Traffic { gap: if leader == address { sight } else { gap }, speed: ahead.speed }
  wish = car.driver.wish(@track.bends, car.ground, motion, traffic)
  if wish.square + speed == 0 { return @keep_still(address, nose, ahead.speed == 0) }

  throttle = car.driver.throttle_for(wish.square)
  fastest = car.fastest(speed, throttle)
  reach = fastest * car.driver.cycle
  if reach > gap or nose + reach >= car.uneventful_until(fastest) or car.is_waited_for {
    return @send_with_care(address, wish, throttle, motion, gap)
  }

  car.decoder.hear_clearly(Command { throttle })
  car.follow_decoder()
  @glides[address] = Glide(before, motion, car.motor)
  spec glide = @glides[address]
  proof stays_within_reach(glide, car.motor, @cycle, fastest)
  spec var last_unheard = before + @cycle
  if car.driver.cycle <= max_calm_cycle and car.driver.is_steady(wish) {
    calm = car.calm_ticks(motion, gap)
    car.calm_until = @now + 1 + calm
    proof stays_within_reach(glide, car.motor, calm + @cycle, max(speed, car.motor.target))
    spec last_unheard += calm
  }

  prove glide.nose_at(last_unheard) <= nose + gap
    and glide.nose_at(last_unheard) < @appointment(address)
}

// For a car that's off the track, at a sensor, or on dead or noisy rails.
fn Race.send_at_hazard(edit self, address: Address) {
  proved require @can_plan(address, @now - 1) and @cars[address].calm_until <= @now
  proved require @nose(address, @now - 1) < @cars[address].ground.end
  claim @has_had_its_turn(old self, address)

  before = @now - 1
  if @cars[address].status is :off_track(_) { return @plan(address, before, @cycle) }
  if @cars[address].ground.is_dead {
    @record(address, :missed_packet)
    return @plan(address, before, @cycle)
  }

  motion = @glides[address].at(before)
  lane = @rings[Int(@cars[address].side)]
  gap = lane.gap(motion.nose, @glides[lane.ahead[address]].at(before).nose)
  wish = @ask_driver(address, before, motion)
  @send_with_care(address, wish, @cars[address].driver.throttle_for(wish.square), motion, gap)
}

// Sends a packet that may be garbled, or may need the button or an alarm.
fn Race.send_with_care(
  edit self,
  address: Address,
  wish: Wish,
  throttle: Throttle,
  motion: Motion,
  gap: Int,
) {
  proved require @is_slotted(address) and gap == @gap_ahead(address, @now - 1)
  proved require motion.nose == @nose(address, @now - 1)
    and motion.speed == @glides[address].speed_at(@now - 1)
  proved require @can_plan(address, @now - 1) and @cars[address].calm_until <= @now
  proved require motion.nose < @cars[address].ground.end and not @cars[address].ground.is_dead
  claim @has_had_its_turn(old self, address)

  proof follows_on(@track, @cars[address].side, @cars[address].stretch)
  is_changing_lane = @presses_button(address, @now - 1, wish, throttle, motion)
  command = Command { throttle, is_changing_lane }
  noise = if @cars[address].ground.is_plain { 0 } else { @stretch_of(address).rails.noise }
  edit car = @cars[address]
  if draw_spark(edit car.sparks, noise) is some(spark) {
    is_obeyed = car.decoder.hear(spark.garble(packet.encode(address, command)))
    if not is_obeyed {
      car.garbled_at = @now
      @record(address, :garbled_packet)
    }
  } else {
    car.decoder.hear_clearly(command)
  }

  @cars[address].follow_decoder()
  @steer(address, @now - 1, @cycle, motion, gap)
}

// The spark that garbles a car's next packet, if there is one. `noise` is the chance in 100,000.
inline fn draw_spark(edit sparks: Rng, noise: Int) -> Spark? {
  if noise <= 0 or sparks.below(100_000) >= noise { return none }
  Spark { flips: u8(sparks.between(1, 255)), first_bit: sparks.between(0, 16) }
}

// A driver who waits behind a car that's at rest goes on waiting until that one moves.
inline fn Race.keep_still(edit self, address: Address, nose: Int, is_leader_still: Bool) {
  proved require @is_slotted(address)
  proved require nose == @nose(address, @now - 1) and @glides[address].speed_at(@now - 1) == 0
  proved require @can_plan(address, @now - 1) and @cars[address].calm_until <= @now
  proved require nose < @cars[address].ground.end and @cars[address].ground.is_plain
  claim @has_had_its_turn(old self, address)

  proof follows_on(@track, @cars[address].side, @cars[address].stretch)
  edit car = @cars[address]
  car.decoder.hear_clearly(Command {})
  car.follow_decoder()
  @glides[address] = Glide.halt(@now - 1, Motion { nose, speed: 0 })
  leader = @rings[Int(car.side)].ahead[address]
  if is_leader_still and @glides[leader].goes_no_further(@now - 1) {
    car.calm_until = not_ever
    @cars[leader].is_waited_for = true
  }
}

inline fn Race.ask_driver(edit self, address: Address, tick: Tick, motion: Motion) -> Wish {
  claim @has_only_looked(old self)

  ahead = @traffic_ahead(address, tick, motion.nose)
  car = @cars[address]
  car.driver.wish(@track.bends, car.ground, motion, ahead)
}

inline fn Race.presses_button(
  edit self,
  address: Address,
  tick: Tick,
  wish: Wish,
  throttle: Throttle,
  motion: Motion,
) -> Bool {
  claim @has_only_looked(old self)

  car = @cars[address]

  // Only a sensor reads the button, so it doesn't matter if the car will hear another packet first.
  Motion { nose, speed } = motion
  fastest = car.fastest(speed, throttle)
  could_matter = nose + fastest * @cycle >= car.safe_until(fastest)
  if not (could_matter & car.driver.wants_other_lane(car.side, wish)) { return false }
  if not car.driver.looks_first { return true }
  other_lane = Int(car.side.other())
  @rings[other_lane].has_room(@glides, tick, @abreast_of(address, nose), lane_change_clearance)
}

// The position in the other lane that's level with a car's nose. It's exact except on a curve.
fn Race.abreast_of(self, address: Address, nose: Int) -> Int {
  beside = @track.stretch(@cars[address].side.other(), @cars[address].stretch)
  beside.end() - min(@stretch_of(address).end() - nose, beside.length)
}

// A driver who is coming up to a thrown flap watches both lanes. Otherwise a car that had just
// crossed would seem to have gone, and the one behind would speed up and follow it into its side.
inline fn Race.traffic_ahead(edit self, address: Address, tick: Tick, nose: Int) -> Traffic {
  claim @has_only_looked(old self)

  side = @cars[address].side
  car = @rings[Int(side)].ahead[address]
  var nearest = ring.Neighbor { car, gap: @rings[Int(side)].gap(nose, @glides[car].at(tick).nose) }
  if @stretch_of(address).mark is :sensor(switch) and @switches[switch].is_thrown {
    across = @rings[Int(side.other())].around(@glides, tick, @abreast_of(address, nose))
    if across is some(other) and other.ahead.gap < nearest.gap { nearest = other.ahead }
  }

  if nearest.car == address { return no_traffic }
  Traffic { gap: nearest.gap, speed: @glides[nearest.car].at(tick).speed }
}
