// Asks a driver for a command, and sends it down the rails.
part of race

// The clear track that a driver wants in the other lane, both ahead and behind.
const lane_change_clearance = 300 * millimeter

// Sends the usual packet, which is on clean rails and has no need of the lane change button.
inline fn Race.send_packet(edit self, address: Address) {
  edit car = @cars[address]
  if car.status is not :racing { return @send_any_packet(address) }
  before = @now - 1
  motion = @glides[address].at(before)
  Motion { nose, speed } = motion
  stretch = @track.stretch(car.side, @track.index_at(car.side, nose))
  if nose >= stretch.next_hazard { return @send_any_packet(address) }

  car.catch_up_on_curves(stretch)
  lane = @rings[Int(car.side)]
  leader = lane.ahead[address]
  ahead = @glides[leader].at(before)
  gap = lane.gap(nose, ahead.nose)
  traffic = Traffic { gap: if leader == address { sight } else { gap }, speed: ahead.speed }
  command = car.driver.wish(@track.bends, car.side, stretch, nose, speed, traffic)
  fastest = car.fastest(speed, command.throttle)
  furthest = car.furthest(motion, command.throttle)
  safe_until = car.safe_until(@track, stretch, fastest)
  if command.is_changing_lane & (furthest >= safe_until) { return @send_any_packet(address) }

  car.decoder.hear_clearly(Command { throttle: command.throttle })
  car.set_motor(false)
  @glides[address] = Glide(before, motion, car.motor)
  limit = min(min(nose + gap + 1, safe_until), min(stretch.next_event, car.in_the_way_until))
  if furthest >= limit or car.is_waited_for { @plan(address, before, @cycle) }
  if fastest == 0 { @try_to_park(address) }
}

// Every car hears a packet, but the others are proved to ignore it, so they aren't shown it.
fn Race.send_any_packet(edit self, address: Address) {
  hint.no_inline()
  before = @now - 1
  if @cars[address].status is :off_track(_) { return @plan(address, before, @cycle) }
  motion = @glides[address].at(before)
  index = @track.index_at(@cars[address].side, motion.nose)
  stretch = @track.stretch(@cars[address].side, index)
  if stretch.rails.is_dead {
    @record(address, stretch.piece, :missed_packet)
    return @plan(address, before, @cycle)
  }

  @cars[address].catch_up_on_curves(stretch)
  noise = stretch.rails.noise
  var heard = packet.encode(address, @ask_driver(address, before, index, motion))
  edit car = @cars[address]
  if noise > 0 and car.sparks.below(100_000) < noise {
    spark = Spark { flips: u8(car.sparks.between(1, 255)), first_bit: car.sparks.between(0, 16) }
    heard = spark.garble(heard)
  }

  if car.decoder.hear(heard) {
    car.set_motor(false)
  } else {
    @record(address, @track.stretch(car.side, index).piece, :garbled_packet)
  }

  @plan(address, before, @cycle)
}

// A driver who waits behind a car that's at rest goes on waiting until that one moves.
fn Race.try_to_park(edit self, address: Address) {
  side = @cars[address].side
  ahead = @rings[Int(side)].ahead[address]
  if @glides[ahead].at(@now - 1).speed == 0 and @glides[ahead].goes_no_further(@now - 1) {
    @cars[ahead].is_waited_for = true
    @cars[address].calm_until = not_ever
  }
}

inline fn Race.ask_driver(
  edit self,
  address: Address,
  tick: Tick,
  index: Int,
  motion: Motion,
) -> Command {
  side = @cars[address].side
  ahead = @traffic_ahead(address, tick, index, motion.nose)
  stretch = @track.stretch(side, index)
  var command =
    @cars[address].driver.wish(@track.bends, side, stretch, motion.nose, motion.speed, ahead)

  // Only a sensor reads the button, so it doesn't matter if the car will hear another packet first.
  car = @cars[address]
  safe_until = car.safe_until(@track, stretch, car.fastest(motion.speed, command.throttle))
  if car.furthest(motion, command.throttle) < safe_until { command.is_changing_lane = false }
  if command.is_changing_lane and @cars[address].specs.driver.lanes is not :weave {
    nose = @abreast_of(side, index, motion.nose)
    command.is_changing_lane =
      @rings[Int(side.other())].has_room(@glides, tick, nose, lane_change_clearance)
  }

  command
}

// The position in the other lane that's level with a nose. It's exact except on a curve.
fn Race.abreast_of(self, side: Side, index: Int, nose: Int) -> Int {
  beside = @track.stretch(side.other(), index)
  beside.end() - min(@track.stretch(side, index).end() - nose, beside.length)
}

// A driver who is coming up to a thrown flap watches both lanes. Otherwise a car that had just
// crossed would seem to have gone, and the one behind would speed up and follow it into its side.
inline fn Race.traffic_ahead(
  edit self,
  address: Address,
  tick: Tick,
  index: Int,
  nose: Int,
) -> Traffic? {
  side = @cars[address].side
  car = @rings[Int(side)].ahead[address]
  var nearest = ring.Neighbor { car, gap: @rings[Int(side)].gap(nose, @glides[car].at(tick).nose) }
  if @track.stretch(side, index).mark is :sensor(switch) and @switches[switch].is_thrown {
    across = @rings[Int(side.other())].around(@glides, tick, @abreast_of(side, index, nose))
    if across is some(other) and other.ahead.gap < nearest.gap { nearest = other.ahead }
  }

  if nearest.car == address { return none }
  Traffic { gap: nearest.gap, speed: @glides[nearest.car].at(tick).speed }
}
