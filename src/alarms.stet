// Gives a car its next glide, and decides when it has to be woken.
part of race

// Has a car woken when it's out of the way, so that whatever waits for it is tried again then.
fn Race.wait_for(edit self, obstacle: Obstacle) {
  spec car = obstacle.car
  proved require obstacle.distance > 0 and (@is_in(0, car) or @is_in(1, car))
  claim @has_same_field(old self)
    and identical(@rings, old @rings)
    and identical(@glides, old @glides)
  claim @follows(old self, nobody) and @keeps_flaps(old self)
  claim car < @cars.size and @cars[car].in_the_way_until <= @nose(car, @now) + obstacle.distance

  place = @glides[obstacle.car].at(@now).nose + obstacle.distance
  if place >= @cars[obstacle.car].in_the_way_until { return }
  @cars[obstacle.car].in_the_way_until = place
  @disturbed.add(obstacle.car)
}

fn Race.make_way(edit self, address: Address) {
  if replace(edit @cars[address].in_the_way_until, not_ever) != not_ever { @should_retry = true }
}

// `next` is the address whose packet is next, or else the number of cars.
inline fn Race.plan_disturbed(edit self, next: Int) {
  proved require 0 <= next <= @cycle and @is_resolving(CarSet(), next)
  claim @has_same_field(old self) and @is_ready(@now, next) and @stays_put(old self)
  claim @has_same_lineup(old self) and @has_same_noses(old self)

  while not @disturbed.is_empty() {
    spec earlier = self
    address = @disturbed.take_first()
    spec taken = self
    proof can_replan(earlier, address, next)
    @plan(address, @now, @span(address, next))
    proof replans_one(earlier, taken, self, address, next)
  }
}

// The ticks that are left before a car's next packet.
type Span = Int where 0 <= it <= address_count

inline fn Race.span(self, address: Address, next: Int) -> Span {
  whole_turn = if address < next { @cycle } else { 0 }
  address - next + whole_turn
}

// Starts a new glide at the end of a tick, and sets any alarm for the `span` ticks that follow.
fn Race.plan(edit self, address: Address, tick: Tick, span: Span) {
  proved require @can_plan(address, tick)
  claim @is_replanned(old self, address, tick)
    and @cars[address].decoder == old @cars[address].decoder
  claim if @is_slotted(address) { @is_timely(address, tick, tick + span + 1) }

  edit car = @cars[address]
  car.calm_until = 0
  match car.status {
    :off_track(stops_at) => @await_marshal(address, stops_at, tick, span)
    :stalled(stops_at) => {
      @glides[address] = Glide.halt(tick, @glides[address].at(tick))
      @set_alarm(address, @marshal_arrival(stops_at), tick + span)
    }
    :racing | :pushed => {
      motion = @glides[address].at(tick)
      car.catch_up(@track, motion.nose)
      lane = @rings[Int(car.side)]
      gap = lane.gap(motion.nose, @glides[lane.ahead[address]].at(tick).nose)
      @steer(address, tick, span, motion, gap)
    }
  }
}

// Does `plan`'s work for a car that can move, given its motion and the gap to the car ahead.
inline fn Race.steer(
  edit self,
  address: Address,
  tick: Tick,
  span: Span,
  motion: Motion,
  gap: Int,
) {
  spec turn = tick + span + 1
  proved require @is_slotted(address) and @is_sound_car(address, tick) and @is_clear(address, tick)
  proved require @rings[@lane(address)].length == @track.line(@lane(address))
  proved require motion.nose == @nose(address, tick)
    and motion.speed == @glides[address].speed_at(tick)
  proved require gap >= 0 and @cars[address].calm_until <= turn
  claim @is_replanned(old self, address, tick)
    and @cars[address].decoder == old @cars[address].decoder
  claim @cars[address].stretch == old @cars[address].stretch
  claim @furthest(address, tick, turn) <= motion.nose + gap
  claim @furthest(address, tick, turn) < @appointment(address)

  proof follows_on(@track, @cars[address].side, @cars[address].stretch)
  edit car = @cars[address]
  if gap < car.motor.speed_after(motion.speed) {
    // The next move is blocked, so it's made by an alarm, unless there's no move to make.
    @glides[address] = Glide.halt(tick, motion)
    leader = @rings[Int(car.side)].ahead[address]
    if gap == 0 and @glides[leader].goes_no_further(tick) and car.can_lean(motion.speed) {
      @cars[leader].is_waited_for = true
    } else {
      @set_alarm(address, tick + 1, tick + span)
    }

    return
  }

  glide = Glide(tick, motion, car.motor)
  @glides[address] = glide
  end = glide.at(tick + span)
  proof if motion.speed == 0 and end.speed == 0 { stays_at_rest(glide, car.motor, tick + span) }
  var event = car.ground.next_event
  if end.nose >= event { event = @event_that_matters(address, motion.nose + gap) }
  alarm = @cars[address].next_alarm(@track, glide, end, event, gap)
  @set_alarm(address, alarm, tick + span)
  if @cars[address].is_waited_for and not glide.goes_no_further(tick) {
    @cars[address].is_waited_for = false
    @rouse(@rings[Int(@cars[address].side)].behind[address], tick + 2)
  }

  spec last_unwoken = min(@alarms.next_ring(address, tick) - 1, tick + span)
  proof never_goes_backward(glide, last_unwoken, tick + span)
  proof if last_unwoken < alarm { never_goes_backward(glide, last_unwoken, alarm - 1) }
}

// A car that goes straight on over an idle switch changes nothing, and needn't be woken for it. No
// other can ask for the flap first if the one ahead is past the sensor, and this car is over the
// flap by the time that the one behind gets there.
inline fn Race.event_that_matters(self, address: Address, tail_ahead: Int) -> Int {
  car = @cars[address]
  stretch = @stretch_of(address)
  event = car.ground.next_event
  ahead = stretch.switch_ahead else return event
  goes_straight_on = if stretch.mark is :sensor(_) {
    car.request != true
  } else {
    not car.decoder.command.is_changing_lane and tail_ahead >= event
  }

  if goes_straight_on and @switches[ahead.switch].is_idle() { ahead.event_after } else { event }
}

// The first tick in which a car on a new glide may need to be woken, if that's before it gets to
// `end`. The car ahead can't go backward, so this one is free at least as far as its tail is now.
inline fn Car.next_alarm(
  self,
  track: Track,
  glide: Glide,
  end: Motion,
  event: Int,
  gap: Int,
) -> Int {
  spec limit = min(glide.start.nose + gap + 1, min(event, @in_the_way_until))
  proved require if end.speed == 0 and glide.start.speed == 0 { end.nose == glide.start.nose }

  // It's never late for the car ahead, the event or a place that's waited for.
  claim if end.nose >= limit { result > glide.since and glide.nose_at(result - 1) < limit }

  Motion { nose, speed } = glide.start
  place = min(nose + gap + 1, min(event, @in_the_way_until))
  var alarm = if end.nose >= place { glide.tick_reaching(place) } else { not_ever }
  if @ground.is_dead and @status is :racing and end.speed == 0 {
    alarm = min(alarm, glide.since + speed.ceil_div(coast_braking))
  }

  if end.nose >= @safe_until(max(speed, end.speed)) {
    alarm = min(alarm, @earliest_slide(track, glide, end))
  }

  alarm
}

inline fn Car.earliest_slide(self, track: Track, glide: Glide, end: Motion) -> Int {
  claim result > glide.since

  Motion { nose, speed } = glide.start
  stretch = track.stretch(@side, @stretch)
  var earliest = not_ever, bend = @ground.bend, start = stretch.bend_start
  while start <= end.nose {
    slide = Int(@driver.paces[bend].slide)

    // Braking over a distance takes at least this much off the square of the speed.
    braked = 2 * @motor.fall * max(start - nose, 0)
    if end.speed > slide or speed * speed - braked > slide * slide {
      too_fast = glide.since + max(slide - speed, 0) / @motor.rise + 1
      on_bend = if start > nose { glide.tick_reaching(start) } else { 0 }
      earliest = min(earliest, max(on_bend, too_fast))
    }

    start += track.bends[bend].to_tighter
    bend = track.bends[bend].tighter
  }

  earliest
}

// Tells a car that the one that it waited for has started. If it was leaning on that one, it can
// move in `tick`.
fn Race.rouse(edit self, address: Address, tick: Tick) {
  @cars[address].calm_until = 0
  if @cars[address].motor.target > 0 { @set_alarm(address, tick, tick) }
}

inline fn Race.set_alarm(edit self, address: Address, tick: Int, last: Tick) {
  if tick <= last { @alarms.set(address, tick) }
}

fn Race.release_follower(edit self, address: Address) {
  if not replace(edit @cars[address].is_waited_for, false) { return }
  @disturbed.add(@rings[Int(@cars[address].side)].behind[address])
}
