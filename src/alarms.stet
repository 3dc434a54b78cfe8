// Gives a car its next glide, and decides when it has to be woken.
part of race

// Has a car woken when it's out of the way, so that whatever waits for it is tried again then.
fn Race.wait_for(edit self, obstacle: Obstacle) {
  place = @glides[obstacle.car].at(@now).nose + obstacle.distance
  if place >= @cars[obstacle.car].in_the_way_until { return }
  @cars[obstacle.car].in_the_way_until = place
  @disturbed |= bit(obstacle.car)
}

fn Race.make_way(edit self, address: Address) {
  if replace(edit @cars[address].in_the_way_until, not_ever) != not_ever { @should_retry = true }
}

// `next` is the address whose packet is next, or else the number of cars.
inline fn Race.plan_disturbed(edit self, next: Int) {
  each_address(replace(edit @disturbed, 0), address => {
    @plan(address, @now, address - next + if address < next { @cycle } else { 0 })
  })
}

// Starts a new glide at the end of a tick, and sets any alarms for the `span` ticks that follow.
fn Race.plan(edit self, address: Address, tick: Tick, span: Int) {
  hint.no_inline()
  last = tick + span
  @cars[address].calm_until = 0
  if @cars[address].status is :off_track(due) {
    next_try = if tick < due {
      due
    } else if tick < due + marshal_patience {
      due + marshal_patience
    } else {
      not_ever
    }

    @cars[address].calm_until = next_try - @cycle + 1
    return @set_alarm(address, next_try, last)
  }

  if @cars[address].status is :stalled(due) { return @set_alarm(address, due, last) }

  // The car ahead can't go backward, so this one is free at least as far as its tail is now.
  motion = @glides[address].at(tick)
  side = Int(@cars[address].side)
  ahead = @rings[side].ahead[address]
  gap = @rings[side].gap(motion.nose, @glides[ahead].at(tick).nose)
  @cars[address].catch_up(@track, motion.nose)
  if gap == 0 and @glides[ahead].goes_no_further(tick) and @cars[address].can_lean(motion.speed) {
    @glides[address] = Glide.halt(tick, motion)
    @cars[ahead].is_waited_for = true
    return
  }

  glide = Glide(tick, motion, @cars[address].motor)
  @glides[address] = glide
  if @cars[address].is_waited_for and not glide.goes_no_further(tick) {
    @cars[address].is_waited_for = false
    @rouse(@rings[side].behind[address], tick + 2)
  }

  car = @cars[address]
  stretch = @stretch_of(address)
  end = glide.at(last)
  var alarm = last + 1
  place = min(min(motion.nose + gap + 1, stretch.next_event), car.in_the_way_until)
  if end.nose >= place { alarm = glide.tick_reaching(place) }
  if stretch.rails.is_dead and car.status is :racing and end.speed == 0 {
    alarm = min(alarm, tick + motion.speed.ceil_div(coast_braking))
  }

  var bend = stretch.bend, start = stretch.bend_start
  while start <= end.nose {
    slide = car.driver.paces[bend].slide

    // Braking over a distance takes at least this much off the square of the speed.
    braked = 2 * car.motor.fall * max(start - motion.nose, 0)
    if end.speed > slide or motion.speed * motion.speed - braked > slide * slide {
      too_fast = tick + max(slide - motion.speed, 0) / car.motor.rise + 1
      alarm = min(alarm, max(glide.tick_reaching(start), too_fast))
    }

    start += @track.bends[bend].to_tighter
    bend = @track.bends[bend].tighter
  }

  @set_alarm(address, alarm, last)
}

// Tells a car that the one that it waited for has started. If it was leaning on that one, it can
// move in `tick`.
fn Race.rouse(edit self, address: Address, tick: Tick) {
  @cars[address].calm_until = 0
  if @cars[address].motor.target > 0 { @set_alarm(address, tick, tick) }
}

fn Race.set_alarm(edit self, address: Address, tick: Int, last: Tick) {
  if tick <= last { @alarms[tick % address_count] |= bit(address) }
}

fn Race.release_follower(edit self, address: Address) {
  if not replace(edit @cars[address].is_waited_for, false) { return }
  @disturbed |= bit(@rings[Int(@cars[address].side)].behind[address])
}
