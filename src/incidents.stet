// What happens to a car that has been woken.
part of race

// How quickly a car that has left its slot skids to a stop.
const skid_braking = 10 * meter_per_second_squared

// A marshal waits for this much clear track behind a car's place, but only for so many ticks.
const marshal_clearance = meter
const marshal_patience = 2000 / tick_ms

// Moves a car for this tick. It's held behind where the car ahead was before the tick, so that it
// doesn't matter which moves first.
fn Race.move(edit self, address: Address) {
  before = @glides[address].at(@now - 1)
  lane = @rings[Int(@cars[address].side)]
  ahead = @glides[lane.ahead[address]].at(@now)
  free_speed = @cars[address].motor.speed_after(before.speed)
  speed = min(free_speed, lane.gap(before.nose, ahead.nose - ahead.speed))
  @glides[address] = Glide.halt(@now, Motion { nose: before.nose + speed, speed })
  if speed > 0 { @release_follower(address) }
  if free_speed - speed >= bump_speed {
    @record(address, @stretch_at(address, before.nose).piece, :bumped)
  }
}

// Deals with all that a car has met in this tick's move.
fn Race.attend(edit self, address: Address) {
  var motion = @glides[address].at(@now)
  var index = @track.index_at(@cars[address].side, motion.nose - motion.speed)
  loop {
    edit car = @cars[address]
    stretch = @track.stretch(car.side, index)
    car.catch_up(stretch)
    if car.slides_off(stretch, motion.speed) { return @come_off(address, index, :slid_off) }
    if motion.nose < stretch.end() { break }

    index = @track.index_after(index)
    match @track.stretch(car.side, index).mark {
      :nothing | :checkpoint(_) => continue
      :sensor(switch) => @cross_sensor(address, switch)
      :fork(switch) => @take_fork(address, index, @switches[switch].is_thrown)
      :start_line => @cross_line(address)
    }

    if @cars[address].status is :off_track(_) { return }
    motion = @glides[address].at(@now)
  }

  if motion.nose >= @cars[address].in_the_way_until { @make_way(address) }
  Stretch { piece, rails, .. } = @track.stretch(@cars[address].side, index)
  if not rails.is_dead {
    @cars[address].status = :racing
  } else if motion.speed == 0 and @cars[address].status is :racing {
    @record(address, piece, :stalled)
    @call_marshal(address, :stalled(@now + @marshal_ticks))
  }

  @cars[address].set_motor(rails.is_dead)
}

fn Race.cross_line(edit self, address: Address) {
  @make_way(address)  // Places are counted from the line, so any wait for this car starts again.
  edit car = @cars[address]
  Motion { nose, speed } = @glides[address].at(@now)
  overshoot = nose - @rings[Int(car.side)].length
  @glides[address] = Glide.halt(@now, Motion { nose: overshoot, speed })
  (car.curves, car.checkpoints) = (0, 0)

  // The time is worked back to the moment within the tick, to tell close cars apart.
  car.counter.cross_line(@now * tick_microseconds - overshoot * tick_microseconds / speed)
}

fn Race.cross_sensor(edit self, address: Address, switch: Int) {
  is_changing_lane = @cars[address].decoder.command.is_changing_lane
  @cars[address].request = is_changing_lane
  @switches[switch].request(is_changing_lane)
  if @switches[switch].is_settled() { return }
  @unsettled.push_unique(switch)
  @should_retry = true
}

// A car goes the way that the flap points, whatever it asked for.
fn Race.take_fork(edit self, address: Address, index: Int, is_thrown: Bool) {
  side = @cars[address].side
  if @cars[address].request.take() is some(request) and request != is_thrown {
    @record(address, @track.stretch(side, index).piece, :misrouted)
  }

  if not is_thrown { return }
  motion = @glides[address].at(@now)
  nose = @abreast_of(side, index, motion.nose)
  if @join_lane(address, side.other(), nose, 0) is not none {
    return @come_off(address, index, :swiped)
  }

  @leave_lane(address)
  @glides[address] = Glide.halt(@now, Motion { ..motion, nose })
  @cars[address].side = side.other()
}

// The car that's now behind this one had counted on more room.
fn Race.join_lane(
  edit self,
  address: Address,
  side: Side,
  nose: Int,
  clearance: Size,
) -> Obstacle? {
  edit lane = @rings[Int(side)]
  obstacle = lane.insert(@glides, @now, address, nose, clearance)
  if obstacle is none { @disturbed |= bit(address) | bit(lane.behind[address]) }
  obstacle
}

fn Race.leave_lane(edit self, address: Address) {
  @release_follower(address)
  @rings[Int(@cars[address].side)].remove(address)
  @make_way(address)
}

// Puts a car in its lane, at rest, if there's room.
fn Race.put_down(edit self, address: Address, nose: Int, clearance: Size) -> Bool {
  if @join_lane(address, @cars[address].side, nose, clearance) is some(obstacle) {
    @wait_for(obstacle)
    return false
  }

  @glides[address] = Glide.halt(@now, Motion { nose, speed: 0 })
  Stretch { rails, curves, checkpoints, .. } = @stretch_at(address, nose)
  edit car = @cars[address]
  (car.curves, car.checkpoints) = (curves, checkpoints)
  car.status = if rails.is_dead { :pushed } else { :racing }
  car.set_motor(rails.is_dead)
  true
}

// Takes a car out of its lane. It skids on beside the slot, where no sensor can see it.
fn Race.come_off(edit self, address: Address, from_index: Int, cause: Trouble) {
  side = @cars[address].side
  @record(address, @track.stretch(side, from_index).piece, cause)
  @leave_lane(address)
  @cars[address].request = none

  // The marshal sets off once the car has stopped, or else a skid would be a shortcut.
  Motion { nose, speed } = @glides[address].at(@now)
  @call_marshal(address, :off_track(@now + speed / skid_braking + @marshal_ticks))
  var index = from_index, rest = nose + speed * speed / (2 * skid_braking)
  while rest >= @track.stretch(side, index).end() {
    index = @track.index_after(index)
    Stretch { mark, piece, .. } = @track.stretch(side, index)
    if mark is :start_line { rest -= @rings[Int(side)].length }
    if mark is :start_line | :checkpoint(_) { @record(address, piece, :missed_checkpoint) }
  }

  @glides[address] = Glide.halt(@now, Motion { nose: rest, speed: 0 })
}

fn Race.call_marshal(edit self, address: Address, status: Status) {
  @cars[address].status = status
  @awaiting_marshal |= bit(address)
}

fn Race.marshal(edit self, address: Address) {
  match @cars[address].status {
    :off_track(due) => {
      clearance = if @now < due + marshal_patience { marshal_clearance } else { 0 }
      if @now < due or not @put_down(address, @glides[address].at(@now).nose, clearance) { return }
    }
    :stalled(due) => {
      if @now < due { return }
      @cars[address].status = :pushed
      @cars[address].set_motor(true)
    }
    :racing | :pushed => panic("only a car in trouble awaits a marshal")
  }

  @awaiting_marshal &= ~bit(address)
}
