// What happens to a car that has been woken.
part of race

// How quickly a car that has left its slot skids to a stop.
const skid_braking = 10 * meter_per_second_squared

// Moves a car for this tick. It's held behind where the car ahead was before the tick, so that it
// doesn't matter which moves first. Returns whether it needs attention, and otherwise sends it on.
// That has to wait if the car ahead is among the `unmoved`, whose places aren't yet final.
inline fn Race.move(edit self, address: Address, unmoved: CarSet, next: Int) -> Bool {
  proved require @can_move(address)
  claim @has_made_move(old self, address, unmoved, next, result)

  // A car isn't bumped unless it really loses 0.5 m/s.
  claim if @bumps(address) != (old self).bumps(address) {
    (old @glides)[address].speed_at(@now - 1) - @speed(address) >= meter_per_second / 2
  }

  proof follows_on(@track, @cars[address].side, @cars[address].stretch)
  before = @glides[address].at(@now - 1)
  edit car = @cars[address]
  car.catch_up(@track, before.nose)
  proof follows_on(@track, car.side, car.stretch)
  lane = @rings[Int(car.side)]
  leader = lane.ahead[address]
  ahead = @glides[leader].at(@now)
  gap = lane.gap(before.nose, ahead.nose - ahead.speed)
  free_speed = car.motor.speed_after(before.speed)
  speed = min(free_speed, gap)
  motion = Motion { nose: before.nose + speed, speed }
  @glides[address] = Glide.halt(@now, motion)
  car.calm_until = 0
  has_met_something = car.has_met_something(motion)
  if car.is_waited_for & (speed > 0) { @release_follower(address) }
  if is_bump(before.speed, free_speed, speed) {
    @record_at(address, @track.piece_at(@cars[address].side, before.nose), :bumped)
  }

  if has_met_something { return true }
  if unmoved.includes(leader) or leader == address {
    @disturbed.add(address)
  } else {
    @steer(address, @now, @span(address, next), motion, gap - speed + ahead.speed)
  }

  false
}

// Deals with all that a car has met in this tick's move.
fn Race.attend(edit self, address: Address) {
  proved require @can_attend(address) and @cars[address].knows_its_ground(@track)
  claim @has_resolved(old self, address)

  var motion = @glides[address].at(@now)
  loop {
    invariant @can_attend(address)
      and @cars[address].knows_its_ground(@track)
      and @follows(old self, address)
    invariant motion.nose == @nose(address, @now)

    if motion.speed > @cars[address].driver.outlook.slide_here {
      return @come_off(address, :slid_off)
    }

    if motion.nose < @cars[address].ground.end { break }
    @enter_next_stretch(address)
    if @cars[address].status is :off_track(_) { return }
    @cars[address].look_around(@track)
    motion = @glides[address].at(@now)
  }

  proof follows_on(@track, @cars[address].side, @cars[address].stretch)
  if motion.nose >= @cars[address].in_the_way_until { @make_way(address) }
  prove @has_resolved(old self, address)  // This makes the claim's proof quicker and steadier.
  if not @cars[address].ground.is_dead {
    @cars[address].status = :racing
  } else if motion.speed == 0 and @cars[address].status is :racing {
    @record(address, :stalled)
    @call_marshal(address, :stalled(@now))
  }

  @cars[address].set_motor()
}

inline fn Race.enter_next_stretch(edit self, address: Address) {
  proved require @can_attend(address) and @cars[address].knows_its_ground(@track)
  proved require @nose(address, @now) >= @cars[address].ground.end
  claim @has_gone_on(old self, address)

  edit car = @cars[address]
  car.stretch = @track.index_after(car.stretch)
  stretch = @track.stretch(car.side, car.stretch)
  proof ring.is_on_lane(@rings[Int(car.side)], @glides, @now, address)
  car.enter(stretch)
  match stretch.mark {
    :nothing | :checkpoint(_) => {}
    :sensor(switch) => @cross_sensor(address, switch)
    :fork(switch) => @take_fork(address, @switches[switch].is_thrown)
    :start_line => @cross_line(address)
  }
}

fn Race.cross_line(edit self, address: Address) {
  proved require @can_attend(address) and @cars[address].stretch == 0
  proved require @nose(address, @now) >= @rings[@lane(address)].length
  claim @has_gone_on(old self, address)

  proof follows_on(@track, @cars[address].side, 0)
  proof ring.is_on_lane(@rings[@lane(address)], @glides, @now, address)
  @make_way(address)  // Places are counted from the line, so any wait for this car starts again.
  edit car = @cars[address]
  Motion { nose, speed } = @glides[address].at(@now)
  overshoot = nose - @rings[Int(car.side)].length
  @glides[address] = Glide.halt(@now, Motion { nose: overshoot, speed })

  // The time is worked back to the moment within the tick, to tell close cars apart.
  time = @now * tick_microseconds - overshoot * tick_microseconds / speed
  car.counter.cross_line(time)
  proof keeps_lanes(old self, self, @now)
}

// The car that's now behind this one had counted on a longer gap.
fn Race.join_lane(
  edit self,
  address: Address,
  side: Side,
  motion: Motion,
  clearance: Size,
) -> Obstacle? {
  proved require @is_lifted(address)
  claim @has_sound_lanes(@now) and @follows(old self, address) and identical(@cars, old @cars)
  claim if result is some(obstacle) {
    @is_lifted(address)
      and @is_in(Int(side), obstacle.car)
      and obstacle.distance > 0
      and identical(@glides, old @glides)
  } else {
    @disturbed.has(address)
      and @glides[address].since == @now
      and @nose(address, @now) == motion.nose
      and 0 <= motion.nose < @rings[Int(side)].length
      and every lane in 0..2 { @is_in(lane, address) == (lane == Int(side)) }
  }

  claim if clearance == 0 and (old @rings)[Int(side)].fits(old @glides, @now, motion.nose) {
    result is none
  }

  edit lane = @rings[Int(side)]
  if lane.insert(@glides, @now, address, motion.nose, clearance) is some(obstacle) {
    proof keeps_lanes(old self, self, @now)
    return obstacle
  }

  @glides[address] = Glide.halt(@now, motion)
  @disturbed.add(address)
  @disturbed.add(lane.behind[address])
  proof joins(old self, self, address, Int(side))
  none
}

fn Race.leave_lane(edit self, address: Address) {
  proved require @has_sound_lanes(@now) and @is_listed(address) and @is_entered(address)
  claim @is_lifted(address) and @follows(old self, address) and identical(@glides, old @glides)
  claim @cars[address].side == old @cars[address].side
    and @cars[address].status == old @cars[address].status
  claim @cars[address].stretch == old @cars[address].stretch and @cars[address].left_lane_at == @now

  @release_follower(address)
  @rings[Int(@cars[address].side)].remove(address)
  @cars[address].left_lane_at = proof_only(@now)
  @make_way(address)
  proof ring.closes_up((old @rings)[@lane(address)], @glides, @now, address, @rings[@lane(address)])
}

// Puts a car in its lane, at rest, if there's room.
fn Race.put_down(edit self, address: Address, nose: Int, clearance: Size) -> Bool {
  proved require @has_sound_lanes(@now) and @is_sound_car(address, @now)
  proved require address < @cars.size and not @is_slotted(address)
  claim @has_resolved(old self, address)

  // It starts from the stretch that it's put on, so no checkpoint that it skidded past is credited.
  claim identical(@cars[address].counter, old @cars[address].counter)
  claim if result { @nose(address, @now) == nose < @cars[address].ground.end }

  // A car that needs no clearance is put down wherever it fits.
  claim result == @is_slotted(address)
  claim if clearance == 0 and (old self).fits_at(address, nose) { result }

  at_rest = Motion { nose, speed: 0 }
  if @join_lane(address, @cars[address].side, at_rest, clearance) is some(obstacle) {
    @wait_for(obstacle)
    return false
  }

  edit car = @cars[address]
  car.stretch = @track.index_at(car.side, nose)
  car.look_around(@track)
  car.status = if car.ground.is_dead { :pushed } else { :racing }
  car.set_motor()
  true
}

fn Race.come_off(edit self, address: Address, cause: Trouble) {
  proved require @can_attend(address)
  claim @has_resolved(old self, address)

  @leave_lane(address)
  @skid(address, cause)
}

// A car that has left its lane skids on beside the slot, where it's credited with nothing.
fn Race.skid(edit self, address: Address, cause: Trouble) {
  proved require @is_lifted(address) and @cars[address].left_lane_at == @now
  claim @has_resolved(old self, address) and not @is_slotted(address)
  claim identical(@cars[address].counter, old @cars[address].counter)

  @record(address, cause)
  @cars[address].request = none
  @cars[address].ground = no_ground

  Motion { nose, speed } = @glides[address].at(@now)
  @call_marshal(address, :off_track(@now + speed / skid_braking))
  end = nose + speed * speed / (2 * skid_braking)
  @record_uncounted(address, @cars[address].stretch, end)
  rest = end % @rings[Int(@cars[address].side)].length
  @glides[address] = Glide.halt(@now, Motion { nose: rest, speed: 0 })
  proof keeps_lanes(old self, self, @now)
}
