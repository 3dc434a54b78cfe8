// What's true of a race between its steps. The proofs of the rules rest on these terms, and none
// of them is ever run.
part of race

// How a race stands at one moment.

// Whether the rings, the glides and what's kept about each car all agree, at the end of a tick.
spec fn Race.is_sound(self, tick: Int) -> Bool {
  opaque

  @has_sound_lanes(tick) and every address: Address { @is_sound_car(address, tick) }
}

spec fn Race.has_sound_lanes(self, tick: Int) -> Bool {
  @cars.size <= @cycle and every lane in 0..2 {
    @rings[lane].length == @track.line(lane) and @rings[lane].is_in_order(@glides, tick)
  }
}

spec fn Race.is_in(self, lane: Lane, address: Address) -> Bool { @rings[lane].members.has(address) }

// Whether a car is in its slot, and not off the track.
spec fn Race.is_slotted(self, address: Address) -> Bool {
  address < @cars.size and @cars[address].status is not :off_track(_)
}

spec fn Race.lane(self, address: Address) -> Lane {
  if address < @cars.size { Int(@cars[address].side) } else { 0 }
}

spec fn Race.nose(self, address: Address, tick: Int) -> Int { @glides[address].nose_at(tick) }

spec fn Race.speed(self, address: Address) -> Int { @glides[address].speed_at(@now) }

spec fn Race.has_left_lane(self, address: Address) -> Bool {
  address < @cars.size and @cars[address].left_lane_at == @now
}

spec fn Race.is_sound_car(self, address: Address, tick: Int) -> Bool {
  @is_listed(address)
    and if address < @cars.size {
      car = @cars[address]
      @is_entered(address)
        and car.left_lane_at <= tick
        and if @is_slotted(address) {
          @is_located(address, tick) and car.knows_its_ground(@track)
        } else {
          car.ground == no_ground and car.in_the_way_until == not_ever
        }
    }
}

// A car is in its own lane's ring if it's in its slot, and in no other.
spec fn Race.is_listed(self, address: Address) -> Bool {
  every lane in 0..2 {
    @is_in(lane, address) == (@is_slotted(address) and lane == @lane(address))
  }
}

spec fn Race.is_entered(self, address: Address) -> Bool {
  address < @cars.size
    and @cars[address].driver.cycle == @cycle
    and @cars[address].decoder.address == address
}

// The nose has reached the car's stretch, though it may have gone on from there.
spec fn Race.is_located(self, address: Address, tick: Int) -> Bool {
  address < @cars.size and @glides[address].since <= tick and {
    car = @cars[address]
    stretches = @track.lanes[Int(car.side)]
    0 <= car.stretch < stretches.size and stretches[car.stretch].start <= @nose(address, tick)
  }
}

spec fn Car.knows_its_ground(self, track: Track) -> Bool {
  stretches = track.lanes[Int(@side)]
  0 <= @stretch < stretches.size and @ground == stretches[@stretch].ground
}

// A car has to be woken when its nose gets to the line, or to a place that's waited for.
spec fn Race.appointment(self, address: Address) -> Int {
  if address < @cars.size {
    min(@rings[@lane(address)].length, @cars[address].in_the_way_until)
  } else {
    0
  }
}

spec fn Race.is_clear(self, address: Address, tick: Int) -> Bool {
  @nose(address, tick) < @appointment(address)
}

// Every car in a lane is short of the line.
spec fn Race.is_within_lap(self) -> Bool {
  every lane in 0..2 {
    every address: Address {
      if @is_in(lane, address) { @nose(address, @now) < @rings[lane].length }
    }
  }
}

spec fn Race.gap_ahead(self, address: Address, tick: Int) -> Int {
  @rings[@lane(address)].gap_ahead(@glides, tick, address)
}

spec fn Race.leader(self, address: Address) -> Address { @rings[@lane(address)].ahead[address] }

// The tick of a car's next packet, if `next` is the address whose turn comes after this tick.
spec fn Race.turn_of(self, address: Address, next: Int) -> Int {
  @now + 1 + address - next + if address < next { @cycle } else { 0 }
}

// The last tick before a car is next woken or sent a packet. A calm car's packets are skipped.
spec fn Race.last_unwatched(self, address: Address, tick: Int, turn: Int) -> Int {
  calm_until = if address < @cars.size { @cars[address].calm_until } else { 0 }
  last_unheard = if turn < calm_until { calm_until + @cycle - 2 } else { turn - 1 }
  min(@alarms.next_ring(address, tick) - 1, last_unheard)
}

spec fn Race.furthest(self, address: Address, tick: Int, turn: Int) -> Int {
  @nose(address, @last_unwatched(address, tick, turn))
}

// No alarm is late: left alone, a car stops short of its appointment, and of where the tail of the
// car ahead is now.
spec fn Race.is_timely(self, address: Address, tick: Int, turn: Int) -> Bool {
  furthest = @furthest(address, tick, turn)
  furthest < @appointment(address) and furthest <= @nose(address, tick) + @gap_ahead(address, tick)
}

// How every tick ends, and how it stands once its packet has been sent.
spec fn Race.is_ready(self, tick: Int, next: Int) -> Bool {
  opaque

  @is_sound(tick) and every address: Address {
    not @disturbed.has(address)
      and if @is_slotted(address) {
        @is_clear(address, tick) and @is_timely(address, tick, @turn_of(address, next))
      }
  }
}

// What a car's new glide is worked out from.
spec fn Race.can_plan(self, address: Address, tick: Int) -> Bool {
  length = @rings[@lane(address)].length
  @is_sound_car(address, tick)
    and length == @track.line(@lane(address))
    and if @is_slotted(address) {
      @is_clear(address, tick)
        and @nose(@leader(address), tick) < length
        and @gap_ahead(address, tick) >= 0
    }
}

// How a race compares with itself `before` some step.

spec fn Race.has_same_field(self, before: Race) -> Bool {
  identical(@track, before.track)
    and @now == before.now
    and @cycle == before.cycle
    and @cars.size == before.cars.size
}

spec fn Race.has_same_rings(self, before: Race) -> Bool {
  every lane in 0..2 { @rings[lane].is_same_as(before.rings[lane]) }
}

spec fn Car.is_same_entry(self, before: Car) -> Bool {
  @side == before.side
    and @status == before.status
    and @driver.cycle == before.driver.cycle
    and @decoder.address == before.decoder.address
    and @left_lane_at == before.left_lane_at
}

spec fn Car.is_left_alone(self, before: Car) -> Bool {
  @is_same_entry(before)
    and @stretch == before.stretch
    and @ground == before.ground
    and @decoder == before.decoder
    and (@calm_until == before.calm_until or @calm_until == 0)
}

// Only this car's glide has changed, and it's in the same lane. Others may be woken sooner.
spec fn Race.spares_others(self, before: Race, address: Address, tick: Int) -> Bool {
  @has_same_field(before)
    and @has_same_rings(before)
    and @alarms.is_no_later_than(before.alarms, tick)
    and identical(@switches, before.switches)
    and identical(@unsettled, before.unsettled)
    and @should_retry == before.should_retry
    and (every other: Address { other == address or @glides[other] == before.glides[other] })
    and every other in 0..@cars.size {
      @cars[other].in_the_way_until == before.cars[other].in_the_way_until
        and if other == address {
          @cars[other].is_same_entry(before.cars[other])
        } else {
          @cars[other].is_left_alone(before.cars[other])
        }
    }
}

// This car's new glide goes on from where its old one was.
spec fn Race.is_replanned(self, before: Race, address: Address, tick: Int) -> Bool {
  @spares_others(before, address, tick)
    and @disturbed == before.disturbed
    and @is_sound_car(address, tick)
    and @nose(address, tick) == before.nose(address, tick)
    and @glides[address].speed_at(tick) == before.glides[address].speed_at(tick)
}

spec fn Race.has_had_its_turn(self, before: Race, address: Address) -> Bool {
  @is_replanned(before, address, @now - 1)
    and address < @cars.size
    and (@cars[address].decoder == before.cars[address].decoder
      or before.hears_in(address, @cars[address].stretch, @now - 1))
    and if @is_slotted(address) { @is_timely(address, @now - 1, @now + @cycle) }
}

// A search of a ring only changes where the next one starts.
spec fn Race.has_only_looked(self, before: Race) -> Bool {
  @has_same_rings(before) and identical(self, Race { ..before, rings: @rings })
}

spec fn Race.has_same_decoders(self, before: Race) -> Bool {
  @cars.size == before.cars.size
    and every address in 0..@cars.size { @cars[address].decoder == before.cars[address].decoder }
}

// Only glides and alarms have changed, and how far along its stretches each car is known to be.
spec fn Race.has_same_lineup(self, before: Race) -> Bool {
  @has_same_field(before)
    and @has_same_rings(before)
    and identical(@switches, before.switches)
    and identical(@unsettled, before.unsettled)
    and @should_retry == before.should_retry
    and every address in 0..@cars.size {
      @cars[address].is_same_entry(before.cars[address])
        and @cars[address].decoder == before.cars[address].decoder
        and @cars[address].in_the_way_until == before.cars[address].in_the_way_until
    }
}

spec fn Race.has_same_noses(self, before: Race) -> Bool {
  @has_same_rings(before)
    and every address: Address { @nose(address, @now) == before.nose(address, @now) }
}

// While the woken cars move.

// The gap that a car had to the one ahead before this tick, as `move` works it out.
spec fn Race.last_gap(self, address: Address) -> Int {
  leader = @leader(address)
  @rings[@lane(address)].lead(@nose(address, @now - 1), @nose(leader, @now) - @speed(leader))
    - car_length
}

spec fn Race.can_move(self, address: Address) -> Bool {
  @is_slotted(address)
    and @is_sound_car(address, @now - 1)
    and @rings[@lane(address)].length == @track.line(@lane(address))
}

// Whether a car that has moved is sure to be woken before it gets beyond `limit`.
spec fn Race.is_sent_on(self, address: Address, next: Int, limit: Int) -> Bool {
  furthest = @furthest(address, @now, @turn_of(address, next))
  furthest < @appointment(address) and furthest <= limit
}

spec fn Race.has_made_move(
  self,
  before: Race,
  address: Address,
  unmoved: CarSet,
  next: Int,
  needs_attention: Bool,
) -> Bool {
  (from, gap, leader) =
    (before.nose(address, @now - 1), before.last_gap(address), before.leader(address))
  @spares_others(before, address, @now)
    and @is_sound_car(address, @now)
    and address < @cars.size
    and @cars[address].decoder == before.cars[address].decoder
    and (every other: Address {
      if before.disturbed.has(other) { @disturbed.has(other) }
    })
    and @nose(address, @now) == from + @speed(address)
    and @speed(address) <= gap
    and if not needs_attention {
      @is_clear(address, @now)
        and if not @disturbed.has(address) {
          not unmoved.has(leader)
            and leader != address
            and @is_sent_on(address, next, from + gap + before.speed(leader))
        }
    }
}

spec fn Race.is_moving(self, start: Race, unmoved: CarSet, attention: CarSet, next: Int) -> Bool {
  opaque

  claim if result { @has_same_field(start) }

  @has_same_lineup(start)
    and every address: Address { @is_moving_car(start, unmoved, attention, next, address) }
}

spec fn Race.is_moving_car(
  self,
  start: Race,
  unmoved: CarSet,
  attention: CarSet,
  next: Int,
  address: Address,
) -> Bool {
  (from, gap, leader) =
    (start.nose(address, @now - 1), start.gap_ahead(address, @now - 1), start.leader(address))
  if not start.is_slotted(address) {
    return @is_sound_car(address, @now) and not unmoved.has(address) and not attention.has(address)
  }

  @nose(address, @now) == from + @speed(address)
    and if unmoved.has(address) {
      @glides[address] == start.glides[address] and @is_sound_car(address, @now - 1)
    } else {
      opened = if unmoved.has(leader) { 0 } else { @speed(leader) }
      @is_sound_car(address, @now)
        and @speed(address) <= gap
        and if not attention.has(address) {
          @is_clear(address, @now)
            and (@disturbed.has(address) or @is_sent_on(address, next, from + gap + opened))
        }
    }
}

// Every car in a slot has gone forward by its speed, which is no more than the gap that it had.
spec fn Race.has_moved(self, start: Race) -> Bool {
  opaque

  @has_same_lineup(start) and every address: Address {
    if start.is_slotted(address) {
      @nose(address, @now) == start.nose(address, @now - 1) + @speed(address)
        and @speed(address) <= start.gap_ahead(address, @now - 1)
    }
  }
}

// A car that stays in its lane goes forward by its speed, and no further than the tail of the car
// ahead was.
spec fn Race.has_moved_on(self, before: Race) -> Bool {
  opaque

  every lane in 0..2 {
    ring = before.rings[lane]
    @rings[lane].length == ring.length and every address: Address {
      if before.is_in(lane, address) and not @has_left_lane(address) {
        nose = before.nose(address, @now - 1) + @speed(address)
        @is_in(lane, address)
          and @speed(address) <= ring.gap_ahead(before.glides, @now - 1, address)
          and @rings[lane].place(@glides, @now, address)
            == if nose < ring.length { nose } else { nose - ring.length }
      }
    }
  }
}

// While the cars get attention, once they've all moved.

// Each car is as it will be at the end of the tick, unless it's listed for what it still needs.
spec fn Race.is_resolving(self, unattended: CarSet, next: Int) -> Bool {
  opaque

  @is_sound(@now) and every address: Address { @is_resolving_car(unattended, next, address) }
}

spec fn Race.is_resolving_car(self, unattended: CarSet, next: Int, address: Address) -> Bool {
  if unattended.has(address) { return @is_slotted(address) and @disturbed.has(address) }
  if @is_slotted(address) {
    @is_clear(address, @now)
      and (@disturbed.has(address) or @is_timely(address, @now, @turn_of(address, next)))
  } else {
    true
  }
}

spec fn Race.can_attend(self, address: Address) -> Bool {
  @has_sound_lanes(@now)
    and @is_slotted(address)
    and @is_listed(address)
    and @is_entered(address)
    and @is_located(address, @now)
    and @cars[address].left_lane_at <= @now
    and @disturbed.has(address)
}

// The car is in neither ring, and nothing waits for it.
spec fn Race.is_lifted(self, address: Address) -> Bool {
  @has_sound_lanes(@now)
    and @is_entered(address)
    and @cars[address].in_the_way_until == not_ever
    and every lane in 0..2 { not @is_in(lane, address) }
}

// No car has moved in its lane.
spec fn Race.stays_put(self, before: Race) -> Bool {
  @cars.size == before.cars.size
    and (every address in 0..@cars.size {
      @cars[address].decoder == before.cars[address].decoder
        and if before.cars[address].left_lane_at == @now { @cars[address].left_lane_at == @now }
    })
    and every lane in 0..2 {
      @rings[lane].length == before.rings[lane].length and every address: Address {
        if before.is_in(lane, address) and not @has_left_lane(address) {
          @is_in(lane, address)
            and @speed(address) == before.speed(address)
            and @rings[lane].place(@glides, @now, address)
              == before.rings[lane].place(before.glides, @now, address)
        }
      }
    }
}

// The subject of a step that's about no one car.
const nobody = -1

// Something has happened to the `subject` alone, and any car whose plan that spoils is disturbed.
spec fn Race.follows(self, before: Race, subject: Int) -> Bool {
  @has_same_field(before)
    and identical(@alarms, before.alarms)
    and @stays_put(before)
    and (subject == nobody or @keeps_flaps(before))
    and (every address: Address {
      (if before.disturbed.has(address) { @disturbed.has(address) })
        and if address != subject { @leaves_alone(before, address) }
    })
    and every lane in 0..2 {
      every address: Address {
        if @is_in(lane, address) and not @disturbed.has(address) {
          @keeps_plan(before, lane, address)
        }
      }
    }
}

spec fn Race.has_only_waited(self, before: Race) -> Bool {
  identical(@rings, before.rings)
    and identical(@glides, before.glides)
    and @follows(before, nobody)
    and @keeps_flaps(before)
}

spec fn Race.leaves_alone(self, before: Race, address: Address) -> Bool {
  @glides[address] == before.glides[address]
    and @is_in(0, address) == before.is_in(0, address)
    and @is_in(1, address) == before.is_in(1, address)
    and if address < @cars.size == before.cars.size {
      (car, was) = (@cars[address], before.cars[address])
      car.is_left_alone(was)
        and if car.in_the_way_until != was.in_the_way_until {
          @nose(address, @now) < car.in_the_way_until < was.in_the_way_until
            and (@is_in(0, address) or @is_in(1, address))
        }
    }
}

spec fn Race.keeps_plan(self, before: Race, lane: Lane, address: Address) -> Bool {
  before.is_in(lane, address)
    and @glides[address] == before.glides[address]
    and @rings[lane].gap_ahead(@glides, @now, address)
      >= before.rings[lane].gap_ahead(before.glides, @now, address)
    and if address < @cars.size == before.cars.size {
      @cars[address].calm_until == before.cars[address].calm_until
        and @cars[address].in_the_way_until == before.cars[address].in_the_way_until
    }
}

// The car may have more to meet, unless it has come off.
spec fn Race.has_gone_on(self, before: Race, address: Address) -> Bool {
  if @is_slotted(address) {
    @follows(before, address) and @can_attend(address)
  } else {
    @has_resolved(before, address)
  }
}

spec fn Race.has_resolved(self, before: Race, address: Address) -> Bool {
  @follows(before, address)
    and @has_sound_lanes(@now)
    and @is_sound_car(address, @now)
    and if @is_slotted(address) { @is_clear(address, @now) }
}

// The marshals.

// The car is off the track, and the marshal reached it 10 s ago or more.
spec fn Race.is_overdue(self, address: Address) -> Bool {
  address < @cars.size
    and @cars[address].status is :off_track(stops_at)
    and (@now - stops_at - @marshal_ticks) * tick_ms >= 10_000
}

spec fn Race.fits_at(self, address: Address, nose: Int) -> Bool {
  @rings[@lane(address)].fits(@glides, @now, nose)
}

spec fn Race.has_no_room_for(self, address: Address) -> Bool {
  @rings[@lane(address)].is_full(@glides, @now)
}

spec fn Race.are_full(self, full_lanes: FullLanes) -> Bool {
  every lane in 0..2 {
    if full_lanes[lane] { @rings[lane].is_full(@glides, @now) }
  }
}

// The switches.

// A car has reached the flap, and will be woken by the time that it's clear of it.
spec fn Race.holds(self, switch: Switch, lane: Lane, address: Address, tick: Int) -> Bool {
  @is_in(lane, address)
    and address < @cars.size
    and @nose(address, tick) >= switch.flap_place(lane)
    and @cars[address].in_the_way_until <= switch.clear_place(lane) < not_ever
}

spec fn Race.is_held(self, switch: Switch, tick: Int) -> Bool {
  opaque

  any address: Address {
    @holds(switch, 0, address, tick) or @holds(switch, 1, address, tick)
  }
}

// Each flap that has a move to make is held, or is about to be tried again.
spec fn Race.minds_flaps(self, tick: Int) -> Bool {
  opaque

  every index in 0..@switches.size { @minds_flap(index, tick) }
}

spec fn Race.minds_flap(self, index: Int, tick: Int) -> Bool {
  require 0 <= index < @switches.size

  @switches[index].is_settled()
    or (@unsettled.has(index) and (@should_retry or @is_held(@switches[index], tick)))
}

// Each car that's waited for is no further back in its lane, and is waited for no longer.
spec fn Race.keeps_waits(self, before: Race, from: Int, to: Int) -> Bool {
  @cars.size == before.cars.size and every lane in 0..2 {
    every address: Address {
      if before.is_in(lane, address)
          and address < @cars.size
          and before.cars[address].in_the_way_until != not_ever {
        @is_in(lane, address)
          and @nose(address, to) >= before.nose(address, from)
          and @cars[address].in_the_way_until <= before.cars[address].in_the_way_until
      }
    }
  }
}

// No flap has moved. If one has been asked to, or may have been freed, they're to be tried again.
spec fn Race.keeps_flaps(self, before: Race) -> Bool {
  @switches.size == before.switches.size
    and (@should_retry or (not before.should_retry and @keeps_waits(before, @now, @now)))
    and every index in 0..@switches.size {
      (switch, was) = (@switches[index], before.switches[index])
      switch.is_thrown == was.is_thrown
        and switch.starts == was.starts
        and (if before.unsettled.has(index) { @unsettled.has(index) })
        and if was.is_settled() and not switch.is_settled() {
          @should_retry and @unsettled.has(index)
        }
    }
}

// The springs.

// Each request that a spring will end has a timer.
spec fn times_springs(switches: [Switch], springs: SpringClock) -> Bool {
  every index in 0..switches.size {
    end = switches[index].request_end()
    end == not_ever or springs.has(index, end)
  }
}

spec fn Race.has_only_sprung(self, before: Race) -> Bool {
  identical(self, Race {
    ..before,
    switches: @switches,
    springs: @springs,
    unsettled: @unsettled,
    should_retry: @should_retry,
  })
}

// The counts of troubles, and the inquiry.

spec fn Race.bumps(self, address: Address) -> Int {
  if address < @cars.size { @cars[address].troubles.count(:bumped) } else { 0 }
}

spec fn Race.has_only_counted(self, before: Race) -> Bool {
  identical(self, Race { ..before, spots: @spots, cars: @cars })
    and @cars.size == before.cars.size
    and every address in 0..@cars.size {
      identical(@cars[address], Car { ..before.cars[address], troubles: @cars[address].troubles })
    }
}

spec fn Race.has_only_noted(self, before: Race) -> Bool {
  identical(self, Race { ..before, inquiry: @inquiry })
}

spec fn Race.has_only_watched(self, before: Race) -> Bool {
  @has_same_rings(before) and identical(self, Race { ..before, rings: @rings, inquiry: @inquiry })
}

// If there's an inquiry, it has this many more calls.
spec fn Race.has_charged(self, before: Race, calls: Int) -> Bool {
  if before.inquiry is some(earlier) {
    @inquiry is some(later) and later.log.call_count() == earlier.log.call_count() + calls
  }
}
