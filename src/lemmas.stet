// Why each step of a tick leads from one of the states in bookkeeping.stet to the next.
part of race

proof fn is_sound_at(race: Race, address: Address, tick: Int) {
  require race.is_sound(tick)
  claim race.has_sound_lanes(tick) and race.is_sound_car(address, tick)
  claim if race.is_slotted(address) {
    race.is_slotted(race.leader(address))
      and race.lane(race.leader(address)) == race.lane(address)
      and race.gap_ahead(address, tick) >= 0
      and race.nose(address, tick) >= 0
  }

  unfold race.is_sound(tick)
  if race.is_slotted(address) {
    ring.is_on_lane(race.rings[race.lane(address)], race.glides, tick, address)
  }
}

proof fn is_ready_at(race: Race, address: Address, tick: Int, next: Int) {
  require race.is_ready(tick, next)
  claim race.is_sound(tick) and race.has_sound_lanes(tick) and race.can_plan(address, tick)
  claim every other: Address { not race.disturbed.has(other) }
  claim if race.is_slotted(address) {
    race.is_timely(address, tick, race.turn_of(address, next))
      and race.is_slotted(race.leader(address))
  }

  unfold race.is_ready(tick, next)
  is_sound_at(race, address, tick)
}

proof fn keeps_lanes(before: Race, after: Race, tick: Int) {
  require before.has_sound_lanes(tick), after.has_same_rings(before)
  require identical(after.track, before.track), after.cars.size <= after.cycle
  require every lane in 0..2 {
    before.rings[lane].has_same_places(before.glides, tick, after.glides, tick)
  }

  claim after.has_sound_lanes(tick)

  ring.stays_in_order(before.rings[0], before.glides, tick, after.rings[0], after.glides)
}

// Another car's alarm that's no later, or its calm that's over, can only have it looked at sooner.
proof fn is_watched_as_soon(before: Race, after: Race, address: Address, tick: Int, turn: Int) {
  require after.glides[address] == before.glides[address], after.cycle == before.cycle
  require after.alarms.next_ring(address, tick) <= before.alarms.next_ring(address, tick)
  require address < before.cars.size == after.cars.size, turn >= 0
  require after.cars[address].calm_until == before.cars[address].calm_until
    or after.cars[address].calm_until == 0
  claim after.furthest(address, tick, turn) <= before.furthest(address, tick, turn)
}

proof fn replanning_spares(
  before: Race,
  after: Race,
  address: Address,
  tick: Int,
  other: Address,
  turn: Int,
) {
  require before.is_sound(tick), after.is_replanned(before, address, tick), turn >= 0
  claim after.is_sound_car(other, tick) and after.is_slotted(other) == before.is_slotted(other)
  claim after.appointment(other) == before.appointment(other)
    and after.nose(other, tick) == before.nose(other, tick)
  claim after.gap_ahead(other, tick) == before.gap_ahead(other, tick)
  claim if other != address and after.is_slotted(other) {
    after.furthest(other, tick, turn) <= before.furthest(other, tick, turn)
  }

  is_sound_at(before, other, tick)
  if other != address and after.is_slotted(other) {
    is_watched_as_soon(before, after, other, tick, turn)
  }
}

proof fn replanning_is_sound(before: Race, after: Race, address: Address, tick: Int) {
  require before.is_sound(tick), after.is_replanned(before, address, tick)
  claim after.is_sound(tick)

  keeps_lanes(before, after, tick)
  prove every other: Address { after.is_sound_car(other, tick) } by {
    replanning_spares(before, after, address, tick, other, 0)
  }
}

// The clock, and the list of cars that are disturbed, have no part in soundness.
proof fn is_still_sound(before: Race, after: Race, tick: Int) {
  require before.is_sound(tick),
    identical(after, Race { ..before, now: after.now, disturbed: after.disturbed })
  claim after.is_sound(tick)

  unfold before.is_sound(tick)
  unfold after.is_sound(tick)
}

// The grid.

proof fn starts_empty(race: Race) {
  require race.cars.is_empty()
  require every lane in 0..2 {
    race.rings[lane].length == race.track.line(lane)
      and every address: Address { not race.is_in(lane, address) }
  }

  claim race.is_resolving(CarSet(), 0)
}

proof fn enters(before: Race, after: Race, address: Address) {
  require before.is_resolving(CarSet(), 0), identical(after, Race { ..before, cars: after.cars })
  require address == before.cars.size, after.cars.size == address + 1 <= after.cycle
  require every other in 0..address { identical(after.cars[other], before.cars[other]) }
  require after.is_entered(address),
    not after.is_slotted(address),
    after.cars[address].left_lane_at <= after.now
  require after.cars[address].ground == no_ground, after.cars[address].in_the_way_until == not_ever
  claim after.is_resolving(CarSet(), 0)
    and after.has_sound_lanes(after.now)
    and after.is_sound_car(address, after.now)

  prove every other: Address {
    after.is_sound_car(other, after.now) and after.is_resolving_car(CarSet(), 0, other)
  } by {
    can_resolve(before, CarSet(), 0, other)
  }

  prove after.is_sound(after.now)
}

// The packet.

proof fn begins(before: Race, begun: Race, polled: Address) {
  require before.is_ready(before.now, polled), identical(begun, Race { ..before, now: begun.now })
  claim begun.can_plan(polled, before.now)

  is_ready_at(before, polled, before.now, polled)
}

proof fn has_sent(before: Race, begun: Race, sent: Race, polled: Address) {
  spec tick = before.now

  require before.is_ready(tick, polled), polled < before.cycle, polled < before.cars.size
  require identical(begun, Race { ..before, now: begun.now }), begun.now == tick + 1
  require if begun.now >= begun.cars[polled].calm_until {
    sent.has_had_its_turn(begun, polled)
  } else {
    sent.has_only_watched(begun)
  }

  claim sent.is_ready(tick, polled + 1) and sent.is_replanned(begun, polled, tick)

  is_still_sound(before, begun, tick)
  replanning_is_sound(begun, sent, polled, tick)
  prove every address: Address {
    if sent.is_slotted(address) {
      sent.is_clear(address, tick)
        and sent.is_timely(address, tick, sent.turn_of(address, polled + 1))
    }
  } by {
    replanning_spares(begun, sent, polled, tick, address, sent.turn_of(address, polled + 1))
    if address == polled and begun.now < begun.cars[polled].calm_until {
      never_goes_backward(
        sent.glides[polled],
        sent.last_unwatched(polled, tick, sent.now + sent.cycle),
        before.last_unwatched(polled, tick, sent.now),
      )
    }
  }
}

proof fn comes_round(race: Race, next: Int, polled: Address) {
  require race.is_ready(race.now, next),
    polled == if next < race.cycle { next } else { 0 },
    next <= race.cycle
  claim race.is_ready(race.now, polled)
}

// The move.

proof fn starts_moving(start: Race, race: Race, unmoved: CarSet, next: Int) {
  spec now = start.now

  require start.is_ready(now - 1, next), 0 <= next <= start.cycle
  require identical(race, Race { ..start, alarms: race.alarms, disturbed: race.disturbed })
  require every address: Address {
    if unmoved.has(address) {
      start.is_in(0, address) or start.is_in(1, address)
    } else {
      if start.is_in(0, address) or start.is_in(1, address) {
        race.alarms.next_ring(address, now) == start.alarms.next_ring(address, now - 1)
      }
    }
  }

  claim race.is_moving(start, unmoved, CarSet(), next)

  prove every address: Address { race.is_moving_car(start, unmoved, CarSet(), next, address) } by {
    is_ready_at(start, address, now - 1, next)
    if start.is_slotted(address) {
      if not unmoved.has(address) {
        never_goes_backward(
          start.glides[address],
          now,
          start.last_unwatched(address, now - 1, start.turn_of(address, next)),
        )
      }
    }
  }
}

proof fn is_moving_at(
  start: Race,
  race: Race,
  unmoved: CarSet,
  attention: CarSet,
  next: Int,
  address: Address,
) {
  require race.is_moving(start, unmoved, attention, next)
  claim race.has_same_lineup(start) and race.is_moving_car(start, unmoved, attention, next, address)
}

proof fn can_move(
  start: Race,
  race: Race,
  unmoved: CarSet,
  attention: CarSet,
  next: Int,
  address: Address,
) {
  require start.is_ready(start.now - 1, next),
    race.is_moving(start, unmoved, attention, next),
    unmoved.has(address)
  claim race.can_move(address) and race.last_gap(address) == start.gap_ahead(address, start.now - 1)
  claim race.leader(address) == start.leader(address)

  is_ready_at(start, address, start.now - 1, next)
  is_moving_at(start, race, unmoved, attention, next, address)
  is_moving_at(start, race, unmoved, attention, next, start.leader(address))
}

proof fn moves_one(
  start: Race,
  before: Race,
  after: Race,
  was_unmoved: CarSet,
  unmoved: CarSet,
  had_attention: CarSet,
  attention: CarSet,
  next: Int,
  address: Address,
  needs_attention: Bool,
) {
  require start.is_ready(start.now - 1, next),
    before.is_moving(start, was_unmoved, had_attention, next)
  require was_unmoved.has(address),
    after.has_made_move(before, address, unmoved, next, needs_attention),
    next <= start.cycle
  require every other: Address {
    unmoved.has(other) == (other != address and was_unmoved.has(other))
      and attention.has(other)
        == (had_attention.has(other) or (other == address and needs_attention))
  }

  claim after.is_moving(start, unmoved, attention, next)

  can_move(start, before, was_unmoved, had_attention, next, address)
  is_moving_at(start, before, was_unmoved, had_attention, next, address)
  prove after.has_same_lineup(start)
  prove after.is_moving_car(start, unmoved, attention, next, address)
  prove every other: Address { after.is_moving_car(start, unmoved, attention, next, other) } by {
    is_moving_at(start, before, was_unmoved, had_attention, next, other)
    if other != address and before.is_slotted(other) {
      is_watched_as_soon(before, after, other, start.now, after.turn_of(other, next))
    }
  }
}

proof fn finishes_moving(
  start: Race,
  race: Race,
  moved: Race,
  unmoved: CarSet,
  attention: CarSet,
  next: Int,
) {
  spec now = start.now

  require start.is_ready(now - 1, next), race.is_moving(start, unmoved, attention, next)
  require identical(moved, Race { ..race, disturbed: moved.disturbed })
  require every address: Address {
    not unmoved.has(address)
      and if race.disturbed.has(address) or attention.has(address) { moved.disturbed.has(address) }
  }

  claim moved.is_resolving(attention, next) and moved.has_moved(start)

  is_ready_at(start, 0, now - 1, next)
  is_moving_at(start, race, unmoved, attention, next, 0)
  prove every lane in 0..2 {
    start.rings[lane].moves_within_gaps(start.glides, now - 1, race.glides)
  } by {
    prove every address: Address {
      if start.is_in(lane, address) {
        start.nose(address, now - 1) < start.rings[lane].length
          and 0
            <= ring.travel(start.glides, now - 1, race.glides, address)
            <= start.rings[lane].gap_ahead(start.glides, now - 1, address)
      }
    }
  }

  prove every lane in 0..2 { moved.rings[lane].is_in_order(moved.glides, now) } by {
    ring.no_car_passes(start.rings[lane], start.glides, now - 1, race.glides)
    ring.stays_in_order(start.rings[lane], race.glides, now, race.rings[lane], race.glides)
  }

  prove every address: Address {
    moved.is_sound_car(address, now) and moved.is_resolving_car(attention, next, address)
  } by {
    is_ready_at(start, address, now - 1, next)
    is_moving_at(start, race, unmoved, attention, next, address)
    is_moving_at(start, race, unmoved, attention, next, start.leader(address))
    if start.is_slotted(address) {
      ring.no_car_passes(start.rings[start.lane(address)], start.glides, now - 1, race.glides)
      is_sound_at(start, address, now - 1)
      prove moved.gap_ahead(address, now)
        == start.gap_ahead(address, now - 1)
          - race.speed(address)
          + race.speed(start.leader(address))
    }
  }

  prove moved.is_sound(now)
  prove every address: Address {
    if start.is_slotted(address) {
      moved.nose(address, now) == start.nose(address, now - 1) + moved.speed(address)
        and moved.speed(address) <= start.gap_ahead(address, now - 1)
    }
  }
}

// The attention.

proof fn can_resolve(race: Race, unattended: CarSet, next: Int, address: Address) {
  require race.is_resolving(unattended, next)
  claim race.is_sound(race.now)
    and race.has_sound_lanes(race.now)
    and race.is_sound_car(address, race.now)
  claim race.is_resolving_car(unattended, next, address)
}

proof fn are_within_lap(race: Race, unattended: CarSet, next: Int) {
  require race.is_resolving(unattended, next),
    every address: Address { not unattended.has(address) }
  claim race.is_within_lap()
}

proof fn joins(before: Race, after: Race, address: Address, lane: Lane) {
  require before.is_lifted(address), after.rings[lane].has_gained(before.rings[lane], address)
  require identical(after.rings[1 - lane], before.rings[1 - lane]), after.now == before.now
  require every other: Address {
    other == address or after.glides[other] == before.glides[other]
  }

  claim after.rings[1 - lane].is_in_order(after.glides, after.now)
  claim every other: Address {
    if before.is_in(lane, other) and other != after.rings[lane].behind[address] {
      after.rings[lane].gap_ahead(after.glides, after.now, other)
        == before.rings[lane].gap_ahead(before.glides, after.now, other)
    }
  }

  claim every other: Address {
    if before.is_in(1 - lane, other) {
      after.rings[1 - lane].gap_ahead(after.glides, after.now, other)
        == before.rings[1 - lane].gap_ahead(before.glides, after.now, other)
    }
  }

  ring.stays_in_order(
    before.rings[1 - lane],
    before.glides,
    after.now,
    after.rings[1 - lane],
    after.glides,
  )
}

proof fn resolves(
  before: Race,
  after: Race,
  subject: Int,
  was_unattended: CarSet,
  unattended: CarSet,
  next: Int,
) {
  spec now = before.now

  require before.is_resolving(was_unattended, next),
    after.follows(before, subject),
    after.has_sound_lanes(now)
  require every address: Address {
    unattended.has(address) == (address != subject and was_unattended.has(address))
      and if address == subject {
        after.is_sound_car(address, now)
          and if after.is_slotted(address) { after.is_clear(address, now) }
      }
  }

  claim after.is_resolving(unattended, next)

  prove every address: Address { after.is_sound_car(address, now) } by {
    can_resolve(before, was_unattended, next, address)
  }

  prove every address: Address { after.is_resolving_car(unattended, next, address) }
}

proof fn can_replan(race: Race, address: Address, next: Int) {
  require race.is_resolving(CarSet(), next)
  claim race.can_plan(address, race.now)

  can_resolve(race, CarSet(), next, race.leader(address))
  is_sound_at(race, address, race.now)
}

proof fn replans_one(before: Race, taken: Race, after: Race, address: Address, next: Int) {
  spec now = before.now

  require before.is_resolving(CarSet(), next), next <= before.cycle
  require identical(taken, Race { ..before, disturbed: taken.disturbed })
  require every other: Address {
    taken.disturbed.has(other) == (other != address and before.disturbed.has(other))
  }

  require after.is_replanned(taken, address, now)
  require if address < after.cars.size {
    after.cars[address].decoder == before.cars[address].decoder
  }

  require if after.is_slotted(address) {
    after.is_timely(address, now, after.turn_of(address, next))
  }

  claim after.is_resolving(CarSet(), next) and after.stays_put(before)

  can_resolve(before, CarSet(), next, address)
  is_still_sound(before, taken, now)
  replanning_is_sound(taken, after, address, now)
  prove every other: Address { after.is_resolving_car(CarSet(), next, other) } by {
    can_resolve(before, CarSet(), next, other)
    replanning_spares(taken, after, address, now, other, after.turn_of(other, next))
  }
}

proof fn moves_on(start: Race, moved: Race, after: Race) {
  require start.is_sound(start.now - 1),
    moved.has_moved(start),
    after.stays_put(moved),
    after.now == start.now
  claim after.has_moved_on(start)

  unfold moved.has_moved(start)  // This spares the prover a long search.
}

proof fn moved_on_from(before: Race, begun: Race, sent: Race, after: Race, polled: Address) {
  require identical(begun, Race { ..before, now: begun.now }),
    sent.is_replanned(begun, polled, after.now - 1)
  require after.has_moved_on(sent)
  claim after.has_moved_on(before)
}

// The marshals.

proof fn stay_full(before: Race, after: Race, address: Address, full_lanes: FullLanes) {
  require before.are_full(full_lanes), after.follows(before, address)
  require every lane in 0..2 {
    if before.is_in(lane, address) {
      after.is_in(lane, address) and after.glides[address] == before.glides[address]
    }
  }

  claim after.are_full(full_lanes)

  prove every lane in 0..2 {
    if full_lanes[lane] { after.rings[lane].is_full(after.glides, after.now) }
  } by {
    if full_lanes[lane] {
      ring.stays_full(
        before.rings[lane],
        before.glides,
        before.now,
        after.rings[lane],
        after.glides,
      )
    }
  }
}

// The switches.

proof fn stays_held(before: Race, from: Int, after: Race, to: Int, was: Switch, switch: Switch) {
  require before.is_held(was, from),
    after.keeps_waits(before, from, to),
    switch.starts == was.starts
  claim after.is_held(switch, to)
}

proof fn covers_the_same(before: Race, after: Race, switch: Switch) {
  require after.has_same_noses(before), after.now == before.now
  claim after.is_covered(switch) == before.is_covered(switch)
}

proof fn flaps_wait_on(before: Race, from: Int, after: Race, to: Int) {
  require before.minds_flaps(from),
    after.keeps_waits(before, from, to),
    after.should_retry == before.should_retry
  require identical(after.switches, before.switches), identical(after.unsettled, before.unsettled)
  claim after.minds_flaps(to)

  prove every index in 0..after.switches.size { after.minds_flap(index, to) }
}

proof fn flaps_wait_for_move(start: Race, moved: Race) {
  require start.is_sound(start.now - 1), start.minds_flaps(start.now - 1), moved.has_moved(start)
  claim moved.minds_flaps(start.now) and moved.has_same_lineup(start)

  flaps_wait_on(start, start.now - 1, moved, start.now)
}

proof fn flaps_are_minded(before: Race, after: Race, unattended: CarSet, next: Int) {
  spec now = before.now

  require before.minds_flaps(now), after.keeps_flaps(before), after.now == now
  require after.is_resolving(unattended, next),
    every address: Address { not unattended.has(address) }

  claim after.minds_flaps(now) and after.is_within_lap()
  claim every index in 0..after.switches.size {
    after.switches[index].is_settled() or after.unsettled.has(index)
  }

  prove every index in 0..after.switches.size { after.minds_flap(index, now) }
}

// The springs.

proof fn resumes(before: Race, after: Race, next: Int) {
  require before.is_ready(before.now, next), after.has_only_sprung(before)
  claim after.is_resolving(CarSet(), next)

  unfold before.is_ready(before.now, next)
  unfold before.is_sound(before.now)
  unfold after.is_sound(before.now)
}

proof fn stays_moved_on(start: Race, moved: Race, after: Race) {
  require moved.has_moved_on(start), after.stays_put(moved), after.now == moved.now
  claim after.has_moved_on(start)
}

// The rules.

proof fn only_covered_flaps_wait(race: Race, next: Int) {
  require race.is_ready(race.now, next), race.minds_flaps(race.now), not race.should_retry
  claim race.moves_every_clear_flap()

  prove every index in 0..race.switches.size {
    race.switches[index].is_settled() or race.is_covered(race.switches[index])
  } by {
    spec switch = race.switches[index]
    prove every address: Address {
      if race.holds(switch, 0, address, race.now) or race.holds(switch, 1, address, race.now) {
        race.is_covered(switch)
      }
    }
  }
}

proof fn pair_is_apart(race: Race, next: Int, first: Address, second: Address) {
  require race.is_ready(race.now, next), race.is_slotted(first)
  claim 0
    <= race.nose(first, race.now)
    < race.track.line(race.lane(first))
    == race.rings[race.lane(first)].length
  claim race.is_in(race.lane(first), first)
  claim if race.share_a_lane(first, second) {
    race.lead(first, second) >= race.gap_ahead(first, race.now) + car_length >= car_length
  }

  is_ready_at(race, first, race.now, next)
  is_sound_at(race, first, race.now)
  if race.share_a_lane(first, second) {
    ring.are_clear(race.rings[race.lane(first)], race.glides, race.now, first, second)
  }
}

proof fn are_apart(race: Race, next: Int) {
  require race.is_ready(race.now, next)
  claim race.has_no_overlap()

  prove every first: Address {
    every second: Address {
      if race.is_slotted(first) {
        0 <= race.nose(first, race.now) < race.track.line(race.lane(first))
          and if race.share_a_lane(first, second) { race.lead(first, second) >= car_length }
      }
    }
  } by {
    if race.is_slotted(first) { pair_is_apart(race, next, first, second) }
  }
}

proof fn has_moved_on_at(before: Race, after: Race, polled: Address, address: Address) {
  spec length = before.track.line(before.lane(address))
  spec nose = before.nose(address, before.now) + after.speed(address)

  require before.is_ready(before.now, polled), after.is_ready(after.now, polled + 1)
  require after.has_moved_on(before), after.now == before.now + 1
  require before.is_slotted(address), not after.has_left_lane(address)

  claim after.is_slotted(address) and after.lane(address) == before.lane(address)
  claim after.speed(address) <= before.gap_ahead(address, before.now)
    and after.track.line(before.lane(address)) == length
  claim after.nose(address, after.now) == if nose < length { nose } else { nose - length }

  is_ready_at(before, address, before.now, polled)
  is_ready_at(after, address, after.now, polled + 1)
  unfold after.has_moved_on(before)
}

proof fn nobody_passes(before: Race, after: Race, polled: Address) {
  require before.is_ready(before.now, polled), after.is_ready(after.now, polled + 1)
  require after.has_moved_on(before), after.now == before.now + 1
  claim after.has_no_passing(before)

  prove every first: Address {
    every second: Address { after.keeps_behind(before, first, second) }
  } by {
    if before.share_a_lane(first, second)
        and not after.has_left_lane(first)
        and not after.has_left_lane(second) {
      pair_is_apart(before, polled, first, second)
      pair_is_apart(before, polled, second, first)
      has_moved_on_at(before, after, polled, first)
      has_moved_on_at(before, after, polled, second)
    }
  }
}
