// Says which cars to wake in each tick. It goes round, with a set of cars for each tick of the
// longest cycle, so an alarm that's set further ahead than that rings early.
import ./car_set { CarSet }
import ./packet { Address, address_count }
import ./units { Tick, not_ever }

const turn = address_count

pub type AlarmClock { slots: [CarSet; turn] = [CarSet(); turn] }

pub fn AlarmClock.new() -> AlarmClock { AlarmClock {} }

// The first tick after `now` in which a car's alarm rings.
pub spec fn AlarmClock.next_ring(self, car: Address, now: Int) -> Int {
  opaque

  claim result == not_ever or result > now

  @search(car, now, turn)
}

pub spec fn AlarmClock.is_no_later_than(self, other: AlarmClock, now: Int) -> Bool {
  every car: Address { @next_ring(car, now) <= other.next_ring(car, now) }
}

pub inline fn AlarmClock.set(edit self, car: Address, tick: Int) {
  claim every now: Tick { @is_no_later_than(old self, now) } by {
    prove every other: Address { @next_ring(other, now) <= (old self).next_ring(other, now) } by {
      finds_first(self, other, now, turn)
      finds_first(old self, other, now, turn)
    }
  }

  claim every now: Tick {
    if now < tick { @next_ring(car, now) <= tick }
  } by {
    finds_first(self, car, now, turn)
  }

  @slots[tick % turn].add(car)
}

pub inline fn AlarmClock.is_silent(self, tick: Tick) -> Bool {
  claim every car: Address {
    if result { @next_ring(car, tick) == @next_ring(car, tick - 1) }
  } by {
    if result { goes_round(self, self, car, tick) }
  }

  @slots[tick % turn].is_empty()
}

// Returns the cars whose alarms ring in a tick. Every other car's next alarm is still to come.
pub inline fn AlarmClock.ring(edit self, tick: Tick) -> CarSet {
  claim every car: Address {
    result.has(car) or @next_ring(car, tick) == (old self).next_ring(car, tick - 1)
  } by {
    if not result.has(car) { goes_round(old self, self, car, tick) }
  }

  replace(edit @slots[tick % turn], CarSet())
}

spec fn AlarmClock.search(self, car: Address, now: Int, ticks: Int) -> Int {
  decreases ticks
  claim result == not_ever or result > now

  if ticks <= 0 { return not_ever }
  if @slots[(now + 1).floor_mod(turn)].has(car) {
    now + 1
  } else {
    @search(car, now + 1, ticks - 1)
  }
}

proof fn finds_first(clock: AlarmClock, car: Address, now: Int, ticks: Int) {
  spec found = clock.search(car, now, ticks)

  require 0 <= ticks <= turn, now + ticks < not_ever
  decreases ticks

  claim found == not_ever or (found <= now + ticks and clock.slots[found.floor_mod(turn)].has(car))
  claim every slot in 0..turn {
    wait = (slot - now - 1).floor_mod(turn) + 1
    if wait <= ticks and clock.slots[slot].has(car) { found <= now + wait }
  }

  if ticks > 0 { finds_first(clock, car, now + 1, ticks - 1) }
}

proof fn goes_round(before: AlarmClock, after: AlarmClock, car: Address, tick: Tick) {
  require not before.slots[tick % turn].has(car)
  require every slot in 0..turn { after.slots[slot].has(car) == before.slots[slot].has(car) }
  claim after.next_ring(car, tick) == before.next_ring(car, tick - 1)

  finds_first(before, car, tick - 1, turn)
  finds_first(after, car, tick, turn)
}

test "an alarm rings once, in its own tick, up to a whole turn ahead" {
  var clock = AlarmClock(), rung = List<(Int, Int)>()
  for (car, tick) in [(63, 101), (2, 164), (0, 101)] { clock.set(car, tick) }
  for tick in 101..300 {
    if clock.is_silent(tick) { continue }
    var cars = clock.ring(tick)
    while not cars.is_empty() { rung.push((cars.take_first(), tick)) }
  }

  expect rung == [(0, 101), (63, 101), (2, 164)]
}
