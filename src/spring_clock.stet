// Says in which ticks to look at each sprung switch, so that the others needn't be visited. A timer
// is never canceled, since a look that comes too soon changes nothing.
import ./units { Tick }

data Timer { tick: Int, switch: Int }

fn is_sooner(first: Timer, second: Timer) -> Bool { first.tick < second.tick }

pub type SpringClock { timers: Heap<Timer> }
  claim is_heap(@timers.items(), is_sooner)

pub spec fn SpringClock.has(self, switch: Int, tick: Int) -> Bool {
  opaque

  @timers.items().has(Timer { tick, switch })
}

pub fn SpringClock.new() -> SpringClock { SpringClock { timers: Heap() } }

pub fn SpringClock.set(edit self, switch: Int, tick: Int) {
  claim @has(switch, tick)
  claim every other: Int {
    every end: Int {
      if (old self).has(other, end) { @has(other, end) }
    }
  }

  @timers.push(Timer { tick, switch }, is_sooner)
}

pub inline fn SpringClock.is_due(self, tick: Tick) -> Bool {
  claim every switch: Int {
    every end: Int {
      if @has(switch, end) and end <= tick { result }
    }
  }

  @timers.peek() is some(first) and first.tick <= tick
}

// Removes a timer that has run out by this tick, if there is one, and returns its switch.
pub fn SpringClock.take_due(edit self, tick: Tick) -> Int? {
  claim (result is not none) == (old self).is_due(tick)
  claim if result is none { identical(self, old self) }

  // No other timer is lost.
  claim every switch: Int {
    every end: Int {
      if (old self).has(switch, end) { @has(switch, end) or (result == switch and end <= tick) }
    }
  }

  if @is_due(tick) { @timers.pop(is_sooner)?.switch } else { none }
}

test "each timer runs out once, in its own tick" (ticks: List<u8>) {
  var clock = SpringClock(), taken = List<(Int, Int)>()
  for switch, tick in ticks { clock.set(switch, tick) }
  for tick in 0..300 {
    while clock.take_due(tick) is some(switch) { taken.push((switch, tick)) }
  }

  expect taken.sorted() == List.filled_by(ticks.size, switch => (switch, Int(ticks[switch])))
}
