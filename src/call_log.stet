// Adds up the calls for a marshal, and their waits, by what they're charged to.
import ./causes { Charge }
import ./packet { Address }
import ./units { Tick }

// A number of calls, and their waits in all.
pub data Toll { calls: Int = 0, ticks: Int = 0 }

pub type Tolls = Map<Charge, Toll>

data Call { charge: Charge, tick: Tick }

pub type CallLog {
  pub readonly tolls: Tolls = Map(),
  unanswered: List<Call?>,  // By address.
}

pub fn CallLog.new(car_count: Size) -> CallLog {
  claim result.call_count() == 0

  CallLog { unanswered: List.filled(car_count, none) }
}

pub spec fn CallLog.call_count(self) -> Int { @tolls.values().sum(toll => toll.calls) }

spec fn CallLog.calls_for(self, charge: Charge) -> Int { @tolls.get(charge)?.calls else 0 }

pub fn CallLog.call(edit self, address: Address, charge: Charge, now: Tick) {
  require @unanswered[address] is none

  // A call is charged once, and to nothing else.
  claim @call_count() == old @call_count() + 1
  claim every other: Charge {
    @calls_for(other) == (old self).calls_for(other) + Int(other == charge)
  }

  @tolls.get_or_insert(charge, Toll {}).calls += 1
  @unanswered[address] = Call { charge, tick: now }
}

// Ends a car's wait.
pub fn CallLog.answer(edit self, address: Address, now: Tick) {
  claim @call_count() == old @call_count()

  call = @unanswered[address].take() else panic("the car has called")
  @tolls[call.charge].ticks += now - call.tick
}

// A car that's still waiting has waited until the last tick.
pub fn CallLog.into_tolls(take self, last: Tick) -> Tolls {
  claim result.values().sum(toll => toll.calls) == @call_count()

  var log = self
  for address in 0..log.unanswered.size {
    if log.unanswered[address] is not none { log.answer(address, last) }
  }

  take log.tolls
}
