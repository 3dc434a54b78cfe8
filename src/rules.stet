// The spec's rules, as they apply to one tick of the race. `Race.tick` claims each of them.
part of race

spec fn Race.share_a_lane(self, first: Address, second: Address) -> Bool {
  first != second and @is_slotted(first) and @is_slotted(second) and @lane(first) == @lane(second)
}

// How far the second car's nose is ahead of the first's, round the first one's lane.
spec fn Race.lead(self, first: Address, second: Address) -> Int {
  lead = @nose(second, @now) - @nose(first, @now)
  if lead < 0 { lead + @track.line(@lane(first)) } else { lead }
}

// Each car's nose is within its lane, and at least a car's length from any other in that lane.
spec fn Race.has_no_overlap(self) -> Bool {
  opaque

  every first: Address {
    if @is_slotted(first) {
      0 <= @nose(first, @now) < @track.line(@lane(first)) and every second: Address {
        if @share_a_lane(first, second) { @lead(first, second) >= car_length }
      }
    }
  }
}

// Of any two cars that stay in a lane, neither goes further than the other's tail was, and the lead
// changes by just the difference in their speeds, so neither has passed the other.
spec fn Race.has_no_passing(self, before: Race) -> Bool {
  opaque

  every first: Address {
    every second: Address { @keeps_behind(before, first, second) }
  }
}

spec fn Race.keeps_behind(self, before: Race, first: Address, second: Address) -> Bool {
  if before.share_a_lane(first, second)
      and not @has_left_lane(first)
      and not @has_left_lane(second) {
    @share_a_lane(first, second)
      and @lane(first) == before.lane(first)
      and @speed(first) <= before.lead(first, second) - car_length
      and @lead(first, second) == before.lead(first, second) + @speed(second) - @speed(first)
  }
}

spec fn Race.is_covered(self, switch: Switch) -> Bool {
  opaque

  switch.is_beneath_a_car(@rings, @glides, @now)
}

// A flap that has moved has no car over it.
spec fn Race.moves_only_clear_flaps(self, before: Race) -> Bool {
  @switches.size == before.switches.size and every index in 0..@switches.size {
    (switch, was) = (@switches[index], before.switches[index])
    switch.starts == was.starts and if switch.is_thrown != was.is_thrown { not @is_covered(switch) }
  }
}

// A flap that has no car over it is where it was last asked to be.
spec fn Race.moves_every_clear_flap(self) -> Bool {
  every switch in @switches { switch.is_settled() or @is_covered(switch) }
}

// A flap whose spring's time has run out is straight, unless a car is over it.
spec fn Race.has_sprung_back(self) -> Bool {
  every switch in @switches {
    if switch.has_run_out(@now) and switch.is_thrown { @is_covered(switch) }
  }
}

// Whether the next packet for a car will be garbled.
fn is_garbled(sparks: Rng, noise: Int) -> Bool {
  var next = copy sparks
  draw_spark(edit next, noise) is not none
}

// Whether a car's next packet reaches it intact: it's in its slot, with its nose on this stretch,
// whose rails are live, and there's no spark.
spec fn Race.hears_in(self, address: Address, index: Int, tick: Int) -> Bool {
  if not @is_slotted(address) { return false }
  stretch = @track.lanes[@lane(address)].get(index) else return false
  stretch.start <= @nose(address, tick) < stretch.start + stretch.length
    and not stretch.rails.is_dead
    and not is_garbled(@cars[address].sparks, stretch.rails.noise)
}

// A car's command changes only if the tick's packet is addressed to it, and reaches it intact.
spec fn Race.obeys_only_intact_packets(self, before: Race, addressee: Address) -> Bool {
  @cars.size == before.cars.size and every address: Address {
    if address < @cars.size and @cars[address].decoder != before.cars[address].decoder {
      address == addressee
        and @cars[address].decoder.address == addressee
        and any index: Int { before.hears_in(address, index, before.now) }
    }
  }
}

// The checkpoints at the starts of a lane's stretches, from `first` to `last`, in order.
spec fn checkpoints_among(stretches: [Stretch], first: Int, last: Int) -> [Int] {
  decreases last - first + 1

  if last < first { return [] }
  earlier = checkpoints_among(stretches, first, last - 1)
  if stretches.get(last)?.mark is some(:checkpoint(number)) { earlier + [number] } else { earlier }
}

// Its counter has been told of just the checkpoints that it has passed on its way to stretch
// `last`.
spec fn Car.is_credited(self, before: Car, track: Track, last: Int) -> Bool {
  passed = checkpoints_among(track.lanes[Int(before.side)], before.stretch + 1, last)
  @counter.crossed == before.counter.crossed + passed
    and @counter.laps.all == before.counter.laps.all
}
