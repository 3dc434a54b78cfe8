// The marshals, who push a car that has stalled, and put back one that has come off.
part of race

// The clear track that a marshal would like behind a car's place.
const marshal_clearance = meter

// For how many ticks after reaching a car a marshal waits for that, and for any gap at its place.
const marshal_patience = 2000 / tick_ms
const carry_delay = 10_000 / tick_ms

// What a marshal is doing about a car that's off the track, and the tick in which that changes.
type Task = walk | wait_for_clear_track | take_any_gap | carry
data Stage { task: Task, until: Int }

// A marshal only sets off once the car has stopped, or else a skid would be a shortcut.
inline fn Race.marshal_arrival(self, stops_at: Int) -> Int { stops_at + @marshal_ticks }

// The marshal's timetable.
inline fn Race.marshal_stage(self, stops_at: Int, tick: Tick) -> Stage {
  arrival = @marshal_arrival(stops_at)
  if tick < arrival {
    Stage { task: :walk, until: arrival }
  } else if tick < arrival + marshal_patience {
    Stage { task: :wait_for_clear_track, until: arrival + marshal_patience }
  } else if tick < arrival + carry_delay {
    Stage { task: :take_any_gap, until: arrival + carry_delay }
  } else {
    Stage { task: :carry, until: not_ever }
  }
}

fn Race.call_marshal(edit self, address: Address, status: Status) {
  @cars[address].status = status
  @awaiting_marshal.add(address)
}

// Has a car that's off the track woken as each stage begins. Any other tries are `wait_for`'s.
fn Race.await_marshal(edit self, address: Address, stops_at: Int, tick: Tick, span: Span) {
  next_try = @marshal_stage(stops_at, tick).until
  @cars[address].calm_until = next_try - @cycle + 1
  @set_alarm(address, next_try, tick + span)
}

// The lanes that have been found full in one round of the marshals. They only add cars, so such a
// lane stays full, and needn't be searched again for each car that lies beside it.
type FullLanes = [Bool; 2]

// Lets each marshal try whose car has been woken, or all of them if a car has made way.
inline fn Race.marshal_all(edit self, woken: CarSet, next: Int) {
  proved require 0 <= next <= @cycle and @is_resolving(CarSet(), next)
  claim @is_resolving(CarSet(), next) and @has_same_field(old self) and @stays_put(old self)
  claim @keeps_flaps(old self)

  var due = copy @awaiting_marshal, full_lanes: FullLanes = [false; 2]
  if not @should_retry { due = due.intersection(woken) }
  while not due.is_empty() {
    // A marshal moves no car that's in a lane.
    invariant @is_resolving(CarSet(), next) and @has_same_field(old self) and @stays_put(old self)

    // A lane that was found full still is.
    invariant @are_full(full_lanes)

    spec earlier = self
    address = due.take_first()
    proof are_within_lap(self, CarSet(), next)
    @marshal(address, edit full_lanes)
    proof resolves(earlier, self, address, CarSet(), CarSet(), next)
  }
}

fn Race.marshal(edit self, address: Address, edit full_lanes: FullLanes) {
  proved require @has_sound_lanes(@now) and @is_sound_car(address, @now)
  proved require @is_within_lap() and if @is_slotted(address) { @is_clear(address, @now) }
  proved require @are_full(full_lanes)
  claim @has_resolved(old self, address)
  claim @are_full(full_lanes) by { stay_full(old self, self, address, full_lanes) }

  // After 10 s a car is put back, unless its lane is full.
  claim if (old self).is_overdue(address) and not @is_slotted(address) {
    (old self).has_no_room_for(address)
  }

  match @cars[address].status {
    :off_track(stops_at) => {
      is_back = match @marshal_stage(stops_at, @now).task {
        :walk => false
        :wait_for_clear_track => @put_down(address, @resting_place(address), marshal_clearance)
        :take_any_gap => @put_down(address, @resting_place(address), 0)
        :carry => @carry(address, edit full_lanes)
      }

      if not is_back { return }
    }
    :stalled(stops_at) => {
      if @now < @marshal_arrival(stops_at) { return }
      @cars[address].status = :pushed
      @cars[address].set_motor()
    }
    :racing | :pushed => panic("only a car in trouble awaits a marshal")
  }

  @awaiting_marshal.remove(address)
  @note_answer(address)
}

// Where a car that's off the track has its nose.
inline fn Race.resting_place(self, address: Address) -> Int { @glides[address].at(@now).nose }

// Takes a car that's off the track to the nearest room ahead, and puts it down there. If the lane
// is full, the car stays where it is, and this returns false.
fn Race.carry(edit self, address: Address, edit full_lanes: FullLanes) -> Bool {
  proved require @has_sound_lanes(@now) and @is_within_lap() and @is_sound_car(address, @now)
  proved require address < @cars.size and not @is_slotted(address) and @are_full(full_lanes)
  claim @has_resolved(old self, address) and result == @is_slotted(address)
  claim identical(@cars[address].counter, old @cars[address].counter)
  claim result or (old self).has_no_room_for(address)
  claim (old self).are_full(full_lanes)

  side = @cars[address].side
  if full_lanes[Int(side)] { return false }
  nose = @resting_place(address)
  found = @rings[Int(side)].way_to_room(@glides, @now, nose)
  proof keeps_lanes(old self, self, @now)
  way = found else {
    full_lanes[Int(side)] = true
    @wait_for_room(Int(side))
    return false
  }

  @record_uncounted(address, @track.index_at(side, nose), nose + way)
  @put_down(address, @rings[Int(side)].beyond(nose, way), 0)
}

// No car goes backward, so a full lane stays full until one of its cars leaves, or has gone far
// enough to open a car's length behind it.
fn Race.wait_for_room(edit self, lane: Lane) {
  proved require @has_sound_lanes(@now) and @is_within_lap()
  proved require @rings[lane].is_full(@glides, @now)
  claim @has_only_waited(old self)

  var cars = copy @rings[lane].members
  while not cars.is_empty() {
    invariant @has_only_waited(old self)
    invariant every car: Address {
      if cars.has(car) { @is_in(lane, car) }
    }

    car = cars.take_first()
    behind = @rings[lane].behind[car]
    proof ring.has_neighbors(@rings[lane], car)
    proof ring.has_short_gap(@rings[lane], @glides, @now, behind)
    gap = @rings[lane].gap(@glides[behind].at(@now).nose, @glides[car].at(@now).nose)
    @wait_for(Obstacle { car, distance: car_length - gap })
  }
}
