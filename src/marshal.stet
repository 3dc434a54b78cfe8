// The marshals, who push a car that has stalled, and put back one that has come off.
part of race

// The clear track that a marshal would like behind a car's place.
const marshal_clearance = meter

// For how many ticks after reaching a car a marshal waits for that, and for any gap at its place.
const marshal_patience = 2000 / tick_ms
const carry_delay = 10_000 / tick_ms

// What a marshal is doing about a car that's off the track, and the tick in which that changes.
type Task = walk | wait_for_clear_track | take_any_gap | carry
data Stage { task: Task, until: Int }

// A marshal only sets off once the car has stopped, or else a skid would be a shortcut.
inline fn Race.marshal_arrival(self, stops_at: Int) -> Int { stops_at + @marshal_ticks }

// The marshal's timetable.
inline fn Race.marshal_stage(self, stops_at: Int, tick: Tick) -> Stage {
  arrival = @marshal_arrival(stops_at)
  if tick < arrival {
    Stage { task: :walk, until: arrival }
  } else if tick < arrival + marshal_patience {
    Stage { task: :wait_for_clear_track, until: arrival + marshal_patience }
  } else if tick < arrival + carry_delay {
    Stage { task: :take_any_gap, until: arrival + carry_delay }
  } else {
    Stage { task: :carry, until: not_ever }
  }
}

fn Race.call_marshal(edit self, address: Address, status: Status) {
  @cars[address].status = status
  @awaiting_marshal.add(address)
}

// Has a car that's off the track woken as each stage begins. Any other tries are `wait_for`'s.
fn Race.await_marshal(edit self, address: Address, stops_at: Int, tick: Tick, span: Span) {
  next_try = @marshal_stage(stops_at, tick).until
  @cars[address].calm_until = next_try - @cycle + 1
  @set_alarm(address, next_try, tick + span)
}

fn Race.marshal(edit self, address: Address) {
  proved require @has_sound_lanes(@now) and @is_sound_car(address, @now)
  proved require @is_within_lap() and if @is_slotted(address) { @is_clear(address, @now) }
  claim @has_resolved(old self, address)

  // After 10 s a car is put back, unless its lane is full, or was earlier in this tick.
  claim if (old self).is_overdue(address) and not @is_slotted(address) {
    (old self).has_no_room_for(address)
  }

  match @cars[address].status {
    :off_track(stops_at) => {
      task = @marshal_stage(stops_at, @now).task
      if task is :walk { return }
      var nose = @glides[address].at(@now).nose
      if task is :carry { nose = @carry(address, nose) else return }
      clearance = if task is :wait_for_clear_track { marshal_clearance } else { 0 }
      if not @put_down(address, nose, clearance) { return }
    }
    :stalled(stops_at) => {
      if @now < @marshal_arrival(stops_at) { return }
      @cars[address].status = :pushed
      @cars[address].set_motor()
    }
    :racing | :pushed => panic("only a car in trouble awaits a marshal")
  }

  @awaiting_marshal.remove(address)
  @note_answer(address)
}

// Takes a car that's off the track from `nose` to the nearest room ahead, and returns that place.
// If the lane is full, the car stays where it is.
fn Race.carry(edit self, address: Address, nose: Int) -> Int? {
  proved require @has_sound_lanes(@now) and @is_within_lap() and @is_sound_car(address, @now)
  proved require address < @cars.size and not @is_slotted(address)
  claim @has_resolved(old self, address) and not @is_slotted(address)
  claim identical(@cars[address].counter, old @cars[address].counter)
  claim if result is some(place) {
    @fits_at(address, place)
  } else {
    (old self).has_no_room_for(address)
  }

  claim every lane in 0..2 {
    @full_at[lane] == (old @full_at)[lane] or (old @rings)[lane].is_full(old @glides, @now)
  }

  side = @cars[address].side
  if @full_at[Int(side)] == @now { return none }  // Marshals come last, and only add cars.
  found = @rings[Int(side)].way_to_room(@glides, @now, nose)
  proof keeps_lanes(old self, self, @now)
  way = found else {
    @full_at[Int(side)] = @now
    @wait_for_room(Int(side))
    return none
  }

  @miss_sensors(address, @track.index_at(side, nose), nose + way)
  @rings[Int(side)].beyond(nose, way)
}

// No car goes backward, so a full lane stays full until one of its cars leaves, or has gone far
// enough to open a car's length behind it.
fn Race.wait_for_room(edit self, lane: Lane) {
  proved require @has_sound_lanes(@now) and @is_within_lap()
  proved require @rings[lane].is_full(@glides, @now)
  claim @has_only_waited(old self)

  var cars = copy @rings[lane].members
  while not cars.is_empty() {
    invariant @has_only_waited(old self)
    invariant every car: Address {
      if cars.has(car) { @is_in(lane, car) }
    }

    car = cars.take_first()
    behind = @rings[lane].behind[car]
    proof ring.has_neighbors(@rings[lane], car)
    proof ring.has_short_gap(@rings[lane], @glides, @now, behind)
    gap = @rings[lane].gap(@glides[behind].at(@now).nose, @glides[car].at(@now).nose)
    @wait_for(Obstacle { car, distance: car_length - gap })
  }
}
