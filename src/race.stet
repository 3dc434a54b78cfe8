// Runs the race on one clock. In each tick the controller sends one packet, every car moves, and
// then each car that needs attention or a marshal gets it, in the order of their addresses. The
// switches move last, when every car is in its place.
//
// Most cars aren't touched in most ticks, since a car's glide already says where it is. When a car
// is given a glide, an alarm is set for the first tick in which that could stop being true or
// another car could be affected, and the car is woken then. A needless alarm changes nothing.
// They're only set as far ahead as the car's next packet, which starts a new glide.
import hint
import random { Rng }
import ./bends { sight }
import ./driver { Cycle, Driver, Traffic }
import ./glide { Glide, Motion, Motor }
import ./laps { Lap, LapCounter }
import ./layout { CarSpec, Layout, grid_spacing }
import ./packet { Address, Command, Decoder, Spark, Throttle, address_count, full_throttle }
import ./ring { Glides, Obstacle, Ring, bit }
import ./switch { Switch }
import ./track { Stretch, Track }
import ./trouble { Tally, Trouble }
import ./units {
  Side, Speed, Tick, meter, meter_per_second, meter_per_second_squared, millimeter,
  tick_microseconds, tick_ms,
}

// A car that loses this much speed against the one ahead has bumped it, and isn't just leaning.
const bump_speed = meter_per_second / 2

// How far the front row's noses are behind the line.
const grid_setback = 50 * millimeter

// The clear track that a driver wants in the other lane, both ahead and behind.
const lane_change_clearance = 300 * millimeter

// How quickly a car that has left its slot skids to a stop.
const skid_braking = 10 * meter_per_second_squared

// How quickly a car slows on dead rails, and how fast a marshal pushes it off them if it stops.
const coast_braking = 2 * meter_per_second_squared
const push_speed = meter_per_second / 2

// A marshal waits for this much clear track behind a car's place, but only for so many ticks.
const marshal_clearance = meter
const marshal_patience = 2000 / tick_ms

// A place or a tick that never comes.
const not_ever = Int.max_value()

pub data Settings { ticks: Tick, marshal_ticks: Tick, seed: Int }

// What happened to each car, by its address, and in each lane of each piece.
pub data Outcome { cars: List<CarOutcome>, spots: List<[Tally; 2]> }

pub data CarOutcome { laps: List<Lap>, troubles: Tally }

// A car that's off the track or stalled has the tick at which a marshal gets to it.
type Status = racing | off_track(Int) | stalled(Int) | pushed

type Car {
  specs: CarSpec,
  driver: Driver,
  decoder: Decoder,
  motor: Motor,
  sparks: Rng,
  counter: LapCounter,
  side: Side,
  status: Status = :racing,
  // The curves and checkpoints since the line that have been dealt with. See `catch_up`.
  curves: Size = 0,
  checkpoints: Size = 0,
  // Packets before this tick would change nothing, unless the car is disturbed.
  calm_until: Int = 0,
  is_waited_for: Bool = false,  // The car behind counts on this one staying still.
  in_the_way_until: Int = not_ever,  // A flap or a marshal waits for the nose to get here.
  request: Bool? = none,  // What the sensor read from this car, until it reaches the fork.
  troubles: Tally = Tally {},
}

// Entering a curve or crossing a checkpoint affects no other car, so it waits until it's needed.
inline fn Car.catch_up_on_curves(edit self, stretch: Stretch) {
  @driver.enter_curves(stretch.curves - @curves)
  @curves = stretch.curves
}

inline fn Car.catch_up(edit self, stretch: Stretch) {
  @catch_up_on_curves(stretch)
  for number in @checkpoints..stretch.checkpoints { @counter.cross_checkpoint(number) }
  @checkpoints = stretch.checkpoints
}

fn Car.slides_off(self, stretch: Stretch, speed: Speed) -> Bool {
  stretch.radius is not none and speed > @driver.paces[stretch.bend].slide
}

fn Car.speed_for(self, throttle: Throttle) -> Speed { @specs.top_speed * throttle / full_throttle }

// How far the nose can get before the next packet, if the car obeys this one.
inline fn Car.furthest(self, motion: Motion, throttle: Throttle) -> Int {
  motion.nose + @fastest(motion.speed, throttle) * @driver.cycle
}

inline fn Car.fastest(self, speed: Speed, throttle: Throttle) -> Speed {
  max(speed, min(@speed_for(throttle), @driver.fastest(speed)))
}

// Short of this place, the car meets no sensor and can't slide off or lose a packet.
inline fn Car.safe_until(self, track: Track, stretch: Stretch, fastest: Speed) -> Int {
  is_slow_enough = fastest <= @driver.paces[stretch.bend].slide
  first_risk = stretch.bend_start
    + if is_slow_enough { track.bends[stretch.bend].to_tighter } else { 0 }
  min(first_risk, stretch.next_hazard)
}

// Whether the car can be held still by another from now on, with no bump or stall to record.
fn Car.can_lean(self, stretch: Stretch, speed: Speed) -> Bool {
  @motor.speed_after(speed) < bump_speed and not (stretch.rails.is_dead and @status is :racing)
}

// The motor follows the decoder, and never the driver.
inline fn Car.set_motor(edit self, is_on_dead_rails: Bool) {
  if is_on_dead_rails {
    @motor.target = if @status is :pushed { push_speed } else { 0 }
    @motor.fall = coast_braking
  } else {
    @motor.target = @speed_for(@decoder.command.throttle)
    @motor.fall = @specs.braking
  }
}

type Race {
  track: Track,
  rings: [Ring; 2],
  switches: List<Switch>,
  unsettled: List<Int> = [],   // The switches that may have a move to make.
  should_retry: Bool = false,  // In this tick, a flap or a marshal may have become free to move.
  marshal_ticks: Tick,
  spots: List<[Tally; 2]>,
  cars: List<Car> = [],
  glides: Glides,
  cycle: Cycle,
  now: Tick = 0,        // The number of ticks that have begun.
  polled: Address = 0,  // The car whose packet is next.
  // These have a bit for each car. The alarms go round, with one for each tick of the longest
  // cycle.
  alarms: [u64; address_count] = [0; address_count],
  awaiting_marshal: u64 = 0,
  disturbed: u64 = 0,  // Those that need a new glide or alarm at the end of this tick.
}

pub fn run(layout: Layout, settings: Settings) -> Outcome {
  var race = Race(layout, settings)
  for _ in 0..settings.ticks { race.tick() }
  cars = race.cars.map(car => CarOutcome { laps: car.counter.laps, troubles: car.troubles })
  Outcome { cars, spots: race.spots }
}

fn Race.new(layout: Layout, settings: Settings) -> Race {
  track = Track(layout)
  switches = track.new_switches()
  var race = Race {
    track,
    rings: [Ring(layout.lane_length(:left)), Ring(layout.lane_length(:right))],
    switches,
    marshal_ticks: settings.marshal_ticks,
    spots: List.filled(layout.pieces.size, [Tally {}; 2]),
    glides: [Glide.halt(0, Motion { nose: 0, speed: 0 }); address_count],
    cycle: layout.cars.size,
  }

  for address, specs in layout.cars {
    side = Side.all[address % 2]
    race.cars.push(Car {
      specs,
      driver: Driver(specs, race.track.bends, race.cycle, random.stream(settings.seed, address)),
      decoder: Decoder(address),
      motor: Motor { target: 0, rise: specs.acceleration, fall: specs.braking },
      sparks: random.stream(settings.seed, address_count + address),
      counter: LapCounter(race.track.checkpoint_count),
      side,
    })

    nose = layout.lane_length(side) - grid_setback - address / 2 * grid_spacing
    if not race.put_down(address, nose, 0) { panic("the layout has room for its grid") }
  }

  race.plan_disturbed()
  race
}

inline fn Race.tick(edit self) {
  @now += 1
  if @now >= @cars[@polled].calm_until { @send_packet(@polled) }
  @polled = if @polled + 1 == @cycle { 0 } else { @polled + 1 }
  if @alarms[@now % address_count] != 0 { @wake(replace(edit @alarms[@now % address_count], 0)) }
}

fn Race.wake(edit self, woken: u64) {
  hint.no_inline()
  @disturbed = woken
  in_lanes = woken & (@rings[0].members | @rings[1].members)
  each_address(in_lanes, address => @move(address))
  each_address(in_lanes, address => @attend(address))
  due = if @should_retry { u64.max_value() } else { woken }
  each_address(due & @awaiting_marshal, address => @marshal(address))
  if replace(edit @should_retry, false) { @settle_switches() }
  @plan_disturbed()
}

fn Race.settle_switches(edit self) {
  hint.no_inline()
  for index in copy @unsettled {
    if @switches[index].settle(edit @rings, @glides, @now) is some(obstacle) { @wait_for(obstacle) }
  }

  @unsettled.retain(index => not @switches[index].is_settled())
}

// Has a car woken when it's out of the way, so that whatever waits for it is tried again then.
fn Race.wait_for(edit self, obstacle: Obstacle) {
  place = @glides[obstacle.car].at(@now).nose + obstacle.distance
  if place >= @cars[obstacle.car].in_the_way_until { return }
  @cars[obstacle.car].in_the_way_until = place
  @disturbed |= bit(obstacle.car)
}

fn Race.make_way(edit self, address: Address) {
  if replace(edit @cars[address].in_the_way_until, not_ever) != not_ever { @should_retry = true }
}

inline fn each_address(bits: u64, visit: fn(Address)) {
  var rest = bits
  while rest != 0 {
    visit(rest.trailing_zeros())
    rest &= rest - 1
  }
}

inline fn Race.stretch_at(self, address: Address, nose: Int) -> read Stretch {
  side = @cars[address].side
  @track.stretch(side, @track.index_at(side, nose))
}

// Counts a trouble against the car, and against the piece where it is.
fn Race.record(edit self, address: Address, piece: Int, trouble: Trouble) {
  @spots[piece][Int(@cars[address].side)].add(trouble)
  @cars[address].troubles.add(trouble)
}

// Sends the usual packet, which is on clean rails and has no need of the lane change button.
inline fn Race.send_packet(edit self, address: Address) {
  edit car = @cars[address]
  if car.status is not :racing { return @send_any_packet(address) }
  before = @now - 1
  motion = @glides[address].at(before)
  Motion { nose, speed } = motion
  stretch = @track.stretch(car.side, @track.index_at(car.side, nose))
  if nose >= stretch.next_hazard { return @send_any_packet(address) }

  car.catch_up_on_curves(stretch)
  lane = @rings[Int(car.side)]
  leader = lane.ahead[address]
  ahead = @glides[leader].at(before)
  gap = lane.gap(nose, ahead.nose)
  traffic = Traffic { gap: if leader == address { sight } else { gap }, speed: ahead.speed }
  command = car.driver.wish(@track.bends, car.side, stretch, nose, speed, traffic)
  fastest = car.fastest(speed, command.throttle)
  furthest = car.furthest(motion, command.throttle)
  safe_until = car.safe_until(@track, stretch, fastest)
  if command.is_changing_lane & (furthest >= safe_until) { return @send_any_packet(address) }

  car.decoder.hear_clearly(Command { throttle: command.throttle })
  car.set_motor(false)
  @glides[address] = Glide(before, motion, car.motor)
  limit = min(min(nose + gap + 1, safe_until), min(stretch.next_event, car.in_the_way_until))
  if furthest >= limit or car.is_waited_for { @plan(address, before, @cycle) }
  if fastest == 0 { @try_to_park(address) }
}

// Every car hears a packet, but the others are proved to ignore it, so they aren't shown it.
fn Race.send_any_packet(edit self, address: Address) {
  hint.no_inline()
  before = @now - 1
  if @cars[address].status is :off_track(_) { return @plan(address, before, @cycle) }
  motion = @glides[address].at(before)
  index = @track.index_at(@cars[address].side, motion.nose)
  stretch = @track.stretch(@cars[address].side, index)
  if stretch.rails.is_dead {
    @record(address, stretch.piece, :missed_packet)
    return @plan(address, before, @cycle)
  }

  @cars[address].catch_up_on_curves(stretch)
  noise = stretch.rails.noise
  var heard = packet.encode(address, @ask_driver(address, before, index, motion))
  edit car = @cars[address]
  if noise > 0 and car.sparks.below(100_000) < noise {
    spark = Spark { flips: u8(car.sparks.between(1, 255)), first_bit: car.sparks.between(0, 16) }
    heard = spark.garble(heard)
  }

  if car.decoder.hear(heard) {
    car.set_motor(false)
  } else {
    @record(address, @track.stretch(car.side, index).piece, :garbled_packet)
  }

  @plan(address, before, @cycle)
}

// A driver who waits behind a car that's at rest goes on waiting until that one moves.
fn Race.try_to_park(edit self, address: Address) {
  side = @cars[address].side
  ahead = @rings[Int(side)].ahead[address]
  if @glides[ahead].at(@now - 1).speed == 0 and @glides[ahead].goes_no_further(@now - 1) {
    @cars[ahead].is_waited_for = true
    @cars[address].calm_until = not_ever
  }
}

inline fn Race.ask_driver(
  edit self,
  address: Address,
  tick: Tick,
  index: Int,
  motion: Motion,
) -> Command {
  side = @cars[address].side
  ahead = @traffic_ahead(address, tick, index, motion.nose)
  stretch = @track.stretch(side, index)
  var command =
    @cars[address].driver.wish(@track.bends, side, stretch, motion.nose, motion.speed, ahead)

  // Only a sensor reads the button, so it doesn't matter if the car will hear another packet first.
  car = @cars[address]
  safe_until = car.safe_until(@track, stretch, car.fastest(motion.speed, command.throttle))
  if car.furthest(motion, command.throttle) < safe_until { command.is_changing_lane = false }
  if command.is_changing_lane and @cars[address].specs.driver.lanes is not :weave {
    nose = @abreast_of(side, index, motion.nose)
    command.is_changing_lane =
      @rings[Int(side.other())].has_room(@glides, tick, nose, lane_change_clearance)
  }

  command
}

// The position in the other lane that's level with a nose. It's exact except on a curve.
fn Race.abreast_of(self, side: Side, index: Int, nose: Int) -> Int {
  beside = @track.stretch(side.other(), index)
  beside.end() - min(@track.stretch(side, index).end() - nose, beside.length)
}

// A driver who is coming up to a thrown flap watches both lanes. Otherwise a car that had just
// crossed would seem to have gone, and the one behind would speed up and follow it into its side.
inline fn Race.traffic_ahead(
  edit self,
  address: Address,
  tick: Tick,
  index: Int,
  nose: Int,
) -> Traffic? {
  side = @cars[address].side
  car = @rings[Int(side)].ahead[address]
  var nearest = ring.Neighbor { car, gap: @rings[Int(side)].gap(nose, @glides[car].at(tick).nose) }
  if @track.stretch(side, index).mark is :sensor(switch) and @switches[switch].is_thrown {
    across = @rings[Int(side.other())].around(@glides, tick, @abreast_of(side, index, nose))
    if across is some(other) and other.ahead.gap < nearest.gap { nearest = other.ahead }
  }

  if nearest.car == address { return none }
  Traffic { gap: nearest.gap, speed: @glides[nearest.car].at(tick).speed }
}

fn Race.plan_disturbed(edit self) {
  each_address(replace(edit @disturbed, 0), address => {
    @plan(address, @now, address - @polled + if address < @polled { @cycle } else { 0 })
  })
}

// Starts a new glide at the end of a tick, and sets any alarms for the `span` ticks that follow.
fn Race.plan(edit self, address: Address, tick: Tick, span: Int) {
  hint.no_inline()
  last = tick + span
  @cars[address].calm_until = 0
  if @cars[address].status is :off_track(due) {
    next_try = if tick < due {
      due
    } else if tick < due + marshal_patience {
      due + marshal_patience
    } else {
      not_ever
    }

    @cars[address].calm_until = next_try - @cycle + 1
    return @set_alarm(address, next_try, last)
  }

  if @cars[address].status is :stalled(due) { return @set_alarm(address, due, last) }

  // The car ahead can't go backward, so this one is free at least as far as its tail is now.
  motion = @glides[address].at(tick)
  side = Int(@cars[address].side)
  ahead = @rings[side].ahead[address]
  gap = @rings[side].gap(motion.nose, @glides[ahead].at(tick).nose)
  stretch = @stretch_at(address, motion.nose)
  if gap == 0
      and @glides[ahead].goes_no_further(tick)
      and @cars[address].can_lean(stretch, motion.speed) {
    @glides[address] = Glide.halt(tick, motion)
    @cars[ahead].is_waited_for = true
    return
  }

  glide = Glide(tick, motion, @cars[address].motor)
  @glides[address] = glide
  if @cars[address].is_waited_for and not glide.goes_no_further(tick) {
    @cars[address].is_waited_for = false
    @rouse(@rings[side].behind[address], tick + 2)
  }

  car = @cars[address]
  end = glide.at(last)
  var alarm = last + 1
  place = min(min(motion.nose + gap + 1, stretch.next_event), car.in_the_way_until)
  if end.nose >= place { alarm = glide.tick_reaching(place, last) }
  if stretch.rails.is_dead and car.status is :racing and end.speed == 0 {
    alarm = min(alarm, tick + motion.speed.ceil_div(coast_braking))
  }

  var bend = stretch.bend, start = stretch.bend_start
  while start <= end.nose {
    slide = car.driver.paces[bend].slide

    // Braking over a distance takes at least this much off the square of the speed.
    braked = 2 * car.motor.fall * max(start - motion.nose, 0)
    if end.speed > slide or motion.speed * motion.speed - braked > slide * slide {
      too_fast = tick + max(slide - motion.speed, 0) / car.motor.rise + 1
      alarm = min(alarm, max(glide.tick_reaching(start, last), too_fast))
    }

    start += @track.bends[bend].to_tighter
    bend = @track.bends[bend].tighter
  }

  @set_alarm(address, alarm, last)
}

// Tells a car that the one that it waited for has started. If it was leaning on that one, it can
// move in `tick`.
fn Race.rouse(edit self, address: Address, tick: Tick) {
  @cars[address].calm_until = 0
  if @cars[address].motor.target > 0 { @set_alarm(address, tick, tick) }
}

fn Race.set_alarm(edit self, address: Address, tick: Int, last: Tick) {
  if tick <= last { @alarms[tick % address_count] |= bit(address) }
}

// Moves a car for this tick. It's held behind where the car ahead was before the tick, so that it
// doesn't matter which moves first.
fn Race.move(edit self, address: Address) {
  before = @glides[address].at(@now - 1)
  lane = @rings[Int(@cars[address].side)]
  ahead = @glides[lane.ahead[address]].at(@now)
  free_speed = @cars[address].motor.speed_after(before.speed)
  speed = min(free_speed, lane.gap(before.nose, ahead.nose - ahead.speed))
  @glides[address] = Glide.halt(@now, Motion { nose: before.nose + speed, speed })
  if speed > 0 { @release_follower(address) }
  if free_speed - speed >= bump_speed {
    @record(address, @stretch_at(address, before.nose).piece, :bumped)
  }
}

fn Race.release_follower(edit self, address: Address) {
  if not replace(edit @cars[address].is_waited_for, false) { return }
  @disturbed |= bit(@rings[Int(@cars[address].side)].behind[address])
}

// Deals with all that a car has met in this tick's move.
fn Race.attend(edit self, address: Address) {
  var motion = @glides[address].at(@now)
  var index = @track.index_at(@cars[address].side, motion.nose - motion.speed)
  loop {
    edit car = @cars[address]
    stretch = @track.stretch(car.side, index)
    car.catch_up(stretch)
    if car.slides_off(stretch, motion.speed) { return @come_off(address, index, :slid_off) }
    if motion.nose < stretch.end() { break }

    index = @track.index_after(index)
    match @track.stretch(car.side, index).mark {
      :nothing | :checkpoint(_) => continue
      :sensor(switch) => @cross_sensor(address, switch)
      :fork(switch) => @take_fork(address, index, @switches[switch].is_thrown)
      :start_line => @cross_line(address)
    }

    if @cars[address].status is :off_track(_) { return }
    motion = @glides[address].at(@now)
  }

  if motion.nose >= @cars[address].in_the_way_until { @make_way(address) }
  Stretch { piece, rails, .. } = @track.stretch(@cars[address].side, index)
  if not rails.is_dead {
    @cars[address].status = :racing
  } else if motion.speed == 0 and @cars[address].status is :racing {
    @record(address, piece, :stalled)
    @call_marshal(address, :stalled(@now + @marshal_ticks))
  }

  @cars[address].set_motor(rails.is_dead)
}

fn Race.cross_line(edit self, address: Address) {
  @make_way(address)  // Places are counted from the line, so any wait for this car starts again.
  edit car = @cars[address]
  Motion { nose, speed } = @glides[address].at(@now)
  overshoot = nose - @rings[Int(car.side)].length
  @glides[address] = Glide.halt(@now, Motion { nose: overshoot, speed })
  (car.curves, car.checkpoints) = (0, 0)

  // The time is worked back to the moment within the tick, to tell close cars apart.
  car.counter.cross_line(@now * tick_microseconds - overshoot * tick_microseconds / speed)
}

fn Race.cross_sensor(edit self, address: Address, switch: Int) {
  is_changing_lane = @cars[address].decoder.command.is_changing_lane
  @cars[address].request = is_changing_lane
  @switches[switch].request(is_changing_lane)
  if @switches[switch].is_settled() { return }
  @unsettled.push_unique(switch)
  @should_retry = true
}

// A car goes the way that the flap points, whatever it asked for.
fn Race.take_fork(edit self, address: Address, index: Int, is_thrown: Bool) {
  side = @cars[address].side
  if @cars[address].request.take() is some(request) and request != is_thrown {
    @record(address, @track.stretch(side, index).piece, :misrouted)
  }

  if not is_thrown { return }
  motion = @glides[address].at(@now)
  nose = @abreast_of(side, index, motion.nose)
  if @join_lane(address, side.other(), nose, 0) is not none {
    return @come_off(address, index, :swiped)
  }

  @leave_lane(address)
  @glides[address] = Glide.halt(@now, Motion { ..motion, nose })
  @cars[address].side = side.other()
}

// The car that's now behind this one had counted on more room.
fn Race.join_lane(
  edit self,
  address: Address,
  side: Side,
  nose: Int,
  clearance: Size,
) -> Obstacle? {
  edit lane = @rings[Int(side)]
  obstacle = lane.insert(@glides, @now, address, nose, clearance)
  if obstacle is none { @disturbed |= bit(address) | bit(lane.behind[address]) }
  obstacle
}

fn Race.leave_lane(edit self, address: Address) {
  @release_follower(address)
  @rings[Int(@cars[address].side)].remove(address)
  @make_way(address)
}

// Puts a car in its lane, at rest, if there's room.
fn Race.put_down(edit self, address: Address, nose: Int, clearance: Size) -> Bool {
  if @join_lane(address, @cars[address].side, nose, clearance) is some(obstacle) {
    @wait_for(obstacle)
    return false
  }

  @glides[address] = Glide.halt(@now, Motion { nose, speed: 0 })
  Stretch { rails, curves, checkpoints, .. } = @stretch_at(address, nose)
  edit car = @cars[address]
  (car.curves, car.checkpoints) = (curves, checkpoints)
  car.status = if rails.is_dead { :pushed } else { :racing }
  car.set_motor(rails.is_dead)
  true
}

// Takes a car out of its lane. It skids on beside the slot, where no sensor can see it.
fn Race.come_off(edit self, address: Address, from_index: Int, cause: Trouble) {
  side = @cars[address].side
  @record(address, @track.stretch(side, from_index).piece, cause)
  @leave_lane(address)
  @cars[address].request = none

  // The marshal sets off once the car has stopped, or else a skid would be a shortcut.
  Motion { nose, speed } = @glides[address].at(@now)
  @call_marshal(address, :off_track(@now + speed / skid_braking + @marshal_ticks))
  var index = from_index, rest = nose + speed * speed / (2 * skid_braking)
  while rest >= @track.stretch(side, index).end() {
    index = @track.index_after(index)
    Stretch { mark, piece, .. } = @track.stretch(side, index)
    if mark is :start_line { rest -= @rings[Int(side)].length }
    if mark is :start_line | :checkpoint(_) { @record(address, piece, :missed_checkpoint) }
  }

  @glides[address] = Glide.halt(@now, Motion { nose: rest, speed: 0 })
}

fn Race.call_marshal(edit self, address: Address, status: Status) {
  @cars[address].status = status
  @awaiting_marshal |= bit(address)
}

fn Race.marshal(edit self, address: Address) {
  match @cars[address].status {
    :off_track(due) => {
      clearance = if @now < due + marshal_patience { marshal_clearance } else { 0 }
      if @now < due or not @put_down(address, @glides[address].at(@now).nose, clearance) { return }
    }
    :stalled(due) => {
      if @now < due { return }
      @cars[address].status = :pushed
      @cars[address].set_motor(true)
    }
    :racing | :pushed => panic("only a car in trouble awaits a marshal")
  }

  @awaiting_marshal &= ~bit(address)
}
