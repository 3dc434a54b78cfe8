// Runs the race on one clock. In each tick the controller sends one packet, every car moves, and
// then each car that needs attention or a marshal gets it, in the order of their addresses. The
// switches move last, when every car is in its place.
import random { Rng }
import ./driver { Driver, Traffic }
import ./laps { Lap, LapCounter }
import ./layout { CarSpec, Layout, grid_spacing }
import ./motion { Motion }
import ./packet { Address, Command, Decoder, Spark, address_count, full_throttle }
import ./ring { Ring }
import ./switch { Switch }
import ./track { Stretch, Track }
import ./trouble { Tally, Trouble }
import ./units {
  Side, Speed, max_speed, meter, meter_per_second, meter_per_second_squared, millimeter,
  tick_microseconds, tick_ms,
}

// How far the front row's noses are behind the line.
const grid_setback = 50 * millimeter

// The clear track that a driver wants in the other lane, both ahead and behind.
const lane_change_clearance = 300 * millimeter

// How quickly a car that has left its slot skids to a stop.
const skid_braking = 10 * meter_per_second_squared

// How quickly a car slows on dead rails, and how fast a marshal pushes it off them if it stops.
const coast_braking = 2 * meter_per_second_squared
const push_speed = meter_per_second / 2

// A marshal waits for this much clear track behind a car's place, but only for so many ticks.
const marshal_clearance = meter
const marshal_patience = 2000 / tick_ms

pub data Settings { ticks: Int, marshal_ticks: Int, seed: Int }

// What happened to each car, by its address, and in each lane of each piece.
pub data Outcome { cars: List<CarOutcome>, spots: List<[Tally; 2]> }

pub data CarOutcome { laps: List<Lap>, troubles: Tally }

// A car that's off the track or stalled has the tick at which a marshal gets to it.
type Status = racing | off_track(Int) | stalled(Int) | pushed

// The parts of a car that most ticks don't touch. The rest is its Motion.
type Car {
  specs: CarSpec,
  driver: Driver,
  decoder: Decoder,
  sparks: Rng,
  counter: LapCounter,
  side: Side,
  stretch: Int = 0,
  status: Status = :racing,
  request: Bool? = none,  // What the sensor read from this car, until it reaches the fork.
  troubles: Tally = Tally {},
}

// The speed above which the car slides off a stretch.
fn Car.slide_speed(self, stretch: Stretch) -> Speed {
  if stretch.radius is none { max_speed } else { @driver.paces[stretch.bend].slide }
}

type Race {
  track: Track,
  rings: [Ring; 2],
  switches: List<Switch>,
  unsettled: List<Int> = [],  // The switches that may have a move to make.
  marshal_ticks: Int,
  spots: List<[Tally; 2]>,
  cars: List<Car> = [],
  motions: List<Motion> = [],
  now: Int = 0,               // The number of ticks that have begun.
  polled: Address = 0,        // The car whose packet is next.
  awaiting_marshal: u64 = 0,  // A bit for each car.
}

pub fn run(layout: Layout, settings: Settings) -> Outcome {
  var race = Race(layout, settings)
  for _ in 0..settings.ticks { race.tick() }
  cars = race.cars.map(car => CarOutcome { laps: car.counter.laps, troubles: car.troubles })
  Outcome { cars, spots: race.spots }
}

fn Race.new(layout: Layout, settings: Settings) -> Race {
  rings = [Ring(layout.lane_length(:left)), Ring(layout.lane_length(:right))]
  spots = List.filled(layout.pieces.size, [Tally {}; 2])
  track = Track(layout)
  switches = track.new_switches()
  var race = Race { track, rings, switches, marshal_ticks: settings.marshal_ticks, spots }
  for address, specs in layout.cars {
    side = Side.all[address % 2]
    race.motions.push(Motion {})
    race.cars.push(Car {
      specs,
      driver: Driver(
        specs,
        race.track.bends,
        layout.cars.size,
        random.stream(settings.seed, address),
      ),
      decoder: Decoder(address),
      sparks: random.stream(settings.seed, address_count + address),
      counter: LapCounter(race.track.checkpoint_count),
      side,
    })

    nose = layout.lane_length(side) - grid_setback - address / 2 * grid_spacing
    if not race.put_down(address, nose, 0) { panic("the layout has room for its grid") }
  }

  race
}

// Puts a car in its lane, at rest, if there's room.
fn Race.put_down(edit self, address: Address, nose: Int, clearance: Size) -> Bool {
  side = @cars[address].side
  if not @rings[Int(side)].insert(address, nose, clearance) { return false }
  @cars[address].stretch = @track.index_at(side, nose)
  @cars[address].status = if @stretch_of(address).rails.is_dead { :pushed } else { :racing }
  stretch = @stretch_of(address)
  slide_speed = @cars[address].slide_speed(stretch)
  @motions[address] = Motion { to_go: stretch.end() - nose, slide_speed }
  @set_motor(address)
  true
}

fn Race.stretch_of(self, address: Address) -> read Stretch {
  @track.stretch(@cars[address].side, @cars[address].stretch)
}

// A position in the car's lane.
fn Race.nose_of(self, address: Address) -> Int {
  @stretch_of(address).end() - @motions[address].to_go
}

fn Race.tick(edit self) {
  @now += 1
  @send_packet(@polled)
  @polled = if @polled + 1 == @cars.size { 0 } else { @polled + 1 }

  attention = @rings[0].advance(edit @motions) | @rings[1].advance(edit @motions)
  each_address(attention, address => @attend(address))
  each_address(copy @awaiting_marshal, address => @marshal(address))
  if not @unsettled.is_empty() { @settle_switches() }
}

fn Race.settle_switches(edit self) {
  for index in @unsettled { @switches[index].settle(@rings) }
  @unsettled.retain(index => not @switches[index].is_settled())
}

inline fn each_address(bits: u64, visit: fn(Address)) {
  var rest = bits
  while rest != 0 {
    visit(rest.trailing_zeros())
    rest &= rest - 1
  }
}

// Counts a trouble against the car, and against the place where it is.
fn Race.record(edit self, address: Address, trouble: Trouble) {
  piece = @stretch_of(address).piece
  @spots[piece][Int(@cars[address].side)].add(trouble)
  @cars[address].troubles.add(trouble)
}

// Every car hears a packet, but the others are proved to ignore it, so they aren't shown it.
fn Race.send_packet(edit self, address: Address) {
  if @cars[address].status is :off_track(_) { return }
  rails = @stretch_of(address).rails
  if rails.is_dead { return @record(address, :missed_packet) }

  var heard = packet.encode(address, @ask_driver(address))
  edit car = @cars[address]
  if rails.noise > 0 and car.sparks.below(100_000) < rails.noise {
    spark = Spark { flips: u8(car.sparks.between(1, 255)), first_bit: car.sparks.between(0, 16) }
    heard = spark.garble(heard)
  }

  if car.decoder.hear(heard) { @set_motor(address) } else { @record(address, :garbled_packet) }
}

fn Race.ask_driver(self, address: Address) -> Command {
  car = @cars[address]
  var command = car.driver.wish(
    @track.bends,
    car.side,
    @stretch_of(address),
    @nose_of(address),
    @motions[address].speed,
    @traffic_ahead(address),
  )
  if command.is_changing_lane and car.specs.driver.lanes is not :weave {
    command.is_changing_lane = @is_other_lane_clear(address)
  }

  command
}

// The position in the other lane that's level with a car's nose. It's exact except on a curve.
fn Race.abreast_of(self, address: Address) -> Int {
  beside = @track.stretch(@cars[address].side.other(), @cars[address].stretch)
  beside.end() - min(@motions[address].to_go, beside.length)
}

fn Race.is_other_lane_clear(self, address: Address) -> Bool {
  other_lane = @rings[Int(@cars[address].side.other())]
  other_lane.has_room(@abreast_of(address), lane_change_clearance, lane_change_clearance)
}

// A driver who is coming up to a thrown flap watches both lanes. Otherwise a car that had just
// crossed would seem to have gone, and the one behind would speed up and follow it into its side.
fn Race.traffic_ahead(self, address: Address) -> Traffic? {
  side = @cars[address].side
  var nearest = @rings[Int(side)].ahead_of(@nose_of(address)) else panic("the car is in its lane")
  if @stretch_of(address).mark is :sensor(index) and @switches[index].is_thrown {
    across = @rings[Int(side.other())].ahead_of(@abreast_of(address))
    if across is some(other) and other.gap < nearest.gap { nearest = other }
  }

  if nearest.car == address { return none }
  Traffic { gap: nearest.gap, speed: @motions[nearest.car].speed }
}

// The motor follows the decoder, and never the driver.
fn Race.set_motor(edit self, address: Address) {
  car = @cars[address]
  is_dead = @stretch_of(address).rails.is_dead
  edit motion = @motions[address]
  motion.rise = car.specs.acceleration
  if is_dead {
    motion.target = if car.status is :pushed { push_speed } else { 0 }
    motion.fall = coast_braking
  } else {
    motion.target = car.specs.top_speed * car.decoder.command.throttle / full_throttle
    motion.fall = car.specs.braking
  }
}

fn Race.attend(edit self, address: Address) {
  if @motions[address].has_bumped() { @record(address, :bumped) }
  while not @motions[address].is_sliding() and @motions[address].to_go <= 0 {
    @enter_next_stretch(address)
    if @cars[address].status is :off_track(_) { return }
  }

  if @motions[address].is_sliding() { return @come_off(address, :slid_off) }

  if not @stretch_of(address).rails.is_dead {
    @cars[address].status = :racing
  } else if @motions[address].speed == 0 and @cars[address].status is :racing {
    @record(address, :stalled)
    @call_marshal(address, :stalled(@now + @marshal_ticks))
  }

  @set_motor(address)
}

fn Race.enter_next_stretch(edit self, address: Address) {
  edit car = @cars[address]
  edit motion = @motions[address]
  car.stretch = @track.index_after(car.stretch)
  stretch = @track.stretch(car.side, car.stretch)
  overshoot = -motion.to_go
  motion.to_go += stretch.length
  motion.slide_speed = car.slide_speed(stretch)
  if stretch.radius is not none { car.driver.enter_curve() }
  match stretch.mark {
    :nothing => {}
    :checkpoint(number) => car.counter.cross_checkpoint(number)
    :sensor(index) => {
      car.request = car.decoder.command.is_changing_lane
      @switches[index].request(car.decoder.command.is_changing_lane)
      @unsettled.push_unique(index)
    }
    :fork(index) => @take_fork(address, @switches[index].is_thrown)
    // The time is worked back to the moment within the tick, to tell close cars apart.
    :start_line => car.counter.cross_line(
      @now * tick_microseconds - overshoot * tick_microseconds / motion.speed
    )
  }
}

// A car goes the way that the flap points, whatever it asked for.
fn Race.take_fork(edit self, address: Address, is_thrown: Bool) {
  if @cars[address].request.take() is some(request) and request != is_thrown {
    @record(address, :misrouted)
  }

  if not is_thrown { return }
  side = @cars[address].side
  nose = @abreast_of(address)
  if not @rings[Int(side.other())].insert(address, nose) { return @come_off(address, :swiped) }
  @rings[Int(side)].remove(address)
  @cars[address].side = side.other()
}

// Takes a car out of its lane. It skids on beside the slot, where no sensor can see it.
fn Race.come_off(edit self, address: Address, cause: Trouble) {
  @record(address, cause)
  @rings[Int(@cars[address].side)].remove(address)
  @cars[address].request = none

  // The marshal sets off once the car has stopped, or else a skid would be a shortcut.
  speed = @motions[address].speed
  @call_marshal(address, :off_track(@now + speed / skid_braking + @marshal_ticks))
  @motions[address].to_go -= speed * speed / (2 * skid_braking)
  while @motions[address].to_go <= 0 {
    @cars[address].stretch = @track.index_after(@cars[address].stretch)
    @motions[address].to_go += @stretch_of(address).length
    if @stretch_of(address).mark is :start_line | :checkpoint(_) {
      @record(address, :missed_checkpoint)
    }
  }
}

fn Race.call_marshal(edit self, address: Address, status: Status) {
  @cars[address].status = status
  @awaiting_marshal |= u64(1) << address
}

fn Race.marshal(edit self, address: Address) {
  match @cars[address].status {
    :off_track(due) => {
      clearance = if @now < due + marshal_patience { marshal_clearance } else { 0 }
      if @now < due or not @put_down(address, @nose_of(address), clearance) { return }
    }
    :stalled(due) => {
      if @now < due { return }
      @cars[address].status = :pushed
      @set_motor(address)
    }
    :racing | :pushed => panic("only a car in trouble awaits a marshal")
  }

  @awaiting_marshal &= ~(u64(1) << address)
}
