// Runs the race on one clock. In each tick the controller sends one packet, every car moves, and
// then each car that needs attention gets it, in the order of their addresses.
import random
import ./driver { Driver, Traffic }
import ./laps { Lap, LapCounter }
import ./layout { CarSpec, Layout, grid_spacing }
import ./motion { Motion }
import ./packet { Address, Command, Decoder, full_throttle }
import ./ring { Ring }
import ./track { Stretch, Track }
import ./units { Side, millimeter, tick_microseconds }

// How far the front row's noses are behind the line.
const grid_setback = 50 * millimeter

pub data Settings { ticks: Int, seed: Int }

// What happened to each car, by its address.
pub data Outcome { cars: List<CarOutcome> }

pub data CarOutcome { laps: List<Lap> }

// The parts of a car that most ticks don't touch. The rest is its Motion.
type Car {
  specs: CarSpec,
  driver: Driver,
  decoder: Decoder,
  counter: LapCounter,
  side: Side,
  stretch: Int = 0,
}

type Race {
  track: Track,
  rings: [Ring; 2],
  cars: List<Car> = [],
  motions: List<Motion> = [],
  now: Int = 0,         // The number of ticks that have begun.
  polled: Address = 0,  // The car whose packet is next.
}

pub fn run(layout: Layout, settings: Settings) -> Outcome {
  var race = Race(layout, settings)
  for _ in 0..settings.ticks { race.tick() }
  Outcome { cars: race.cars.map(car => CarOutcome { laps: car.counter.laps }) }
}

fn Race.new(layout: Layout, settings: Settings) -> Race {
  rings = [Ring(layout.lane_length(:left)), Ring(layout.lane_length(:right))]
  var race = Race { track: Track(layout), rings }
  for address, specs in layout.cars {
    side = Side.all[address % 2]
    race.motions.push(Motion {})
    race.cars.push(Car {
      specs,
      driver: Driver(specs, race.track, layout.cars.size, random.stream(settings.seed, address)),
      decoder: Decoder(address),
      counter: LapCounter(race.track.checkpoint_count),
      side,
    })

    nose = layout.lane_length(side) - grid_setback - address / 2 * grid_spacing
    if not race.put_down(address, nose) { panic("the layout has room for its grid") }
  }

  race
}

// Puts a car in its lane, at rest, if there's room.
fn Race.put_down(edit self, address: Address, nose: Int) -> Bool {
  side = @cars[address].side
  if not @rings[Int(side)].insert(address, nose) { return false }
  @cars[address].stretch = @track.index_at(side, nose)
  @motions[address] = Motion { to_go: @stretch_of(address).end() - nose }
  @set_motor(address)
  true
}

fn Race.stretch_of(self, address: Address) -> read Stretch {
  @track.stretch(@cars[address].side, @cars[address].stretch)
}

// A position in the car's lane.
fn Race.nose_of(self, address: Address) -> Int {
  @stretch_of(address).end() - @motions[address].to_go
}

fn Race.tick(edit self) {
  @now += 1
  @send_packet(@polled)
  @polled = if @polled + 1 == @cars.size { 0 } else { @polled + 1 }

  var attention = @rings[0].advance(edit @motions) | @rings[1].advance(edit @motions)
  while attention != 0 {
    @attend(attention.trailing_zeros())
    attention &= attention - 1
  }
}

// Every car hears a packet, but the others are proved to ignore it, so they aren't shown it.
fn Race.send_packet(edit self, address: Address) {
  sent = packet.encode(address, @ask_driver(address))
  if @cars[address].decoder.hear(sent) { @set_motor(address) }
}

fn Race.ask_driver(self, address: Address) -> Command {
  car = @cars[address]
  ahead = @traffic_ahead(address)
  Command { throttle: car.driver.throttle(car.side, car.stretch, @motions[address], ahead) }
}

fn Race.traffic_ahead(self, address: Address) -> Traffic? {
  ahead = try @rings[Int(@cars[address].side)].ahead_of(@nose_of(address))
  if ahead.car == address { return none }
  Traffic { gap: ahead.gap, speed: @motions[ahead.car].speed }
}

// The motor follows the decoder, and never the driver.
fn Race.set_motor(edit self, address: Address) {
  car = @cars[address]
  edit motion = @motions[address]
  motion.target = car.specs.top_speed * car.decoder.command.throttle / full_throttle
  motion.rise = car.specs.acceleration
  motion.fall = car.specs.braking
}

fn Race.attend(edit self, address: Address) {
  while @motions[address].to_go <= 0 { @enter_next_stretch(address) }
}

fn Race.enter_next_stretch(edit self, address: Address) {
  edit car = @cars[address]
  edit motion = @motions[address]
  car.stretch = @track.index_after(car.stretch)
  stretch = @track.stretch(car.side, car.stretch)
  overshoot = -motion.to_go
  motion.to_go += stretch.length
  if stretch.radius is not none { car.driver.enter_curve() }
  match stretch.mark {
    :nothing => {}
    :checkpoint(number) => car.counter.cross_checkpoint(number)
    // The time is worked back to the moment within the tick, to tell close cars apart.
    :start_line => car.counter.cross_line(
      @now * tick_microseconds - overshoot * tick_microseconds / motion.speed
    )
  }
}
