// Runs the race on one clock. In each tick the controller sends one packet, every car moves, and
// then each car that needs attention or a marshal gets it, in the order of their addresses. The
// switches move last, when every car is in its place.
//
// Most cars aren't touched in most ticks, since a car's glide already says where it is. When a car
// is given a glide, an alarm is set for the first tick in which that could stop being true or
// another car could be affected, and the car is woken then. A needless alarm changes nothing.
// They're only set as far ahead as the car's next packet, which starts a new glide. A car whose
// packets could only repeat its command is calm, and they're skipped.
part alarms, car, controller, incidents

import random { Rng }
import ./alarm_clock { AlarmClock }
import ./bends { sight }
import ./car_set { CarSet }
import ./driver { Cycle, Driver, Traffic, Wish, no_traffic }
import ./glide { Glide, Motion, Motor }
import ./lap_log { LapLog }
import ./laps { LapCounter }
import ./layout { Layout, grid_spacing }
import ./packet { Address, Command, Decoder, Spark, Throttle, address_count, full_throttle }
import ./ring { Glides, Obstacle, Ring }
import ./switch { Switch }
import ./track { Ground, Stretch, Track }
import ./trouble { Tally, Trouble }
import ./units {
  Rate, Side, Speed, Tick, max_speed, meter, meter_per_second, meter_per_second_squared, millimeter,
  not_ever, tick_microseconds, tick_ms,
}

// How far the front row's noses are behind the line.
const grid_setback = 50 * millimeter

pub data Settings { ticks: Tick, marshal_ticks: Tick, seed: Int }

// What happened to each car, by its address, and in each lane of each piece.
pub data Outcome { cars: List<CarOutcome>, spots: List<[Tally; 2]> }

pub data CarOutcome { laps: LapLog, troubles: Tally }

type Race {
  track: Track,
  rings: [Ring; 2],
  switches: List<Switch>,
  unsettled: List<Int> = [],   // The switches that may have a move to make.
  should_retry: Bool = false,  // In this tick, a flap or a marshal may have become free to move.
  marshal_ticks: Tick,
  spots: List<[Tally; 2]>,
  cars: List<Car> = [],
  glides: Glides,
  cycle: Cycle,
  now: Tick = 0,  // The number of ticks that have begun.
  alarms: AlarmClock = AlarmClock(),
  awaiting_marshal: CarSet = CarSet(),
  disturbed: CarSet = CarSet(),  // Those that need a new glide or alarm at the end of this tick.
}

pub fn run(layout: Layout, settings: Settings) -> Outcome {
  var race = Race(layout, settings)
  race.run_until(settings.ticks)
  var cars = List<CarOutcome>()
  for car in take race.cars {
    cars.push(CarOutcome { laps: car.counter.into_laps(), troubles: car.troubles })
  }

  Outcome { cars, spots: take race.spots }
}

fn Race.new(layout: Layout, settings: Settings) -> Race {
  track = Track(layout)
  switches = track.new_switches()
  var race = Race {
    track,
    rings: [Ring(layout.lane_length(:left)), Ring(layout.lane_length(:right))],
    switches,
    marshal_ticks: settings.marshal_ticks,
    spots: List.filled(layout.pieces.size, [Tally {}; 2]),
    glides: [Glide.halt(0, Motion { nose: 0, speed: 0 }); address_count],
    cycle: layout.cars.size,
  }

  for address, specs in layout.cars {
    side = Side.all[address % 2]
    race.cars.push(Car {
      braking: specs.braking,
      driver: Driver(specs, race.track.bends, race.cycle, random.stream(settings.seed, address)),
      decoder: Decoder(address),
      motor: Motor { target: 0, rise: specs.acceleration, fall: specs.braking },
      sparks: random.stream(settings.seed, address_count + address),
      counter: LapCounter(race.track.checkpoint_count),
      side,
    })

    nose = layout.lane_length(side) - grid_setback - address / 2 * grid_spacing
    if not race.put_down(address, nose, 0) { panic("the layout has room for its grid") }
  }

  race.plan_disturbed(0)
  race
}

fn Race.run_until(edit self, last: Tick) {
  var polled: Address = @now % @cycle
  for before in @now..last {
    @now = before + 1
    if before + 1 >= @cars[polled].calm_until { @send_packet(polled, before) }
    if not @alarms.is_silent(before + 1) { @wake(polled) }
    polled = if polled + 1 < @cycle { polled + 1 } else { 0 }
  }
}

// Makes this tick's move for each car whose alarm has rung. `polled` is the car that had the
// packet.
fn Race.wake(edit self, polled: Address) {
  woken = @alarms.ring(@now)
  var attention = CarSet(), unmoved = woken.intersection(@rings[0].members.union(@rings[1].members))
  @disturbed = woken.difference(unmoved)
  while not unmoved.is_empty() {
    address = unmoved.take_first()
    if @move(address, unmoved, polled + 1) { attention.add(address) }
  }

  @disturbed = @disturbed.union(attention)
  if not @disturbed.is_empty() { @attend_to_all(woken, attention, polled) }
}

fn Race.attend_to_all(edit self, woken: CarSet, attention: CarSet, polled: Address) {
  var unattended = attention
  while not unattended.is_empty() { @attend(unattended.take_first()) }

  var due = copy @awaiting_marshal
  if not @should_retry { due = due.intersection(woken) }
  while not due.is_empty() { @marshal(due.take_first()) }
  if replace(edit @should_retry, false) { @settle_switches() }
  @plan_disturbed(polled + 1)
}

fn Race.settle_switches(edit self) {
  for index in copy @unsettled {
    if @switches[index].settle(edit @rings, @glides, @now) is some(obstacle) { @wait_for(obstacle) }
  }

  @unsettled.retain(index => not @switches[index].is_settled())
}

fn Race.stretch_of(self, address: Address) -> read Stretch {
  @track.stretch(@cars[address].side, @cars[address].stretch)
}

// Counts a trouble against the car, and against the piece where it is.
fn Race.record(edit self, address: Address, trouble: Trouble) {
  @record_at(address, @stretch_of(address).piece, trouble)
}

fn Race.record_at(edit self, address: Address, piece: Int, trouble: Trouble) {
  @spots[piece][Int(@cars[address].side)].add(trouble)
  @cars[address].troubles.add(trouble)
}
