// Runs the race on one clock. In each tick the controller sends one packet, every car moves, and
// then each car that needs attention or a marshal gets it, in the order of their addresses. The
// switches move last, when every car is in its place, and then any whose springs' time has run out.
//
// Most cars aren't touched in most ticks, since a car's glide already says where it is. When a car
// is given a glide, an alarm is set for the first tick in which that could stop being true or
// another car could be affected, and the car is woken then. A needless alarm changes nothing.
// They're only set as far ahead as the car's next packet, which starts a new glide. A car whose
// packets could only repeat its command is calm, and they're skipped.
//
// rules.stet has the rules that each tick claims. Their proof is in bookkeeping.stet and
// lemmas.stet.
part alarms
part bookkeeping
part car
part controller
part counting
part flaps
part incidents
part inquiry
part lemmas
part marshal
part rules
part stuck

import random { Rng }
import ./alarm_clock { AlarmClock }
import ./bends { sight }
import ./call_log { CallLog, Tolls }
import ./car_set { CarSet }
import ./causes { Charge, Place, Trail }
import ./driver { Cycle, Driver, Traffic, Wish, no_traffic }
import ./glide {
  Glide, Motion, Motor, moves_by_its_speed, never_goes_backward, stays_at_rest, stays_within_reach,
}
import ./lap_log { LapLog }
import ./laps { LapCounter }
import ./layout { Layout, grid_spacing }
import ./packet { Address, Command, Decoder, Spark, Throttle, address_count, full_throttle }
import ./ring { Glides, Obstacle, Ring }
import ./spring_clock { SpringClock }
import ./switch { Switch }
import ./track { Ground, Stretch, Track, fits_in, follows_on }
import ./trouble { Tally, Trouble }
import ./units {
  Lane, Rate, Side, Speed, Tick, car_length, max_speed, meter, meter_per_second,
  meter_per_second_squared, millimeter, not_ever, tick_microseconds, tick_ms,
}

// How far the front row's noses are behind the line.
const grid_setback = 50 * millimeter

pub data Settings { ticks: Tick, marshal_ticks: Tick, seed: Int, asks_why: Bool = false }

// What happened to each car, by its address, and in each lane of each piece. There are only
// tolls if the settings ask why.
pub data Outcome {
  cars: List<CarOutcome>,
  spots: List<[Tally; 2]>,
  tolls: Tolls = Map(),
  stuck: Stuck = Stuck {},
}

pub data CarOutcome { laps: LapLog, troubles: Tally }

type Race {
  track: Track,
  rings: [Ring; 2],
  switches: List<Switch>,
  unsettled: List<Int> = [],   // The switches that may have a move to make.
  should_retry: Bool = false,  // In this tick, a flap or a marshal may have become free to move.
  marshal_ticks: Tick,
  spots: List<[Tally; 2]>,
  cars: List<Car> = [],
  glides: Glides,
  cycle: Cycle,
  now: Tick = 0,  // The number of ticks that have begun.
  alarms: AlarmClock = AlarmClock(),
  springs: SpringClock = SpringClock(),
  awaiting_marshal: CarSet = CarSet(),
  disturbed: CarSet = CarSet(),  // Those that need a new glide or alarm at the end of this tick.
  inquiry: Inquiry?,
}
  claim times_springs(@switches, @springs)

pub fn run(layout: Layout, settings: Settings) -> Outcome {
  // A car's laps can't be added to or lost but by its counter, which is told only of the stretches
  // that the car enters in its slot.
  claim never uses LapLog.push except [LapCounter.cross_line]
  claim never uses LapCounter.new except [Race.new]
  claim never uses LapCounter.cross_line except [Race.cross_line]
  claim never uses LapCounter.cross_checkpoint except [Car.enter]
  claim never uses Car.enter except [Car.catch_up, Race.enter_next_stretch]

  // Only a sensor starts a spring's time.
  claim never uses Switch.request except [Race.cross_sensor]

  // A call is only charged as it's counted.
  claim never uses CallLog.call except [Race.record]

  var race = Race(layout, settings)
  stuck = race.run_to_end(settings.ticks)
  race.into_outcome(stuck)
}

fn Race.into_outcome(take self, take stuck: Stuck) -> Outcome {
  claim result.cars.size == @cars.size
  claim every address, car in @cars { result.cars[address].laps.all == car.counter.laps.all }

  var cars = List<CarOutcome>()
  for car in take @cars {
    cars.push(CarOutcome { laps: car.counter.into_laps(), troubles: car.troubles })
  }

  tolls = match take @inquiry {
    some(inquiry) => inquiry.log.into_tolls(@now)
    none => Tolls()
  }

  Outcome { cars, spots: take @spots, tolls, stuck }
}

fn Race.new(layout: Layout, settings: Settings) -> Race {
  claim result.is_ready(0, 0) and result.now == 0
  claim result.minds_flaps(0) and not result.should_retry

  track = Track(layout)
  switches = track.new_switches(layout)
  rings = [Ring(track.line(0)), Ring(track.line(1))]
  var race = Race {
    track,
    rings,
    switches,
    marshal_ticks: settings.marshal_ticks,
    spots: List.filled(layout.pieces.size, [Tally {}; 2]),
    glides: [Glide.halt(0, Motion { nose: 0, speed: 0 }); address_count],
    cycle: layout.cars.size,
    inquiry: if settings.asks_why { Inquiry(layout.cars.size) } else { none },
  }

  proof starts_empty(race)
  for address, specs in layout.cars {
    spec without_it = race
    side = Side.all[address % 2]
    race.cars.push(Car {
      braking: specs.braking,
      driver: Driver(specs, race.track.bends, race.cycle, random.stream(settings.seed, address)),
      decoder: Decoder(address),
      motor: Motor { target: 0, rise: specs.acceleration, fall: specs.braking },
      sparks: random.stream(settings.seed, address_count + address),
      counter: LapCounter(race.track.checkpoint_count),
      side,
    })

    proof enters(without_it, race, address)
    spec entered = race
    nose = layout.lane_length(side) - grid_setback - address / 2 * grid_spacing
    if not race.put_down(address, nose, 0) { panic("the layout has room for its grid") }
    proof resolves(entered, race, address, CarSet(), CarSet(), 0)
  }

  race.plan_disturbed(0)
  race
}

// Runs all of a new race's ticks. It pauses once, to note where the cars are, and returns those
// that don't move after that.
fn Race.run_to_end(edit self, last: Tick) -> Stuck {
  proved require @now == 0 and @is_ready(0, 0) and @minds_flaps(0) and not @should_retry

  ticks = @stuck_ticks()
  if last < ticks {
    @run_until(last)
    return Stuck { ticks }
  }

  @run_until(last - ticks)
  earlier = @progress_of_all()
  @run_until(last)
  @stuck_since(earlier)
}

fn Race.run_until(edit self, last: Tick) {
  proved require @is_ready(@now, @now % @cycle) and @minds_flaps(@now) and not @should_retry
  claim @is_ready(@now, @now % @cycle) and @minds_flaps(@now) and not @should_retry

  var polled: Address = @now % @cycle
  for before in @now..last {
    // Each tick leaves the race as the next one needs it.
    invariant @now == before and polled == before % @cycle and @is_ready(before, polled)
    invariant @minds_flaps(before) and not @should_retry

    @tick(before, polled)
    spec next = polled + 1
    polled = if polled + 1 < @cycle { polled + 1 } else { 0 }
    proof comes_round(self, next, polled)
  }
}

// Runs the tick that follows `before`, whose packet is for the `polled` car.
inline fn Race.tick(edit self, before: Tick, polled: Address) {
  proved require @now == before and polled < @cycle and @is_ready(before, polled)
  proved require @minds_flaps(before) and not @should_retry
  claim @now == before + 1 and @cycle == old @cycle and @is_ready(@now, polled + 1)
  claim @minds_flaps(@now) and not @should_retry

  // Cars never pass through each other in one lane.
  claim @has_no_overlap() by { are_apart(self, polled + 1) }
  claim @has_no_passing(old self) by { nobody_passes(old self, self, polled) }

  // A switch never moves beneath a car, and it does move once it's clear.
  claim @moves_only_clear_flaps(old self)
  claim @moves_every_clear_flap()

  // A sprung flap goes back by itself.
  claim @has_sprung_back()

  // A car obeys only intact packets that are addressed to it.
  claim @obeys_only_intact_packets(old self, polled)

  @now = before + 1
  spec begun = self
  proof begins(old self, self, polled)
  if before + 1 >= @cars[polled].calm_until { @send_packet(polled, before) }
  if @inquiry is not none { @note_packet(polled, before) }
  spec sent = self
  proof has_sent(old self, begun, self, polled)
  proof flaps_wait_on(old self, before, sent, before)
  prove if @cars[polled].decoder != (old @cars)[polled].decoder {
    (old self).hears_in(polled, @cars[polled].stretch, before)
  }

  if @alarms.is_silent(before + 1) {
    proof starts_moving(sent, self, CarSet(), polled + 1)
    proof finishes_moving(sent, self, self, CarSet(), CarSet(), polled + 1)
    proof moves_on(sent, self, self)
    proof flaps_wait_for_move(sent, self)
  } else {
    @wake(polled + 1)
  }

  proof moved_on_from(old self, begun, sent, self, polled)
  spec woken = self
  if @springs.is_due(before + 1) {
    @release_springs(polled + 1)
    proof stays_moved_on(old self, woken, self)
  }

  proof only_covered_flaps_wait(self, polled + 1)
}

// Makes this tick's move for each car whose alarm has rung. `next` is the address whose packet is
// next, or else the number of cars.
fn Race.wake(edit self, next: Int) {
  proved require 0 <= next <= @cycle and @is_ready(@now - 1, next)
  proved require @minds_flaps(@now - 1) and not @should_retry
  claim @has_same_field(old self) and @is_ready(@now, next)
  claim @has_moved_on(old self) and @has_same_decoders(old self)
  claim @minds_flaps(@now) and not @should_retry and @moves_only_clear_flaps(old self)

  woken = @alarms.ring(@now)
  var attention = CarSet(), unmoved = woken.intersection(@rings[0].members.union(@rings[1].members))
  @disturbed = woken.difference(unmoved)
  proof starts_moving(old self, self, unmoved, next)
  while not unmoved.is_empty() {
    // Whichever moves first, each car is held behind where the one ahead was before the tick.
    invariant @is_moving(old self, unmoved, attention, next)

    spec (earlier, was_unmoved, had_attention) = (self, unmoved, attention)
    address = unmoved.take_first()
    proof can_move(old self, self, was_unmoved, attention, next, address)
    needs_attention = @move(address, unmoved, next)
    if needs_attention { attention.add(address) }
    proof moves_one(
      old self,
      earlier,
      self,
      was_unmoved,
      unmoved,
      had_attention,
      attention,
      next,
      address,
      needs_attention,
    )
  }

  spec unmarked = self
  @disturbed = @disturbed.union(attention)
  spec moved = self
  proof finishes_moving(old self, unmarked, self, unmoved, attention, next)
  proof flaps_wait_for_move(old self, self)
  if not @disturbed.is_empty() { @attend_to_all(woken, attention, next) }

  proof moves_on(old self, moved, self)
}

fn Race.attend_to_all(edit self, woken: CarSet, attention: CarSet, next: Int) {
  proved require 0 <= next <= @cycle and @is_resolving(attention, next) and @minds_flaps(@now)
  claim @has_same_field(old self) and @is_ready(@now, next) and @stays_put(old self)
  claim @minds_flaps(@now) and not @should_retry and @moves_only_clear_flaps(old self)

  var unattended = copy attention
  while not unattended.is_empty() {
    // Attention moves no car along its lane.
    invariant @is_resolving(unattended, next) and @has_same_field(old self) and @stays_put(old self)

    spec (earlier, was_unattended) = (self, unattended)
    address = unattended.take_first()
    @attend(address)
    proof resolves(earlier, self, address, was_unattended, unattended, next)
  }

  @marshal_all(woken, next)
  proof flaps_are_minded(old self, self, unattended, next)
  @settle_and_plan(next)
}

// Moves the flaps that are free to move, and then gives each disturbed car its new glide.
fn Race.settle_and_plan(edit self, next: Int) {
  proved require 0 <= next <= @cycle and @is_resolving(CarSet(), next) and @minds_flaps(@now)
  claim @has_same_field(old self) and @is_ready(@now, next) and @stays_put(old self)
  claim @minds_flaps(@now) and not @should_retry and @moves_only_clear_flaps(old self)
  claim @has_same_noses(old self)

  proof flaps_are_minded(self, self, CarSet(), next)
  if @should_retry { @settle_switches() }
  proof resolves(old self, self, nobody, CarSet(), CarSet(), next)

  spec settled = self
  @plan_disturbed(next)
  proof flaps_wait_on(settled, @now, self, @now)
  prove every switch in @switches { @is_covered(switch) == settled.is_covered(switch) } by {
    covers_the_same(settled, self, switch)
  }
}

fn Race.stretch_of(self, address: Address) -> read Stretch {
  @track.stretch(@cars[address].side, @cars[address].stretch)
}
