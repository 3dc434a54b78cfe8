// A slow and plain version of the race, for the real one to be compared with. It has no rings and
// keeps nothing that can be worked out again: every car looks at every other and at the whole
// track, and hears every packet. It takes only data types from the program, and none of its code.
import random { Rng }
import ./call_log { Toll }
import ./causes { Cause, Charge, Place }
import ./lap_log { Lap }
import ./layout { CarSpec, Layout, Rails, Shape }
import ./race { Settings }
import ./trouble { Tally, Trouble }
import ./units { Side }

pub data Outcome {
  cars: List<CarOutcome>,
  spots: List<[Tally; 2]>,
  tolls: Map<Charge, Toll>,
  stuck: List<Int>,
}

pub data CarOutcome { laps: List<Lap>, troubles: Tally }

// Distances are in nanometers, and a tick is 5 ms.
const mm = 1_000_000
const car_length = 150 * mm

// A piece in one lane, or the part of a switch before or after its fork.
data Zone { piece: Int, shape: Shape, rails: Rails, start: Int, end: Int, is_past_fork: Bool }

type State = racing | off_until(Int) | stalled_until(Int) | pushed

// `loss` is none if the packet was obeyed.
data Sent { loss: Charge?, brakes: Bool, button: Bool }

type Event = packet(Sent) | sensor | left_lane(Charge)

data Car {
  specs: CarSpec,
  mistakes: Rng,
  sparks: Rng,
  lane: Int,
  nose: Int,
  state: State = :racing,
  speed: Int = 0,
  throttle: Int = 0,
  button: Bool = false,
  early: Int = 0,
  request: Bool? = none,
  lap_start: Int? = none,
  checkpoints: List<Int> = [],  // The pieces of those crossed since the line.
  laps: List<Lap> = [],
  troubles: Tally = Tally {},
  events: List<Event> = [],  // Since it last came off.
  last_call: Charge? = none,
  last_move: Int = 0,  // That of a skid is the tick in which it stops.
}

// `age` is the number of ticks since the sensor last read a car.
data Flap { is_thrown: Bool = false, request: Bool = false, age: Int = 0 }

data World {
  zones: [List<Zone>; 2],
  cars: List<Car>,
  flaps: List<Flap>,  // One for each piece, though only a switch's is used.
  spots: List<[Tally; 2]>,
  marshal_ticks: Int,
  stray_sparks: Rng,
  now: Int = 0,
  tolls: Map<Charge, Toll> = Map(),
}

pub fn run(layout: Layout, settings: Settings) -> Outcome {
  zones = [zones_of(layout, 0), zones_of(layout, 1)]
  var world = World {
    zones,
    cars: [],
    flaps: List.filled(layout.pieces.size, Flap {}),
    spots: List.filled(layout.pieces.size, [Tally {}; 2]),
    marshal_ticks: settings.marshal_ticks,
    stray_sparks: random.new(0),
  }

  for i, specs in layout.cars {
    world.cars.push(Car {
      specs,
      mistakes: random.stream(settings.seed, i),
      sparks: random.stream(settings.seed, 64 + i),
      lane: i % 2,
      nose: world.length(i % 2) - 50 * mm - i / 2 * 250 * mm,
    })

    if world.zone_under(i).rails.is_dead { world.cars[i].state = :pushed }
  }

  for _ in 0..settings.ticks { world.tick() }
  cars = world.cars.map(car => CarOutcome { laps: car.laps, troubles: car.troubles })
  stuck = List
    .filled_by(cars.size, i => i)
    .filter(i => settings.ticks - world.cars[i].last_move >= 6000 + settings.marshal_ticks)
  Outcome { cars, spots: world.spots, tolls: world.tolls, stuck }
}

fn radius_of(shape: Shape, lane: Int) -> Int? {
  :curve(curve) = shape else return none
  curve.radius + if Int(curve.turn) == lane { -50 * mm } else { 50 * mm }
}

fn zones_of(layout: Layout, lane: Int) -> List<Zone> {
  var zones = List<Zone>(), start = 0
  for piece, each_piece in layout.pieces {
    shape = each_piece.shape
    lengths: List<Int> = match shape {
      :start_line | :checkpoint => [0]
      :straight(length) => [length]
      :curve(curve) => [(radius_of(shape, lane) else 0) / 1000 * curve.angle * 355 / 20_340]
      :switch_to(_, _) => [200 * mm, 150 * mm]
    }

    for part, length in lengths {
      rails = each_piece.rails[lane]
      zones.push(Zone { piece, shape, rails, start, end: start + length, is_past_fork: part == 1 })
      start += length
    }
  }

  zones
}

fn World.length(self, lane: Int) -> Int { @zones[lane][@zones[lane].size - 1].end }

// Zones are numbered on past the line, as if the lane were unrolled.
fn World.zone(self, lane: Int, number: Int) -> Zone {
  zone = @zones[lane][number % @zones[lane].size]
  laps = number / @zones[lane].size * @length(lane)
  Zone { ..zone, start: zone.start + laps, end: zone.end + laps }
}

fn World.zone_at(self, lane: Int, nose: Int) -> Int {
  @zones[lane].find_where(zone => zone.start <= nose < zone.end) else panic("it's in the lane")
}

fn World.zone_under(self, i: Int) -> Zone {
  @zone(@cars[i].lane, @zone_at(@cars[i].lane, @cars[i].nose))
}

fn Car.is_in(self, lane: Int) -> Bool { @lane == lane and @state is not :off_until(_) }

// The gap to the next car ahead of a nose, and that car. It's a lap away if it's level.
fn World.ahead(self, lane: Int, nose: Int) -> (Int, Int)? {
  var gaps = List<(Int, Int)>()
  for j, other in @cars {
    distance = (other.nose - nose - 1).floor_mod(@length(lane)) + 1
    if other.is_in(lane) { gaps.push((distance - car_length, j)) }
  }

  gaps.min()
}

fn World.fits(self, lane: Int, nose: Int, behind: Int, ahead: Int) -> Bool {
  length = @length(lane)
  @cars.all(
    other => not other.is_in(lane)
      or car_length + ahead <= (other.nose - nose).floor_mod(length) <= length - car_length - behind
  )
}

fn World.abreast(self, i: Int) -> Int {
  car = @cars[i]
  number = @zone_at(car.lane, car.nose)
  beside = @zone(1 - car.lane, number)
  max(beside.end - (@zone(car.lane, number).end - car.nose), beside.start)
}

fn World.count(edit self, i: Int, zone: Zone, trouble: Trouble) {
  @cars[i].troubles.counts[Int(trouble)] += 1
  @spots[zone.piece][@cars[i].lane].counts[Int(trouble)] += 1
}

fn blame(zone: Zone, lane: Int, cause: Cause) -> Charge {
  Charge { place: Place { piece: zone.piece, side: Side.all[lane] }, cause }
}

fn World.call_marshal(edit self, i: Int, charge: Charge) {
  @tolls.get_or_insert(charge, Toll {}).calls += 1
  @cars[i].last_call = charge
}

fn Car.why_it_slid(self, zone: Zone) -> Charge {
  eased = @events.find_last_where(event => event is :packet(Sent { loss: none, brakes: false, .. }))
  since = @events[(eased else 0)..]
  for event in since {
    if event is :packet(Sent { loss: some(charge), brakes: true, .. }) { return charge }
  }

  is_inner = zone.shape is :curve(curve) and Int(curve.turn) == @lane
  for event in since.reversed() {
    if is_inner and event is :left_lane(charge) { return charge }
  }

  blame(zone, @lane, :cornering)
}

fn Car.why_it_swiped(self, zone: Zone) -> Charge {
  if @request != true { return blame(zone, @lane, :flap) }
  sensor = @events.find_last_where(event => event is :sensor) else panic("it asked at one")
  last = @events[..sensor].last_where(event => event is :packet(_))
  if last is some(:packet(Sent { loss: some(charge), button: false, .. })) { return charge }
  blame(zone, @lane, :lane_change)
}

fn leaves_lane(zone: Zone, lane: Int) -> Bool {
  zone.shape is :switch_to(to, _) and Int(to) != lane
}

fn slide_speed(car: Car, zone: Zone) -> Int {
  radius = radius_of(zone.shape, car.lane) else return Int.max_value()
  (car.specs.grip * radius).isqrt()
}

fn World.tick(edit self) {
  @broadcast(@now % @cars.size)
  @now += 1
  for car in @cars {
    if car.state is :off_until(_) | :stalled_until(_) {
      @tolls[car.last_call else panic("it has called")].ticks += 1
    }
  }

  last_speeds = @cars.map(car => car.speed)
  speeds = List.filled_by(@cars.size, i => @speeds(i))
  for i, (_, speed) in speeds {
    @cars[i].speed = speed
    if speed > 0 { @cars[i].last_move = @now }
    @cars[i].nose = (@cars[i].nose + speed) % @length(@cars[i].lane)
  }

  for i, (unblocked, speed) in speeds {
    is_bumped = speed <= last_speeds[i] - 2_500_000 and speed <= unblocked - 2_500_000
    if @cars[i].is_in(@cars[i].lane) { @follow_path(i, is_bumped) }
  }

  for i in 0..@cars.size { @marshal(i) }
  for number in 0..@zones[0].size {
    zone = @zone(0, number)
    :switch_to(_, spring) = zone.shape else continue
    if zone.is_past_fork { continue }
    if @flaps[zone.piece].age == spring { @flaps[zone.piece].request = false }
    @flaps[zone.piece].age += 1
    is_covered = @cars.any(car => {
      start = @zone(car.lane, number).start
      car.is_in(car.lane)
        and car.nose >= start + 100 * mm
        and car.nose - car_length < start + 150 * mm
    })

    if not is_covered { @flaps[zone.piece].is_thrown = @flaps[zone.piece].request }
  }
}

// The square of the speed from which a car can brake to `speed` within `room`, up to `limit`. On a
// long track that needs more than 64 bits.
fn braking_square(speed: Int, braking: Int, room: Int, limit: Int) -> Int {
  square: i128 = speed * speed + 2 * braking * room
  Int(min(max(square, 0), i128(limit)))
}

// The throttle and the button that a driver chooses.
fn World.drive(self, i: Int) -> (Int, Bool) {
  car = @cars[i]
  CarSpec { driver, top_speed, acceleration, braking, .. } = car.specs
  cycle = @cars.size
  reach = min(car.speed + acceleration * cycle, top_speed) * cycle + car.speed * car.early / 5000
  here = @zone_at(car.lane, car.nose)
  var alone = top_speed * top_speed
  for number in here..here + @zones[0].size {
    zone = @zone(car.lane, number)
    if zone.shape is not :curve(_) { continue }
    speed = slide_speed(car, zone) * driver.nerve / 100_000
    room = if number == here { 0 } else { max(zone.start - car.nose - reach, 0) }
    alone = braking_square(speed, braking, room, alone)
  }

  var nearest = @ahead(car.lane, car.nose) else panic("it's in its lane"), square = alone
  zone = @zone(car.lane, here)
  if leaves_lane(zone, car.lane) and not zone.is_past_fork and @flaps[zone.piece].is_thrown {
    if @ahead(1 - car.lane, @abreast(i)) is some(other) and other.0 < nearest.0 { nearest = other }
  }

  (gap, j) = nearest
  if j != i {
    room = gap - car.speed * cycle - car.speed * driver.headway / 5000
    square = braking_square(@cars[j].speed, braking, room, alone)
  }

  is_clear = @fits(1 - car.lane, @abreast(i), 300 * mm, 300 * mm)
  button = match driver.lanes {
    :keep => false
    :left => car.lane == 1 and is_clear
    :right => car.lane == 0 and is_clear
    :pass => square < alone and is_clear
    :weave => true
  }

  (square.isqrt() * 511 / top_speed, button)
}

fn crc_remainder(bits: Int) -> Int {
  var rest = bits
  for bit in reverse 8..24 {
    if (rest >> bit) & 1 == 1 { rest ^= 0x107 << (bit - 8) }
  }

  rest
}

fn garbled(bits: Int, noise: Int, edit rng: Rng) -> Int {
  if noise == 0 or rng.below(100_000) >= noise { return bits }
  flips = rng.between(1, 255)
  bits ^ (flips << rng.between(0, 16))
}

fn Car.remember_packet(edit self, loss: Charge?, throttle: Int, button: Bool) {
  @events.push(:packet(Sent { loss, brakes: @specs.top_speed * throttle / 511 < @speed, button }))
}

fn World.broadcast(edit self, to: Int) {
  (throttle, button) = if @cars[to].is_in(@cars[to].lane) { @drive(to) } else { (0, false) }
  payload = (to * 1024 + Int(button) * 512 + throttle) * 256
  sent = payload + (crc_remainder(payload) ^ 0x55)
  for i in 0..@cars.size {
    if not @cars[i].is_in(@cars[i].lane) { continue }
    zone = @zone_under(i)
    if zone.rails.is_dead {
      if i == to {
        @count(i, zone, :missed_packet)
        @cars[i].remember_packet(blame(zone, @cars[i].lane, :dead_strip), throttle, button)
      }

      continue
    }

    heard = if i == to {
      garbled(sent, zone.rails.noise, edit @cars[i].sparks)
    } else {
      garbled(sent, zone.rails.noise, edit @stray_sparks)
    }

    if i == to and heard != sent {
      @count(i, zone, :garbled_packet)
      @cars[i].remember_packet(blame(zone, @cars[i].lane, :noise), throttle, button)
    }

    if crc_remainder(heard) == 0x55 and heard >> 18 == i {
      @cars[i].throttle = heard / 256 % 512
      @cars[i].button = (heard >> 17) % 2 == 1
      @cars[i].remember_packet(none, throttle, button)
    }
  }
}

// A car's next speed if nothing were in its way, and its real one.
fn World.speeds(self, i: Int) -> (Int, Int) {
  car = @cars[i]
  if not car.is_in(car.lane) { return (0, 0) }
  (target, braking) = if not @zone_under(i).rails.is_dead {
    (car.specs.top_speed * car.throttle / 511, car.specs.braking)
  } else {
    (if car.state is :pushed { 2_500_000 } else { 0 }, 50_000)
  }

  unblocked = target.clamp(car.speed - braking, car.speed + car.specs.acceleration)
  (gap, _) = @ahead(car.lane, car.nose) else panic("it's in its lane")
  (unblocked, min(unblocked, gap))
}

// Deals with everything that a car has just driven over.
fn World.follow_path(edit self, i: Int, is_bumped: Bool) {
  lane = @cars[i].lane
  speed = @cars[i].speed
  from = (@cars[i].nose - speed).floor_mod(@length(lane))
  first = @zone_at(lane, from)
  if is_bumped { @count(i, @zone(lane, first), :bumped) }

  var number = first
  while @zone(lane, number).start <= from + speed {
    zone = @zone(lane, number)
    if number > first and not @enter(i, zone, from + speed - zone.start) {
      return @skid(i, number, from + speed, :swiped)
    }

    if speed > slide_speed(@cars[i], zone) { return @skid(i, number, from + speed, :slid_off) }
    number += 1
  }

  zone = @zone_under(i)
  if not zone.rails.is_dead {
    @cars[i].state = :racing
  } else if speed == 0 and @cars[i].state is :racing {
    @count(i, zone, :stalled)
    @call_marshal(i, blame(zone, @cars[i].lane, :dead_strip))
    @cars[i].state = :stalled_until(@now + @marshal_ticks)
  }
}

// Returns false if the car is switched into the side of another.
fn World.enter(edit self, i: Int, zone: Zone, overshoot: Int) -> Bool {
  lane = @cars[i].lane
  if leaves_lane(zone, lane) and zone.is_past_fork {
    is_thrown = @flaps[zone.piece].is_thrown
    if @cars[i].request == (not is_thrown) { @count(i, zone, :misrouted) }
    nose = @abreast(i)
    if is_thrown and not @fits(1 - lane, nose, 0, 0) { return false }
    @cars[i].request = none
    if not is_thrown { return true }
    @cars[i].events.push(:left_lane(blame(zone, lane, :lane_change)))
    @cars[i].nose = nose
    @cars[i].lane = 1 - lane
    return true
  }

  edit car = @cars[i]
  if leaves_lane(zone, lane) {
    car.events.push(:sensor)
    car.request = car.button
    @flaps[zone.piece].request = car.button
    @flaps[zone.piece].age = 0
  } else if zone.shape is :curve(_) {
    car.early = car.mistakes.between(-car.specs.driver.wobble, car.specs.driver.wobble)
  } else if zone.shape is :checkpoint {
    car.checkpoints.push(zone.piece)
  } else if zone.shape is :start_line {
    var needed = @zones[0].filter(other => other.shape is :checkpoint).map(other => other.piece)
    for piece in car.checkpoints {
      if needed.first() == piece { _ = needed.remove(0) }
    }

    end = @now * 5000 - overshoot * 5000 / car.speed
    if needed.is_empty() and car.lap_start is some(start) {
      car.laps.push(Lap { end, time: end - start })
    }

    car.lap_start = end
    car.checkpoints.clear()
  }

  true
}

fn World.skid(edit self, i: Int, from_zone: Int, nose: Int, cause: Trouble) {
  lane = @cars[i].lane
  here = @zone(lane, from_zone)
  @count(i, here, cause)
  charge = if cause is :swiped { @cars[i].why_it_swiped(here) } else { @cars[i].why_it_slid(here) }
  @call_marshal(i, charge)
  @cars[i].events.clear()
  rest = nose + @cars[i].speed * @cars[i].speed / 500_000
  @go_unseen(i, from_zone, rest)
  @cars[i].request = none
  @cars[i].last_move = @now + @cars[i].speed / 250_000
  @cars[i].state = :off_until(@cars[i].last_move + @marshal_ticks)
}

fn World.go_unseen(edit self, i: Int, from_zone: Int, to: Int) {
  lane = @cars[i].lane
  var number = from_zone + 1
  while @zone(lane, number).start <= to {
    zone = @zone(lane, number)
    if zone.start == zone.end { @count(i, zone, :uncounted) }
    number += 1
  }

  @cars[i].nose = to % @length(lane)
}

// The nearest room is where the car lies, or else just in front of another.
fn World.carry(edit self, i: Int) {
  (lane, nose) = (@cars[i].lane, @cars[i].nose)
  var ways: List<Int> = [0]
  for other in @cars {
    ways.push((other.nose + car_length - nose).floor_mod(@length(lane)))
  }

  way = ways.filter(way => @fits(lane, nose + way, 0, 0)).min() else return
  @go_unseen(i, @zone_at(lane, nose), nose + way)
  if way > 0 { @cars[i].last_move = @now }
}

fn World.marshal(edit self, i: Int) {
  if @cars[i].state is :stalled_until(due) and @now >= due { @cars[i].state = :pushed }
  :off_until(due) = @cars[i].state else return
  if @now >= due + 2000 { @carry(i) }
  clearance = if @now < due + 400 { 1000 * mm } else { 0 }
  if @now >= due and @fits(@cars[i].lane, @cars[i].nose, clearance, 0) {
    @cars[i].speed = 0
    @cars[i].state = if @zone_under(i).rails.is_dead { :pushed } else { :racing }
  }
}
