// Watches races for broken rules, first directly and then through the steward in steward.tests.
// These tests look for the harm itself, and don't share the plain version's idea of a race.
import ./comparison { compare_with_plain, run_unpacked }
import ./layout { Rails }
import ./report
import ./samples { Draws, Family, club, crowded_layout, jammed, odd_layout, random_layout, sprung }
import ./steward { Scene, Sighting, Steward, Totals, Wreck }

fn Race.lane_of(self, address: Address) -> Side? {
  if @cars[address].status is :off_track(_) { none } else { @cars[address].side }
}

// How far the second car's nose is ahead of the first's.
fn Race.lead_of(self, first: Address, second: Address) -> Int {
  (@nose_of(second) - @nose_of(first)).floor_mod(@rings[Int(@cars[first].side)].length)
}

// Shows `check` the race before and after each tick.
fn watch(seed: Int, check: fn(Race, Race)) {
  var race = Race(random_layout(seed), Settings { ticks: 0, marshal_ticks: 40, seed })
  for _ in 0..1000 {
    before = copy race
    race.step()
    check(before, race)
  }
}

test "cars never overlap or pass through each other in one lane" (seed: Int) {
  watch(seed, (before, after) => {
    for a in 0..after.cars.size {
      lane = after.lane_of(a) else continue
      expect after.rings[Int(lane)].members.includes(a)
      next = after.rings[Int(lane)].ahead[a]
      expect after.lane_of(next) == lane
      for b in 0..after.cars.size {
        if b == a or after.lane_of(b) != lane { continue }
        expect after.lead_of(a, b) >= after.lead_of(a, next) >= 150 * millimeter
        if before.lane_of(a) == lane and before.lane_of(b) == lane {
          expect after.lead_of(a, b) == before.lead_of(a, b) + after.speed_of(b) - after.speed_of(a)
        }
      }
    }
  })
}

test "a flap never moves beneath a car" (seed: Int) {
  pieces = random_layout(seed).pieces
  switch_pieces =
    List.filled_by(pieces.size, i => i).filter(i => pieces[i].shape is :switch_to(_, _))
  watch(seed, (before, after) => {
    for index, piece in switch_pieces {
      if before.switches[index].is_thrown == after.switches[index].is_thrown { continue }
      for car in 0..after.cars.size {
        lane = after.lane_of(car) else continue
        nose = after.nose_of(car) - pieces[..piece].sum(earlier => earlier.shape.length(lane))
        expect nose < 100 * millimeter or nose - 150 * millimeter >= 150 * millimeter
      }
    }
  })
}

test "a car's command changes only in its turn, on live rails, and to its driver's" (seed: Int) {
  watch(seed, (before, after) => {
    for car in 0..after.cars.size {
      command = after.cars[car].decoder.command
      if command == before.cars[car].decoder.command { continue }
      var asked = copy before
      asked.cars[car].catch_up(before.track, before.nose_of(car))
      expect car == before.polled() and not asked.stretch_of(car).rails.is_dead
      motion = before.glides[car].at(before.now)
      wish = asked.ask_driver(car, before.now, motion)
      throttle = asked.cars[car].driver.throttle_for(wish.square)
      is_changing_lane = asked.presses_button(car, before.now, wish, throttle, motion)
      expect command == Command { throttle, is_changing_lane }
    }
  })
}

test "a packet that's skipped would have changed nothing" (seed: Int) {
  set_time_limit(120s)
  var race = Race(club(1 + seed.floor_mod(8), seed), Settings { ticks: 0, marshal_ticks: 40, seed })
  var skipped = 0
  for _ in 0..4000 {
    address = race.polled()
    if race.now + 1 < race.cars[address].calm_until and race.lane_of(address) is not none {
      skipped += 1
      nose = race.nose_of(address)
      race.cars[address].catch_up(race.track, nose)
      wish = race.ask_driver(address, race.now, race.glides[address].at(race.now))
      car = race.cars[address]
      expect car.driver.throttle_for(wish.square) == car.decoder.command.throttle
      expect race.stretch_of(address).rails == Rails {}
    }

    race.step()
  }

  expect skipped > 100
}

// Whether no lap is quicker than the shortest way round at the car's top speed.
fn has_no_shortcut(seed: Int) -> Bool {
  plan = random_layout(seed)
  shortest = plan.pieces.sum(piece => min(piece.shape.length(:left), piece.shape.length(:right)))
  cars = run_unpacked(plan, Settings { ticks: 10_000, marshal_ticks: 0, seed }).cars
  for address, car in cars {
    // Each end of a lap is rounded to a microsecond.
    quickest = shortest * tick_microseconds / plan.cars[address].top_speed - 1
    if car.laps.any(lap => lap.time < quickest) { return false }
  }

  true
}

test "no lap is impossibly quick" (seed: Int) { expect has_no_shortcut(seed) }
test "a skid isn't a shortcut, even if the marshal takes no time" { expect has_no_shortcut(2054) }

test "on sound rails, drivers who keep their lanes and make no mistakes stay on" (seed: Int) {
  var plan = random_layout(seed)
  for edit piece in plan.pieces { piece.rails = [Rails {}; 2] }
  for edit car in plan.cars {
    car.driver = layout.Habits { ..car.driver, nerve: 100_000, wobble: 0, lanes: :keep }
  }

  outcome = run_unpacked(plan, Settings { ticks: 10_000, marshal_ticks: 0, seed })
  expect outcome.cars.all(car => car.troubles.count(:slid_off) == 0)
}

// What can be seen of a race from the trackside. `noses` has where the cars were a tick before.
fn Race.scene(self, noses: [Int]) -> Scene {
  cars = List.filled_by(@cars.size, address => {
    car = @cars[address]
    Sighting {
      lane: @lane_of(address),
      nose: @nose_of(address),
      travel: if @lane_of(address) is none {
        @way_to_crash(address, noses[address])
      } else {
        @speed_of(address)
      },
      is_changing_lane: car.decoder.command.is_changing_lane,
      lap_count: car.counter.laps.size,
      last_lap: car.counter.laps.last,
      bumps: car.troubles.count(:bumped),
      wreck: match car.status {
        :off_track(stops_at) => Wreck { side: car.side, stops_at }
        else => none
      },
    }
  })

  Scene { tick: @now, cars, flaps: @switches.map(switch => switch.is_thrown) }
}

// How far a car went from `nose` to the stretch where it came off.
fn Race.way_to_crash(self, address: Address, nose: Int) -> Int {
  stretch = @stretch_of(address)
  if stretch.start <= nose < stretch.end() { return 0 }
  (stretch.start - nose).floor_mod(@rings[Int(@cars[address].side)].length)
}

// The marshals have to take a tick at least, or a car could come off and be put back unseen.
fn stewarded(plan: layout.Layout, settings: Settings) -> Totals {
  var race = Race(plan, settings), noses = List.filled(plan.cars.size, 0)
  var steward = Steward(plan, settings.marshal_ticks, race.scene(noses))
  for _ in 0..settings.ticks {
    for address, edit nose in noses { nose = race.nose_of(address) }
    race.step()
    steward.watch(race.scene(noses))
  }

  steward.totals
}

test "a steward sees no rule broken in a random race" (draws: Draws) {
  set_time_limit(120s)
  family = each(Family.all)
  ticks = family.steward_ticks else return
  for (seed, marshal_ticks) in draws[..family.races] {
    settings = Settings { ticks, marshal_ticks: 1 + Int(marshal_ticks), seed }
    expect stewarded(family.layout(seed), settings) succeeds
  }
}

// Few random races fill a lane, so those that do are also compared with the plain version.
test "on crowded circuits, cars are carried, and some have to wait for room" {
  set_time_limit(120s)
  var with_carries = 0, with_waits = 0
  for seed in 0..70 {
    (plan, settings) = (crowded_layout(seed), Settings { ticks: 12_000, marshal_ticks: 200, seed })
    seen = stewarded(plan, settings)
    if seen.carries == 0 { continue }
    with_carries += 1
    if seen.waits_for_room == 0 { continue }
    with_waits += 1
    _ = compare_with_plain(plan, settings)
  }

  expect with_carries >= 15 and with_waits >= 3
}

test "a steward sees no rule broken by a full field with springs, in five minutes" {
  set_time_limit(120s)
  plan = sprung(each(club(64, 1), jammed()), 1)
  seen = stewarded(plan, Settings { ticks: 60_000, marshal_ticks: 600, seed: 1 })
  expect seen.lapsed_requests > 50 and seen.held_flaps > 50
}

test "the races that a steward watches have laps that count, laps that don't, and bumps" {
  set_time_limit(120s)
  seen = List.filled_by(30, seed => stewarded(random_layout(seed), Settings {
    ticks: 4000,
    marshal_ticks: 20,
    seed,
  }))

  expect seen.sum(totals => totals.laps) > 100 and seen.sum(totals => totals.spoiled_laps) > 10
  expect seen.sum(totals => totals.bumps) > 10
}

test "a steward sees no rule broken by a full field on the club circuit, in five minutes" {
  set_time_limit(120s)
  seen = stewarded(club(64, 1), Settings { ticks: 60_000, marshal_ticks: 600, seed: 1 })
  expect seen.laps > 64 and seen.flap_moves > 50 and seen.held_flaps > 0
}

test "a steward sees no rule broken by a full field in five minutes of long jams" {
  set_time_limit(120s)
  seen = stewarded(jammed(), Settings { ticks: 60_000, marshal_ticks: 3000, seed: 1 })
  expect seen.laps > 10
    and seen.longest_jam > 2000
    and seen.flap_moves > 10
    and seen.held_flaps > 1000
}

// The names on the report's line of stuck cars, if it has one.
fn named_as_stuck(plan: layout.Layout, settings: Settings) -> Text? {
  text = report.text(plan, run(plan, settings), 1)
  line = try text.lines().first_where(line => line.starts_with("STUCK"))
  "{try line.cut_text(": ").1}"
}

// Ends the race on each side of every tick in which the steward sees a car get stuck or get free.
// Returns the number of those ticks.
fn check_stuck_cars(plan: layout.Layout, settings: Settings) -> Int {
  changes = stewarded(plan, settings).stuck
  for index, (first, cars) in changes {
    last = (changes.get(index + 1)?.0 else (settings.ticks + 1)) - 1
    names = cars.map(address => plan.cars[address].name).join(", ")
    for ticks in [first, last] {
      expect named_as_stuck(plan, Settings { ..settings, ticks })
        == if cars.is_empty() { none } else { names }
    }
  }

  changes.size - 1
}

test "the report names every stuck car, and no other" (seed: Int, marshal_ticks: u8) {
  set_time_limit(120s)
  plan = match seed.floor_mod(4) {
    0 => odd_layout(seed)
    1 => random_layout(seed)
    else => crowded_layout(seed)
  }

  _ = check_stuck_cars(plan, Settings {
    ticks: 12_000,
    marshal_ticks: 1 + Int(marshal_ticks),
    seed,
  })
}

// In 45, a car's last move is a skid beside a full lane.
test "on crowded circuits, cars get stuck, and are named from the right tick" {
  set_time_limit(120s)
  changes = List.filled_by(50, seed => {
    check_stuck_cars(crowded_layout(seed), Settings { ticks: 12_000, marshal_ticks: 200, seed })
  })

  expect changes.count(count => count > 0) >= 5 and changes[45] > 0
}

// The lane is 6 m long, so the car does exactly 11 laps in 33 s.
test "a car that laps back to the very same place isn't stuck" {
  plan = layout.parse("straight 6000\ndriver a\ncar x a speed=2")
  expect named_as_stuck(plan, Settings { ticks: 8000, marshal_ticks: 600, seed: 1 }) is none
}

// It never crosses the line in its slot but at the start, and lies in one place for most of a lap.
test "a car that skids back to the very same place isn't stuck" {
  plan = layout.parse("""
    straight 2934
    curve left 250 20.34
    driver a nerve=150 wobble=0
    car x a speed=2 accel=100 grip=10
    """)
  for ticks in 8000..9000 by 100 {
    expect named_as_stuck(plan, Settings { ticks, marshal_ticks: 600, seed: 1 }) is none
  }
}
