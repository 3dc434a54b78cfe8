import ./comparison { compare_with_plain, run_unpacked }
import ./layout { Rails }
import ./plain
import ./report
import ./samples { club, crowded_layout, jammed, odd_layout, random_layout, sprung, sprung_layout }
import ./steward { Scene, Sighting, Steward, Totals, Wreck }

const ten_seconds = Settings { ticks: 2000, marshal_ticks: 600, seed: 1 }

fn race_for(seconds: Int, text: Str) -> plain.Outcome {
  run_unpacked(layout.parse(text), Settings { ticks: seconds * 200, marshal_ticks: 600, seed: 1 })
}

fn Race.step(edit self) { @run_until(@now + 1) }
fn Race.polled(self) -> Int { @now % @cycle }
fn Race.nose_of(self, address: Address) -> Int { @glides[address].at(@now).nose }
fn Race.speed_of(self, address: Address) -> Int { @glides[address].at(@now).speed }

// Lifts a car, and puts it down at rest somewhere else in its lane.
fn Race.place(edit self, address: Address, nose_mm: Int) {
  @leave_lane(address)
  if not @put_down(address, nose_mm * millimeter, 0) { panic("the test's cars fit") }
  @plan_disturbed(@polled())
}

test "a car at a steady 2 m/s takes exactly 2.5005 s over 5.001 m" {
  laps =
    race_for(11, "straight 3000\ncheckpoint\nstraight 2001\ndriver a\ncar x a speed=2").cars[0].laps
  expect laps.size == 4 and laps[1..].all(lap => lap.time == 2_500_500)
  expect laps[0].time > 2_500_500  // It was still speeding up at the line.
}

test "a fast car is held up by a slow one in its lane, but not by one in the other" {
  cars = race_for(61, """
    straight 4000
    driver a
    car slow a speed=1
    car free a speed=4
    car stuck a speed=4
    """).cars
  expect cars.map(car => car.laps.size) == [15, 60, 15]
}

test "a fast car that can't brake stops at the tail of a parked one beyond the line" {
  plan = layout.parse("""
    straight 300 noise=100
    straight 3000
    straight 500 dead=left
    driver a headway=0
    car parked a
    car other a
    car fast a speed=20 accel=100 brake=100
    """)
  var race = Race(plan, ten_seconds)
  race.place(0, 200)
  race.place(2, 400)
  for _ in 0..100 { race.step() }
  expect race.nose_of(2) == 50 * millimeter and race.cars[2].troubles.count(:bumped) > 0
}

test "a car that runs into a parked one, and stays there, is bumped once" {
  cars = race_for(45, """
    curve left 500 180
    straight 2000
    curve left 500 180
    straight 1900 noise=100
    straight 100
    driver d wobble=0
    car a d speed=2 accel={each("8", "99.999", "100")}
    car b d speed=2
    car c d speed=2
    """).cars
  expect cars[0].troubles.count(:bumped) == 1
}

// A tight curve between two straights, with a checkpoint 50 mm into it.
fn hairpin(habits: Str) -> Text {
  """
    straight 3000
    curve left 250 14.324
    checkpoint
    curve left 250 20
    straight 3000
    driver a {habits}
    car x a
    """
}

test "a driver at the very limit stays on" {
  car = race_for(60, hairpin("nerve=100 wobble=0")).cars[0]
  expect car.troubles.is_empty() and car.laps.size > 30
}

test "a car that slides off skids past a checkpoint, and its laps don't count" {
  outcome = race_for(60, hairpin("nerve=101 wobble=0"))
  car = outcome.cars[0]
  slides = car.troubles.count(:slid_off)
  expect slides == 13  // A lap has 0.2 s of skidding, 3 s for the marshal, and the driving.
  expect car.laps.is_empty()
  expect outcome.spots[2][0].count(:slid_off) == slides
  expect outcome.spots[3][0].count(:missed_checkpoint) == slides
}

test "a driver who sometimes brakes late sometimes slides off" {
  car = race_for(120, hairpin("nerve=95 wobble=30")).cars[0]
  expect car.troubles.count(:slid_off) > 3 and car.laps.size > 20
}

test "a marshal waits for clear track, and then for any gap" {
  plan = layout.parse("straight 900\ndriver a\ncar x a\ncar y a\ncar z a speed=1")
  var race = Race(plan, Settings { ticks: 0, marshal_ticks: 10, seed: 1 })
  race.come_off(0, :slid_off)
  while race.cars[0].status is not :racing { race.step() }

  // The lane is too short ever to have a clear meter, and a car passes in 60 ticks.
  expect 410 <= race.now <= 470
}

test "a dead strip before a curve keeps a careful driver from braking, in that lane alone" {
  outcome = race_for(60, """
    straight 3000
    straight 800 dead=right
    curve left 250 180
    straight 1000
    driver a nerve=95 wobble=0
    car x a
    car y a
    """)
  expect outcome.cars[0].troubles.is_empty()
  expect outcome.spots[2][1].count(:missed_packet) > 100
  expect outcome.spots[3][1].count(:slid_off) > 10
}

test "a slow car stalls on a long dead strip, and is pushed to its end past a checkpoint" {
  outcome = race_for(60, """
    straight 1000
    straight 500 dead=both
    checkpoint
    straight 500 dead=both
    straight 1000
    driver a
    car x a speed=1
    """)

  // A lap has 2 s of driving, 0.5 s of coasting, 3 s of waiting and 1.5 s of pushing.
  car = outcome.cars[0]
  expect car.laps.size == 8 and car.laps.all(lap => 7_000_000 < lap.time < 7_100_000)
  expect car.troubles.count(:stalled) == 9 and outcome.spots[2][0].count(:stalled) == 9
}

test "a car that never gets an intact packet never moves" {
  plan = layout.parse("straight 900 noise=100\ndriver a\ncar x a\ncar y a")
  var race = Race(plan, Settings { ticks: 0, marshal_ticks: 0, seed: 1 })
  for _ in 0..20_000 { race.step() }
  for address in 0..2 {
    expect race.nose_of(address) == 850 * millimeter
    expect race.cars[address].troubles.count(:garbled_packet) == 10_000
  }
}

test "noise garbles its share of packets" {
  garbled = race_for(50, "straight 900 noise=25\ndriver a\ncar x a").cars[0].troubles
  expect 2350 < garbled.count(:garbled_packet) < 2650
}

fn with_switches(cars: Str) -> Text {
  "straight 3000\nswitch right\nstraight 3000\ncheckpoint\nswitch left\nstraight 3300\n{cars}"
}

test "a driver who passes gets by slow cars, and one who keeps a lane doesn't" {
  laps = ["pass", "keep"].map(habit => {
    race_for(101, with_switches("""
      driver steady lanes=keep
      driver quick lanes={habit}
      car slow steady speed=1
      car other steady speed=3
      car fast quick speed=3
      """)).cars[2].laps.size
  })

  expect laps[0] >= 25 and laps[1] == 10
}

test "a driver heads for a favorite lane and stays there" {
  var race = Race(layout.parse(with_switches("driver a lanes=right\ncar x a")), ten_seconds)
  var sides = List<Side>()
  for _ in 0..ten_seconds.ticks {
    race.step()
    sides.push(race.cars[0].side)
  }

  sides.dedup()
  expect sides == [:left, :right]
}

// It may be put back and reach a sensor, or slide off again, without hearing another packet.
test "a car that slides off far from any sensor has been told of the lane change button" {
  plan = layout.parse("straight 3000\ncurve left 250 90\ndriver a nerve=150 lanes=weave\ncar x a")
  var race = Race(plan, ten_seconds)
  while race.cars[0].status is :racing { race.step() }
  expect race.cars[0].decoder.command.is_changing_lane
}

// Races cars from a standing start at the given millimeters, until they're past the first switch.
fn past_first_switch(cars: Str, noses_mm: [Int]) -> Race {
  drivers = "driver straight lanes=keep headway=0\ndriver weaver lanes=weave headway=0"
  var race = Race(layout.parse(with_switches("{drivers}\n{cars}")), ten_seconds)
  for address, nose in noses_mm { race.place(address, nose) }
  for _ in 0..400 { race.step() }
  race
}

test "a car on another's tail is dragged across with it, since the flap can't move back" {
  cars = "car a weaver speed=1\ncar b straight speed=1\ncar c straight"
  race = past_first_switch(cars, [2500, 0, 2300])
  expect race.cars[0].side == :right and race.cars[2].side == :right
  expect race.cars.map(car => car.troubles.count(:misrouted)) == [0, 0, 1]
}

test "a car that's switched into the side of another comes off" {
  race = past_first_switch("car a weaver speed=1\ncar b straight speed=1", [2500, 2450])
  expect race.cars[0].status is :off_track(_) and race.spots[2][0].count(:swiped) == 1
  expect race.cars[1].troubles.is_empty()
}

test "a driver who looks doesn't ask for a lane with a car alongside" {
  cars = "driver looker lanes=right\ncar a looker speed=1\ncar b straight speed=1"
  race = past_first_switch(cars, [2500, 2450])
  expect race.cars[0].side == :left and race.cars[0].troubles.is_empty()
}

// The ticks in which each flap moves, in five seconds from a standing start at the given
// millimeters. At 1 m/s, a car that starts at 500 mm reaches a sensor at 1 m in tick 101.
fn flap_moves(text: Str, noses_mm: [Int]) -> List<List<Int>> {
  var race = Race(layout.parse(text), ten_seconds)
  for address, nose in noses_mm { race.place(address, nose) }
  var moves = List.filled(race.switches.size, List<Int>())
  for _ in 0..1000 {
    before = copy race.switches
    race.step()
    for index, switch in race.switches {
      if switch.is_thrown != before[index].is_thrown { moves[index].push(race.now) }
    }
  }

  moves
}

// A switch at 1 m, and a car at 1 m/s for each habit. The cars take the left and right lanes in
// turn.
fn sprung_switch(spring_ms: Int, habits: Str) -> Text {
  var text = "straight 1000\nswitch right spring={spring_ms}\nstraight 9000"
  for number, habit in habits.words().list() {
    text.add("\ndriver {number} lanes={habit} headway=0")
    text.add("\ncar {number} {number} speed=1 accel=100")
  }

  text
}

// The car reaches the flap 20 ticks after the sensor, and is clear of it after 60.
test "a flap springs back with no other car to ask, but not from beneath this one" {
  (spring_ms, back) = each((5, 102), (95, 120), (100, 161), (300, 161), (305, 162), (4000, 901))
  expect flap_moves(sprung_switch(spring_ms, "weave"), [500]) == [[101, back]]
}

// The car is stalled from about tick 270 to tick 870.
test "a flap springs back while nothing else moves" {
  text =
    sprung_switch(2000, "weave").replace("straight 9000", "straight 400 dead=both\nstraight 9000")
  expect flap_moves(text, [500]) == [[101, 501]]
}

// The second car in the left lane reaches the sensor in tick 201.
fn moves_with_follower(spring_ms: Int, habit: Str) -> List<Int> {
  flap_moves(sprung_switch(spring_ms, "weave keep {habit}"), [500, 3000, 10])[0]
}

test moves_with_follower {
  495, "weave"  => [101, 200, 201, 300]
  500, "weave"  => [101, 301]
  1000, "weave" => [101, 401]
  1000, "keep"  => [101, 201]
}

// The car in the right lane is over the flap from before tick 101, and is clear in tick 112.
test "a request that runs out while the flap is held never throws it" {
  expect flap_moves(sprung_switch(55, "weave keep"), [500, 750])[0].is_empty()
  expect flap_moves(sprung_switch(60, "weave keep"), [500, 750]) == [[112, 113]]
}

test "each switch keeps its own time" {
  text =
    sprung_switch(2000, "weave").replace("straight 9000", "switch left spring=500\nstraight 9000")
  expect flap_moves(text, [500]) == [[101, 501], [171, 271]]
}

// The curve is 52 mm long and the skid 50 mm, so a slide that came a tick late would cost the lap.
test "a car that's too fast slides off in the tick in which its nose just touches the curve" {
  car = race_for(6, """
    straight 502.5
    curve left 600 5.4
    checkpoint
    straight 1000
    driver a nerve=150
    car x a speed=1 accel=100 grip=1
    """).cars[0]
  expect car.troubles.count(:slid_off) == 2 and car.laps.size == 1
}

// The tests below watch for the harm itself, and don't share the plain version's idea of a race.

fn Race.lane_of(self, address: Address) -> Side? {
  if @cars[address].status is :off_track(_) { none } else { @cars[address].side }
}

// How far the second car's nose is ahead of the first's.
fn Race.lead_of(self, first: Address, second: Address) -> Int {
  (@nose_of(second) - @nose_of(first)).floor_mod(@rings[Int(@cars[first].side)].length)
}

// Shows `check` the race before and after each tick.
fn watch(seed: Int, check: fn(Race, Race)) {
  var race = Race(random_layout(seed), Settings { ticks: 0, marshal_ticks: 40, seed })
  for _ in 0..1000 {
    before = copy race
    race.step()
    check(before, race)
  }
}

test "cars never overlap or pass through each other in one lane" (seed: Int) {
  watch(seed, (before, after) => {
    for a in 0..after.cars.size {
      lane = after.lane_of(a) else continue
      expect after.rings[Int(lane)].members.includes(a)
      next = after.rings[Int(lane)].ahead[a]
      expect after.lane_of(next) == lane
      for b in 0..after.cars.size {
        if b == a or after.lane_of(b) != lane { continue }
        expect after.lead_of(a, b) >= after.lead_of(a, next) >= 150 * millimeter
        if before.lane_of(a) == lane and before.lane_of(b) == lane {
          expect after.lead_of(a, b) == before.lead_of(a, b) + after.speed_of(b) - after.speed_of(a)
        }
      }
    }
  })
}

test "a flap never moves beneath a car" (seed: Int) {
  pieces = random_layout(seed).pieces
  switch_pieces =
    List.filled_by(pieces.size, i => i).filter(i => pieces[i].shape is :switch_to(_, _))
  watch(seed, (before, after) => {
    for index, piece in switch_pieces {
      if before.switches[index].is_thrown == after.switches[index].is_thrown { continue }
      for car in 0..after.cars.size {
        lane = after.lane_of(car) else continue
        nose = after.nose_of(car) - pieces[..piece].sum(earlier => earlier.shape.length(lane))
        expect nose < 100 * millimeter or nose - 150 * millimeter >= 150 * millimeter
      }
    }
  })
}

// What can be seen of a race from the trackside. `noses` has where the cars were a tick before.
fn Race.scene(self, noses: [Int]) -> Scene {
  cars = List.filled_by(@cars.size, address => {
    car = @cars[address]
    Sighting {
      lane: @lane_of(address),
      nose: @nose_of(address),
      travel: if @lane_of(address) is none {
        @way_to_crash(address, noses[address])
      } else {
        @speed_of(address)
      },
      is_changing_lane: car.decoder.command.is_changing_lane,
      lap_count: car.counter.laps.size,
      last_lap: car.counter.laps.last,
      bumps: car.troubles.count(:bumped),
      wreck: match car.status {
        :off_track(reached_at) => Wreck { side: car.side, reached_at }
        else => none
      },
    }
  })

  Scene { tick: @now, cars, flaps: @switches.map(switch => switch.is_thrown) }
}

// How far a car went from `nose` to the stretch where it came off.
fn Race.way_to_crash(self, address: Address, nose: Int) -> Int {
  stretch = @stretch_of(address)
  if stretch.start <= nose < stretch.end() { return 0 }
  (stretch.start - nose).floor_mod(@rings[Int(@cars[address].side)].length)
}

// The marshals have to take a tick at least, or a car could come off and be put back unseen.
fn stewarded(plan: layout.Layout, settings: Settings) -> Totals {
  var race = Race(plan, settings), noses = List.filled(plan.cars.size, 0)
  var steward = Steward(plan, settings.marshal_ticks, race.scene(noses))
  for _ in 0..settings.ticks {
    for address, edit nose in noses { nose = race.nose_of(address) }
    race.step()
    steward.watch(race.scene(noses))
  }

  steward.totals
}

test "a steward sees no rule broken in a race of up to 64 cars" (seed: Int, marshal_ticks: u8) {
  set_time_limit(120s)
  plan = random_layout(seed, [4, 16, 64][seed.floor_mod(3)])
  expect stewarded(plan, Settings {
    ticks: 3000,
    marshal_ticks: 1 + Int(marshal_ticks),
    seed,
  }) succeeds
}

test "a steward sees no rule broken on an odd layout" (seed: Int, marshal_ticks: u8) {
  set_time_limit(120s)
  settings = Settings { ticks: 3000, marshal_ticks: 1 + Int(marshal_ticks), seed }
  expect stewarded(odd_layout(seed), settings) succeeds
}

test "a steward sees no rule broken in a race with springs" (seed: Int, marshal_ticks: u8) {
  set_time_limit(120s)
  settings = Settings { ticks: 3000, marshal_ticks: 1 + Int(marshal_ticks), seed }
  expect stewarded(sprung_layout(seed), settings) succeeds
}

test "a steward sees no rule broken in a minute on a crowded circuit" (
  seed: Int,
  marshal_ticks: u8,
) {
  set_time_limit(120s)
  settings = Settings { ticks: 12_000, marshal_ticks: 1 + Int(marshal_ticks), seed }
  expect stewarded(crowded_layout(seed), settings) succeeds
}

// Few random races fill a lane, so those that do are also compared with the plain version.
test "on crowded circuits, cars are carried, and some have to wait for room" {
  set_time_limit(120s)
  var with_carries = 0, with_waits = 0
  for seed in 0..70 {
    (plan, settings) = (crowded_layout(seed), Settings { ticks: 12_000, marshal_ticks: 200, seed })
    seen = stewarded(plan, settings)
    if seen.carries == 0 { continue }
    with_carries += 1
    if seen.waits_for_room == 0 { continue }
    with_waits += 1
    _ = compare_with_plain(plan, settings)
  }

  expect with_carries >= 15 and with_waits >= 3
}

test "a steward sees no rule broken by a full field with springs, in five minutes" {
  set_time_limit(120s)
  plan = sprung(each(club(64, 1), jammed()), 1)
  seen = stewarded(plan, Settings { ticks: 60_000, marshal_ticks: 600, seed: 1 })
  expect seen.lapsed_requests > 50 and seen.held_flaps > 50
}

test "the races that a steward watches have laps that count, laps that don't, and bumps" {
  set_time_limit(120s)
  seen = List.filled_by(30, seed => stewarded(random_layout(seed), Settings {
    ticks: 4000,
    marshal_ticks: 20,
    seed,
  }))

  expect seen.sum(totals => totals.laps) > 100 and seen.sum(totals => totals.spoiled_laps) > 10
  expect seen.sum(totals => totals.bumps) > 10
}

test "a steward sees no rule broken by a full field on the club circuit, in five minutes" {
  set_time_limit(120s)
  seen = stewarded(club(64, 1), Settings { ticks: 60_000, marshal_ticks: 600, seed: 1 })
  expect seen.laps > 64 and seen.flap_moves > 50 and seen.held_flaps > 0
}

test "a steward sees no rule broken by a full field in five minutes of long jams" {
  set_time_limit(120s)
  seen = stewarded(jammed(), Settings { ticks: 60_000, marshal_ticks: 3000, seed: 1 })
  expect seen.laps > 10
    and seen.longest_jam > 2000
    and seen.flap_moves > 10
    and seen.held_flaps > 1000
}

// The names on the report's line of stuck cars, if it has one.
fn named_as_stuck(plan: layout.Layout, settings: Settings) -> Text? {
  text = report.text(plan, run(plan, settings), 1)
  line = try text.lines().first_where(line => line.starts_with("STUCK"))
  "{try line.cut_text(": ").1}"
}

// Ends the race on each side of every tick in which the steward sees a car get stuck or get free.
// Returns the number of those ticks.
fn check_stuck_cars(plan: layout.Layout, settings: Settings) -> Int {
  changes = stewarded(plan, settings).stuck
  for index, (first, cars) in changes {
    last = (changes.get(index + 1)?.0 else (settings.ticks + 1)) - 1
    names = cars.map(address => plan.cars[address].name).join(", ")
    for ticks in [first, last] {
      expect named_as_stuck(plan, Settings { ..settings, ticks })
        == if cars.is_empty() { none } else { names }
    }
  }

  changes.size - 1
}

test "the report names every stuck car, and no other" (seed: Int, marshal_ticks: u8) {
  set_time_limit(120s)
  plan = match seed.floor_mod(4) {
    0 => odd_layout(seed)
    1 => random_layout(seed)
    else => crowded_layout(seed)
  }

  _ = check_stuck_cars(plan, Settings {
    ticks: 12_000,
    marshal_ticks: 1 + Int(marshal_ticks),
    seed,
  })
}

// In 45, a car's last move is a skid beside a full lane.
test "on crowded circuits, cars get stuck, and are named from the right tick" {
  set_time_limit(120s)
  changes = List.filled_by(50, seed => {
    check_stuck_cars(crowded_layout(seed), Settings { ticks: 12_000, marshal_ticks: 200, seed })
  })

  expect changes.count(count => count > 0) >= 5 and changes[45] > 0
}

// The lane is 6 m long, so the car does exactly 11 laps in 33 s.
test "a car that laps back to the very same place isn't stuck" {
  plan = layout.parse("straight 6000\ndriver a\ncar x a speed=2")
  expect named_as_stuck(plan, Settings { ticks: 8000, marshal_ticks: 600, seed: 1 }) is none
}

// It never crosses the line in its slot but at the start, and lies in one place for most of a lap.
test "a car that skids back to the very same place isn't stuck" {
  plan = layout.parse("""
    straight 2934
    curve left 250 20.34
    driver a nerve=150 wobble=0
    car x a speed=2 accel=100 grip=10
    """)
  for ticks in 8000..9000 by 100 {
    expect named_as_stuck(plan, Settings { ticks, marshal_ticks: 600, seed: 1 }) is none
  }
}

test "a car's command changes only in its turn, on live rails, and to its driver's" (seed: Int) {
  watch(seed, (before, after) => {
    for car in 0..after.cars.size {
      command = after.cars[car].decoder.command
      if command == before.cars[car].decoder.command { continue }
      var asked = copy before
      asked.cars[car].catch_up(before.track, before.nose_of(car))
      expect car == before.polled() and not asked.stretch_of(car).rails.is_dead
      motion = before.glides[car].at(before.now)
      wish = asked.ask_driver(car, before.now, motion)
      throttle = asked.cars[car].driver.throttle_for(wish.square)
      is_changing_lane = asked.presses_button(car, before.now, wish, throttle, motion)
      expect command == Command { throttle, is_changing_lane }
    }
  })
}

test "a packet that's skipped would have changed nothing" (seed: Int) {
  set_time_limit(120s)
  var race = Race(club(1 + seed.floor_mod(8), seed), Settings { ticks: 0, marshal_ticks: 40, seed })
  var skipped = 0
  for _ in 0..4000 {
    address = race.polled()
    if race.now + 1 < race.cars[address].calm_until and race.lane_of(address) is not none {
      skipped += 1
      nose = race.nose_of(address)
      race.cars[address].catch_up(race.track, nose)
      wish = race.ask_driver(address, race.now, race.glides[address].at(race.now))
      car = race.cars[address]
      expect car.driver.throttle_for(wish.square) == car.decoder.command.throttle
      expect race.stretch_of(address).rails == Rails {}
    }

    race.step()
  }

  expect skipped > 100
}

// Whether no lap is quicker than the shortest way round at the car's top speed.
fn has_no_shortcut(seed: Int) -> Bool {
  plan = random_layout(seed)
  shortest = plan.pieces.sum(piece => min(piece.shape.length(:left), piece.shape.length(:right)))
  cars = run_unpacked(plan, Settings { ticks: 10_000, marshal_ticks: 0, seed }).cars
  for address, car in cars {
    // Each end of a lap is rounded to a microsecond.
    quickest = shortest * tick_microseconds / plan.cars[address].top_speed - 1
    if car.laps.any(lap => lap.time < quickest) { return false }
  }

  true
}

test "no lap is impossibly quick" (seed: Int) { expect has_no_shortcut(seed) }
test "a skid isn't a shortcut, even if the marshal takes no time" { expect has_no_shortcut(2054) }

test "on sound rails, drivers who keep their lanes and make no mistakes stay on" (seed: Int) {
  var plan = random_layout(seed)
  for edit piece in plan.pieces { piece.rails = [Rails {}; 2] }
  for edit car in plan.cars {
    car.driver = layout.Habits { ..car.driver, nerve: 100_000, wobble: 0, lanes: :keep }
  }

  outcome = run_unpacked(plan, Settings { ticks: 10_000, marshal_ticks: 0, seed })
  expect outcome.cars.all(car => car.troubles.count(:slid_off) == 0)
}
