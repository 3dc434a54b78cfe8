// Single scenes. Whole races are compared in comparison.tests, and watched in rules.tests.
import ./comparison { run_unpacked }
import ./plain

const ten_seconds = Settings { ticks: 2000, marshal_ticks: 600, seed: 1 }

fn race_for(seconds: Int, text: Str) -> plain.Outcome {
  run_unpacked(layout.parse(text), Settings { ticks: seconds * 200, marshal_ticks: 600, seed: 1 })
}

fn Race.step(edit self) { @run_until(@now + 1) }
fn Race.polled(self) -> Int { @now % @cycle }
fn Race.nose_of(self, address: Address) -> Int { @glides[address].at(@now).nose }
fn Race.speed_of(self, address: Address) -> Int { @glides[address].at(@now).speed }

// Lifts a car, and puts it down at rest somewhere else in its lane.
fn Race.place(edit self, address: Address, nose_mm: Int) {
  @leave_lane(address)
  if not @put_down(address, nose_mm * millimeter, 0) { panic("the test's cars fit") }
  @plan_disturbed(@polled())
}

test "a car at a steady 2 m/s takes exactly 2.5005 s over 5.001 m" {
  laps =
    race_for(11, "straight 3000\ncheckpoint\nstraight 2001\ndriver a\ncar x a speed=2").cars[0].laps
  expect laps.size == 4 and laps[1..].all(lap => lap.time == 2_500_500)
  expect laps[0].time > 2_500_500  // It was still speeding up at the line.
}

test "a fast car is held up by a slow one in its lane, but not by one in the other" {
  cars = race_for(61, """
    straight 4000
    driver a
    car slow a speed=1
    car free a speed=4
    car stuck a speed=4
    """).cars
  expect cars.map(car => car.laps.size) == [15, 60, 15]
}

test "a fast car that can't brake stops at the tail of a parked one beyond the line" {
  plan = layout.parse("""
    straight 300 noise=100
    straight 3000
    straight 500 dead=left
    driver a headway=0
    car parked a
    car other a
    car fast a speed=20 accel=100 brake=100
    """)
  var race = Race(plan, ten_seconds)
  race.place(0, 200)
  race.place(2, 400)
  for _ in 0..100 { race.step() }
  expect race.nose_of(2) == 50 * millimeter and race.cars[2].troubles.count(:bumped) > 0
}

test "a car that runs into a parked one, and stays there, is bumped once" {
  cars = race_for(45, """
    curve left 500 180
    straight 2000
    curve left 500 180
    straight 1900 noise=100
    straight 100
    driver d wobble=0
    car a d speed=2 accel={each("8", "99.999", "100")}
    car b d speed=2
    car c d speed=2
    """).cars
  expect cars[0].troubles.count(:bumped) == 1
}

// A tight curve between two straights, with a checkpoint 50 mm into it.
fn hairpin(habits: Str) -> Text {
  """
    straight 3000
    curve left 250 14.324
    checkpoint
    curve left 250 20
    straight 3000
    driver a {habits}
    car x a
    """
}

test "a driver at the very limit stays on" {
  car = race_for(60, hairpin("nerve=100 wobble=0")).cars[0]
  expect car.troubles.is_empty() and car.laps.size > 30
}

test "a car that slides off skids past a checkpoint, and its laps don't count" {
  outcome = race_for(60, hairpin("nerve=101 wobble=0"))
  car = outcome.cars[0]
  slides = car.troubles.count(:slid_off)
  expect slides == 13  // A lap has 0.2 s of skidding, 3 s for the marshal, and the driving.
  expect car.laps.is_empty()
  expect outcome.spots[2][0].count(:slid_off) == slides
  expect outcome.spots[3][0].count(:uncounted) == slides
}

test "a driver who sometimes brakes late sometimes slides off" {
  car = race_for(120, hairpin("nerve=95 wobble=30")).cars[0]
  expect car.troubles.count(:slid_off) > 3 and car.laps.size > 20
}

test "a marshal waits for clear track, and then for any gap" {
  plan = layout.parse("straight 900\ndriver a\ncar x a\ncar y a\ncar z a speed=1")
  var race = Race(plan, Settings { ticks: 0, marshal_ticks: 10, seed: 1 })
  race.come_off(0, :slid_off)
  while race.cars[0].status is not :racing { race.step() }

  // The lane is too short ever to have a clear meter, and a car passes in 60 ticks.
  expect 410 <= race.now <= 470
}

test "a dead strip before a curve keeps a careful driver from braking, in that lane alone" {
  outcome = race_for(60, """
    straight 3000
    straight 800 dead=right
    curve left 250 180
    straight 1000
    driver a nerve=95 wobble=0
    car x a
    car y a
    """)
  expect outcome.cars[0].troubles.is_empty()
  expect outcome.spots[2][1].count(:missed_packet) > 100
  expect outcome.spots[3][1].count(:slid_off) > 10
}

test "a slow car stalls on a long dead strip, and is pushed to its end past a checkpoint" {
  outcome = race_for(60, """
    straight 1000
    straight 500 dead=both
    checkpoint
    straight 500 dead=both
    straight 1000
    driver a
    car x a speed=1
    """)

  // A lap has 2 s of driving, 0.5 s of coasting, 3 s of waiting and 1.5 s of pushing.
  car = outcome.cars[0]
  expect car.laps.size == 8 and car.laps.all(lap => 7_000_000 < lap.time < 7_100_000)
  expect car.troubles.count(:stalled) == 9 and outcome.spots[2][0].count(:stalled) == 9
}

test "a car that never gets an intact packet never moves" {
  plan = layout.parse("straight 900 noise=100\ndriver a\ncar x a\ncar y a")
  var race = Race(plan, Settings { ticks: 0, marshal_ticks: 0, seed: 1 })
  for _ in 0..20_000 { race.step() }
  for address in 0..2 {
    expect race.nose_of(address) == 850 * millimeter
    expect race.cars[address].troubles.count(:garbled_packet) == 10_000
  }
}

test "noise garbles its share of packets" {
  garbled = race_for(50, "straight 900 noise=25\ndriver a\ncar x a").cars[0].troubles
  expect 2350 < garbled.count(:garbled_packet) < 2650
}

fn with_switches(cars: Str) -> Text {
  "straight 3000\nswitch right\nstraight 3000\ncheckpoint\nswitch left\nstraight 3300\n{cars}"
}

test "a driver who passes gets by slow cars, and one who keeps a lane doesn't" {
  laps = ["pass", "keep"].map(habit => {
    race_for(101, with_switches("""
      driver steady lanes=keep
      driver quick lanes={habit}
      car slow steady speed=1
      car other steady speed=3
      car fast quick speed=3
      """)).cars[2].laps.size
  })

  expect laps[0] >= 25 and laps[1] == 10
}

test "a driver heads for a favorite lane and stays there" {
  var race = Race(layout.parse(with_switches("driver a lanes=right\ncar x a")), ten_seconds)
  var sides = List<Side>()
  for _ in 0..ten_seconds.ticks {
    race.step()
    sides.push(race.cars[0].side)
  }

  sides.dedup()
  expect sides == [:left, :right]
}

// It may be put back and reach a sensor, or slide off again, without hearing another packet.
test "a car that slides off far from any sensor has been told of the lane change button" {
  plan = layout.parse("straight 3000\ncurve left 250 90\ndriver a nerve=150 lanes=weave\ncar x a")
  var race = Race(plan, ten_seconds)
  while race.cars[0].status is :racing { race.step() }
  expect race.cars[0].decoder.command.is_changing_lane
}

// Races cars from a standing start at the given millimeters, until they're past the first switch.
fn past_first_switch(cars: Str, noses_mm: [Int]) -> Race {
  drivers = "driver straight lanes=keep headway=0\ndriver weaver lanes=weave headway=0"
  var race = Race(layout.parse(with_switches("{drivers}\n{cars}")), ten_seconds)
  for address, nose in noses_mm { race.place(address, nose) }
  for _ in 0..400 { race.step() }
  race
}

test "a car on another's tail is dragged across with it, since the flap can't move back" {
  cars = "car a weaver speed=1\ncar b straight speed=1\ncar c straight"
  race = past_first_switch(cars, [2500, 0, 2300])
  expect race.cars[0].side == :right and race.cars[2].side == :right
  expect race.cars.map(car => car.troubles.count(:misrouted)) == [0, 0, 1]
}

test "a car that's switched into the side of another comes off" {
  race = past_first_switch("car a weaver speed=1\ncar b straight speed=1", [2500, 2450])
  expect race.cars[0].status is :off_track(_) and race.spots[2][0].count(:swiped) == 1
  expect race.cars[1].troubles.is_empty()
}

test "a driver who looks doesn't ask for a lane with a car alongside" {
  cars = "driver looker lanes=right\ncar a looker speed=1\ncar b straight speed=1"
  race = past_first_switch(cars, [2500, 2450])
  expect race.cars[0].side == :left and race.cars[0].troubles.is_empty()
}

// The ticks in which each flap moves, in five seconds from a standing start at the given
// millimeters. At 1 m/s, a car that starts at 500 mm reaches a sensor at 1 m in tick 101.
fn flap_moves(text: Str, noses_mm: [Int]) -> List<List<Int>> {
  var race = Race(layout.parse(text), ten_seconds)
  for address, nose in noses_mm { race.place(address, nose) }
  var moves = List.filled(race.switches.size, List<Int>())
  for _ in 0..1000 {
    before = copy race.switches
    race.step()
    for index, switch in race.switches {
      if switch.is_thrown != before[index].is_thrown { moves[index].push(race.now) }
    }
  }

  moves
}

// A switch at 1 m, and a car at 1 m/s for each habit. The cars take the left and right lanes in
// turn.
fn sprung_switch(spring_ms: Int, habits: Str) -> Text {
  var text = "straight 1000\nswitch right spring={spring_ms}\nstraight 9000"
  for number, habit in habits.words().list() {
    text.add("\ndriver {number} lanes={habit} headway=0")
    text.add("\ncar {number} {number} speed=1 accel=100")
  }

  text
}

// The car reaches the flap 20 ticks after the sensor, and is clear of it after 60.
test "a flap springs back with no other car to ask, but not from beneath this one" {
  (spring_ms, back) = each((5, 102), (95, 120), (100, 161), (300, 161), (305, 162), (4000, 901))
  expect flap_moves(sprung_switch(spring_ms, "weave"), [500]) == [[101, back]]
}

// The car is stalled from about tick 270 to tick 870.
test "a flap springs back while nothing else moves" {
  text =
    sprung_switch(2000, "weave").replace("straight 9000", "straight 400 dead=both\nstraight 9000")
  expect flap_moves(text, [500]) == [[101, 501]]
}

// The second car in the left lane reaches the sensor in tick 201.
fn moves_with_follower(spring_ms: Int, habit: Str) -> List<Int> {
  flap_moves(sprung_switch(spring_ms, "weave keep {habit}"), [500, 3000, 10])[0]
}

test moves_with_follower {
  495, "weave"  => [101, 200, 201, 300]
  500, "weave"  => [101, 301]
  1000, "weave" => [101, 401]
  1000, "keep"  => [101, 201]
}

// The car in the right lane is over the flap from before tick 101, and is clear in tick 112.
test "a request that runs out while the flap is held never throws it" {
  expect flap_moves(sprung_switch(55, "weave keep"), [500, 750])[0].is_empty()
  expect flap_moves(sprung_switch(60, "weave keep"), [500, 750]) == [[112, 113]]
}

test "each switch keeps its own time" {
  text =
    sprung_switch(2000, "weave").replace("straight 9000", "switch left spring=500\nstraight 9000")
  expect flap_moves(text, [500]) == [[101, 501], [171, 271]]
}

// The curve is 52 mm long and the skid 50 mm, so a slide that came a tick late would cost the lap.
test "a car that's too fast slides off in the tick in which its nose just touches the curve" {
  car = race_for(6, """
    straight 502.5
    curve left 600 5.4
    checkpoint
    straight 1000
    driver a nerve=150
    car x a speed=1 accel=100 grip=1
    """).cars[0]
  expect car.troubles.count(:slid_off) == 2 and car.laps.size == 1
}
