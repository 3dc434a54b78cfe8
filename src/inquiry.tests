// What the calls for a marshal are charged to, in whole races.
import ./comparison { compare_with_plain, run_unpacked }
import ./samples { odd_layout, random_layout }

// The calls in a short race, which has to agree with the plain version. Random races seldom have
// the cases that use this.
fn calls_in(text: Str) -> List<Text> {
  settings = Settings { ticks: 2400, marshal_ticks: 600, seed: 1 }
  outcome = compare_with_plain(layout.parse(text), settings)
  outcome.tolls
    .map((charge, toll) => {
      "line {charge.place.piece}, {charge.place.side}: {toll.calls} {charge.cause.label}"
    })
    .sorted()
}

test "a slide in the outer lane isn't charged to the lane change before it" {
  expect calls_in("""
    straight 1000
    switch right
    curve left 900 180
    driver a nerve=110 wobble=0 lanes=right
    car x a speed=3 grip=1
    """)
    == ["line 3, right: 4 cornering"]
}

test "a swipe isn't charged to a lost packet that had the button pressed" {
  fault = each("noise=100", "dead=both")
  expect calls_in("""
    straight 3000
    straight 400 {fault}
    switch right
    driver a wobble=0 lanes=weave
    car x a speed=3
    car y a speed=3
    """)
    == ["line 3, left: 1 lane change"]
}

test "a swipe is charged to the flap if the car was put back beyond the sensor" {
  expect calls_in("""
    straight 500
    switch right dead=left
    driver a wobble=0 lanes=weave
    car x a speed=5
    car y a speed=3
    """)
    == ["line 2, left: 1 flap", "line 2, left: 1 lane change"]
}

test "a slide isn't charged to a packet that was lost before a swipe" {
  expect calls_in("""
    straight 500
    switch right dead=both
    switch right
    curve right 200 180 noise=100
    straight 400
    driver a nerve=80 wobble=0 lanes=weave
    car x a speed=5 grip=5
    car y a speed=2
    """)
    == ["line 2, left: 2 lane change", "line 4, left: 2 noise"]
}

// The car stalls in the curve, and the marshal's push is too fast for it.
test "a slide can be charged to a lane change from before a stall" {
  expect calls_in("""
    straight 2000
    switch left
    switch right
    curve right 200 90 dead=both
    driver a nerve=100 wobble=0 lanes=right
    car x a speed=5 grip=1
    """)
    == ["line 3, left: 1 lane change", "line 4, right: 1 dead strip", "line 4, right: 2 cornering"]
}

test "a packet that's skipped counts as obeyed" {
  plan = layout.parse("straight 9000\ndriver a\ncar x a speed=1")
  var race = Race(plan, Settings { ..ten_seconds, asks_why: true })
  race.run_until(200)
  expect race.now + 1 < race.cars[0].calm_until
  race.note_lane_change(0)
  expect race.inquiry?.trails != [Trail()]
  race.step()
  expect race.inquiry?.trails == [Trail()]
}

test "each call is charged once, and to a place that has that fault" (
  seed: Int,
  marshal_ticks: u8,
) {
  plan = if seed % 2 == 0 { random_layout(seed, 32) } else { odd_layout(seed) }
  outcome = run_unpacked(plan, Settings { ticks: 10_000, marshal_ticks, seed })
  tolls = outcome.tolls.values()
  kinds = [Trouble.slid_off, :swiped, :stalled]
  expect tolls.sum(toll => toll.calls)
    == outcome.cars.sum(car => kinds.sum(kind => car.troubles.count(kind)))
  expect tolls.sum(toll => toll.ticks) <= 10_000 * plan.cars.size
  for Charge { place, cause } in outcome.tolls.keys() {
    piece = plan.pieces[place.piece]
    expect match cause {
      :cornering => piece.shape is :curve(_)
      :dead_strip => piece.rails[Int(place.side)].is_dead
      :noise => piece.rails[Int(place.side)].noise > 0
      :flap | :lane_change => piece.shape is :switch_to(to, _) and to == place.side.other()
    }
  }
}
