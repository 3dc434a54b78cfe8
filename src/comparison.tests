// Compares whole races with the plain version in plain.tests.
import ./causes { Cause, Charge }
import ./layout { Layout }
import ./plain
import ./race { Outcome, Settings }
import ./samples { Draws, Family, club, jammed, random_layout, sprung }
import ./trouble { Trouble }

// Runs a race, which has to agree with the plain version.
pub fn compare_with_plain(plan: Layout, settings: Settings) -> plain.Outcome {
  outcome = run_unpacked(plan, settings)
  expect outcome == plain.run(plan, settings)
  outcome
}

// The real race, with its tolls. Any race that a test runs by this is also run without asking why,
// and has to be the same.
pub fn run_unpacked(plan: Layout, settings: Settings) -> plain.Outcome {
  outcome = unpacked(race.run(plan, Settings { ..settings, asks_why: true }))
  expect unpacked(race.run(plan, settings)) == plain.Outcome { ..outcome, tolls: Map() }
  outcome
}

// Puts the laps in lists, as the plain version has them.
fn unpacked(outcome: Outcome) -> plain.Outcome {
  cars = outcome.cars.map(car => {
    laps = car.laps.pick(List.filled_by(car.laps.size, index => index))
    plain.CarOutcome { laps, troubles: car.troubles }
  })

  plain.Outcome { cars, spots: outcome.spots, tolls: outcome.tolls, stuck: outcome.stuck.cars }
}

test "a random race agrees with the plain version" (draws: Draws) {
  set_time_limit(120s)
  family = each(Family.all)
  ticks = family.plain_ticks else return
  for (seed, marshal_ticks) in draws[..family.races] {
    _ = compare_with_plain(family.layout(seed), Settings { ticks, marshal_ticks, seed })
  }
}

// The car covers 2.5 mm in its first tick, and 5 mm in each after that.
test "a race in which a nose lands exactly on a joint agrees with the plain version" {
  piece = each(
    "curve left 600 90",
    "switch right",
    "straight 300 dead=both",
    "straight 300 noise=50",
    "checkpoint",
  )
  plan = layout.parse("""
    straight 502.5
    {piece}
    driver a nerve=150 lanes=weave
    car x a speed=1 accel=100 grip=1
    """)
  _ = compare_with_plain(plan, Settings { ticks: 2000, marshal_ticks: 600, seed: 1 })
}

test "a race on the club circuit agrees with the plain version" {
  set_time_limit(120s)
  (cars, ticks) = each((1, 8000), (6, 8000), (20, 5000), (64, 2000))
  _ = compare_with_plain(club(cars, 1), Settings { ticks, marshal_ticks: 600, seed: cars })
}

test "a full field that's held in a long jam, and then let go, agrees with the plain version" {
  set_time_limit(120s)
  _ = compare_with_plain(jammed(), Settings { ticks: 2500, marshal_ticks: 1500, seed: 1 })
}

test "the club circuit and a long jam agree with the plain version when they have springs" {
  set_time_limit(120s)
  (plan, ticks) = each((sprung(club(6, 1), 1), 8000), (sprung(jammed(), 1), 2500))
  _ = compare_with_plain(plan, Settings { ticks, marshal_ticks: 1500, seed: 1 })
}

test "the races that are compared have laps, every kind of trouble, and calls for every cause" {
  var cars = List<plain.CarOutcome>(), charges = List<Charge>()
  for seed in 0..30 {
    settings = Settings { ticks: 2000, marshal_ticks: 40, seed }
    outcome = compare_with_plain(random_layout(seed), settings)
    cars.extend(outcome.cars)
    charges.extend(outcome.tolls.keys())
  }

  expect cars.sum(car => car.laps.size) > 50
  for kind in Trouble.all { expect cars.any(car => car.troubles.count(kind) > 0) }
  for cause in Cause.all { expect charges.any(charge => charge.cause == cause) }
}
