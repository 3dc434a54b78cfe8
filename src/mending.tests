import ./causes { Cause }
import ./samples { with_one_car }
import ./units { Side }

fn around(piece: Str) -> Layout {
  with_one_car("switch right dead=both noise=9\n{piece}\ncurve left 400 90 dead=both noise=9")
}

test "a mended layout is the one that the edited file gives" {
  (cause, side, edited) = each(
    (Cause.dead_strip, Side.left, "switch left dead=right noise=5"),
    (Cause.dead_strip, Side.right, "switch left dead=left noise=5"),
    (Cause.noise, Side.left, "switch left dead=both"),
    (Cause.noise, Side.right, "switch left dead=both"),
    (Cause.flap, Side.right, "straight 350 dead=both noise=5"),
    (Cause.lane_change, Side.right, "straight 350 dead=both noise=5"),
  )
  faulty = "switch left dead=both noise=5"
  var expected = around(edited)
  expected.pieces[2].label = faulty
  expect mended(around(faulty), Charge { place: Place { piece: 2, side }, cause }) == expected
}

test "a switch keeps its spring unless it's taken out" {
  (cause, edited) = each(
    (Cause.dead_strip, "switch left dead=left noise=5 spring=200"),
    (Cause.noise, "switch left dead=both spring=200"),
    (Cause.flap, "straight 350 dead=both noise=5"),
    (Cause.lane_change, "straight 350 dead=both noise=5"),
  )
  faulty = "switch left dead=both noise=5 spring=200"
  var expected = around(edited)
  expected.pieces[2].label = faulty
  expect mended(around(faulty), Charge { place: Place { piece: 2, side: :right }, cause })
    == expected
}

test "there's nothing to mend for cornering" {
  charge = Charge { place: Place { piece: 2, side: :left }, cause: :cornering }
  expect mended(around("curve left 400 90"), charge) is none
}

// With the strip, a lap takes 5.046 s. Without, it takes 1.5 s.
test "mending a strip that a car stalls on gains laps, but only in its lane" {
  plan = layout.parse("straight 500 dead=both\nstraight 1000\ndriver a\ncar x a speed=1")
  settings = Settings { ticks: 6200, marshal_ticks: 600, seed: 1 }
  (side, gain) = each((Side.left, 20 - 6), (Side.right, 0))
  charge = Charge { place: Place { piece: 1, side }, cause: :dead_strip }
  expect laps_gained(plan, settings, race.run(plan, settings), charge) == gain
}
