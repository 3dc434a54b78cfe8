import ./samples { random_layout, with_one_car }
import ./units { millimeter }

test "a lane's stretches follow on from each other, with checkpoints numbered in order" {
  track = Track(with_one_car("straight 500\ncheckpoint\ncurve left 300 90\ncheckpoint"))
  expect track.lanes[0].map(stretch => (stretch.start / millimeter, stretch.mark)) == [
    (0, :start_line),
    (0, :nothing),
    (500, :checkpoint(0)),
    (500, :nothing),
    (892, :checkpoint(1)),
  ]
  expect track.stretch(:right, 3).radius == 350 * millimeter
  expect track.checkpoint_count == 2 and track.index_after(4) == 0
}

test "a position on a joint is in the piece after it" {
  track = Track(with_one_car("straight 500\ncheckpoint\nstraight 500"))
  expect [0, 499, 500].map(mm => track.index_at(:left, mm * millimeter)) == [1, 1, 3]
}

test "both ends of every stretch are found in it" (seed: Int) {
  track = Track(random_layout(seed))
  for side in Side.all {
    for index, stretch in track.lanes[Int(side)] {
      if stretch.length == 0 { continue }
      expect track.index_at(side, stretch.start) == index
      expect track.index_at(side, stretch.end() - 1) == index
    }
  }
}

test "plain straights are run together, but their pieces can still be told apart" {
  track = Track(with_one_car("straight 100000\n".repeat(7) + "straight 9 noise=1\nstraight 5"))
  expect track.lanes[0].map(stretch => stretch.length / millimeter) == [0, 600_000, 100_000, 9, 5]
  expect [0, 100 * meter - 1, 100 * meter].map(nose => track.piece_at(:left, nose)) == [1, 1, 2]
}

test "a lane's events are its sensors, its forks, the ends of its dead strips and the line" {
  track = Track(with_one_car("""
    straight 100
    straight 100 dead=left
    checkpoint
    straight 100 dead=left
    curve left 300 90 noise=5
    switch right
    """))
  events = track.lanes.map(lane => {
    lane
      .filter(stretch => stretch.length > 0)
      .map(stretch => stretch.ground.next_event / millimeter)
  })

  expect events[0] == [100, 300, 300, 692, 892, 1042] and events[1].all(mm => mm == 1199)
}
