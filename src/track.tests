import ./samples { with_one_car }
import ./units { millimeter }

test "a lane's stretches follow on from each other, with checkpoints numbered in order" {
  track = Track(with_one_car("straight 500\ncheckpoint\ncurve left 300 90\ncheckpoint"))
  expect track.lanes[0].map(stretch => (stretch.start / millimeter, stretch.mark)) == [
    (0, :start_line),
    (0, :nothing),
    (500, :checkpoint(0)),
    (500, :nothing),
    (892, :checkpoint(1)),
  ]
  expect track.stretch(:right, 3).radius == 350 * millimeter
  expect track.checkpoint_count == 2 and track.index_after(4) == 0
}

test "a position on a joint is in the piece after it" {
  track = Track(with_one_car("straight 500\ncheckpoint\nstraight 500"))
  expect [0, 499, 500].map(mm => track.index_at(:left, mm * millimeter)) == [1, 1, 3]
}
