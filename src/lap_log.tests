fn log_of(laps: [Lap]) -> LapLog {
  var log = LapLog()
  for lap in laps { log.push(lap) }
  log
}

// Up to the longest race, in microseconds.
type Time = Int where 0 <= it <= 36_000_000_000_000

test "every lap comes back as it went in, over many blocks" (pattern: List<(Time, Time?)>) {
  var laps = List<Lap>(), end = 0
  for (time, pause) in pattern.repeat(40) {
    end += time + (pause else 0)
    laps.push(Lap { end, time })
  }

  log = log_of(laps)
  expect log.pick(List.filled_by(laps.size, index => index)) == laps
  expect log.size == laps.size and log.last == (laps.last() else Lap { end: 0, time: 0 })
  expect log.best_time == laps.map(lap => lap.time).min()
  expect log.total_time == laps.sum(lap => lap.time)
}

test "only the laps that are asked for and were finished are picked" {
  log = log_of(List.filled_by(5, index => Lap { end: 10 * index + 9, time: 9 }))
  expect log.pick([0, 3, 7]).map(lap => lap.end) == [9, 39]
}
