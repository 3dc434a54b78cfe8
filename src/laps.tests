// Crosses a sensor each microsecond, on a track with two checkpoints. L is the line.
fn lap_times(sensors: Str) -> List<Int> {
  var counter = LapCounter(2), times = List<Int>()
  for now, sensor in sensors.bytes {
    if sensor != 'L' {
      counter.cross_checkpoint(sensor - '0')
    } else if counter.cross_line(now) is some(lap) {
      times.push(lap.time)
    }
  }

  times
}

test lap_times {
  "L01L01L" => [3, 3]
  "01L"     => []  // The run from the grid to the line isn't a lap.
  "LL"      => []
  "L10L"    => []
  "L0L1L"   => []  // A checkpoint isn't carried over to the next lap.
  "L1L01L"  => [3]
  "L0101L"  => [5]  // The car skidded over the line, and went round again.
}
