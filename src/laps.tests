// Makes a crossing each microsecond, on a track with two checkpoints. L is the line.
fn lap_times(marks: Str) -> List<Int> {
  var counter = LapCounter(2)
  for now, mark in marks.bytes {
    if mark == 'L' { counter.cross_line(now) } else { counter.cross_checkpoint(mark - '0') }
  }

  counter.laps.pick(List.filled_by(marks.size, index => index)).map(lap => lap.time)
}

test lap_times {
  "L01L01L" => [3, 3]
  "01L"     => []  // The run from the grid to the line isn't a lap.
  "LL"      => []
  "L10L"    => []
  "L0L1L"   => []  // A checkpoint isn't carried over to the next lap.
  "L1L01L"  => [3]
  "L0101L"  => [5]  // The car skidded over the line, and went round again.
}
