// Keeps one car's laps in about three bytes each. Which of them the chart shows isn't known until
// the race is over, so none can be dropped.
//
// A lap is written as its time less the last lap's, doubled, plus 1 if it didn't start as the last
// one ended. In that case the time between them follows.
import leb128
import ./laps { Lap }

// The bytes are in blocks of one size, since a list that grew would leave its old copies behind.
const block_size = 512

pub type LapLog {
  pub readonly size: Size = 0,
  pub readonly last: Lap = Lap { end: 0, time: 0 },
  pub readonly best_time: Int? = none,
  pub readonly total_time: Int = 0,
  blocks: List<List<u8>> = [],
}

pub fn LapLog.new() -> LapLog { LapLog {} }

pub fn LapLog.push(edit self, lap: Lap) {
  if @blocks.last() is not some(block) or block.size > block_size - 2 * leb128.max_size {
    var fresh = List<u8>()
    fresh.reserve_exact(block_size)
    @blocks.push(fresh)
  }

  edit bytes = @blocks[@blocks.size - 1]
  pause = lap.end - lap.time - @last.end
  leb128.put_zigzag(edit bytes, 2 * (lap.time - @last.time) + Int(pause != 0))
  if pause != 0 { leb128.put_zigzag(edit bytes, pause) }

  @size += 1
  @last = lap
  @best_time = min(@best_time else lap.time, lap.time)
  @total_time += lap.time
}

// The laps that have these indexes, which are in rising order. Any past the last lap are left out.
pub fn LapLog.pick(self, indexes: [Int]) -> List<Lap> {
  var picked = List<Lap>(), lap = Lap { end: 0, time: 0 }, index = 0
  for block in @blocks {
    var at = 0
    while at < block.size {
      first = read_number(block, edit at)
      pause = if first & 1 == 1 { read_number(block, edit at) } else { 0 }
      lap.time += first >> 1
      lap.end += pause + lap.time
      if indexes.get(picked.size) == index { picked.push(lap) }
      index += 1
    }
  }

  picked
}

fn read_number(block: [u8], edit at: Int) -> Int {
  leb128.from_zigzag(leb128.read(block, edit at) else panic("a block holds whole laps"))
}
