// Keeps one car's laps in about three bytes each. Which of them the chart shows isn't known until
// the race is over, so none can be dropped.
//
// A lap is written as its time less the last lap's, doubled, plus 1 if it didn't start as the last
// one ended. In that case the time between them follows.
import leb128

// It has room for the longest race many times over.
pub type Microseconds = Int where 0 <= it < 1 << 60

// `end` is from the start of the race.
pub data Lap { end: Microseconds, time: Microseconds }

const no_lap = Lap { end: 0, time: 0 }

// The bytes are in blocks of one size, since a list that grew would leave its old copies behind.
const block_size = 512

pub type LapLog {
  pub readonly all: ProofOnly<List<Lap>> = proof_only([]),  // Every lap that has been pushed.
  pub readonly size: Size = 0,
  pub readonly last: Lap = no_lap,
  pub readonly best_time: Int? = none,
  pub readonly total_time: Int = 0,
  blocks: List<Block> = [],
}
  claim @size == @all.size and @last == lap_before(@all, @size)
  claim @total_time == @all.sum(lap => lap.time)
  claim if @best_time is some(best) {
    (every lap in @all { best <= lap.time }) and any lap in @all { best == lap.time }
  } else {
    @size == 0
  }
  claim are_packed(@blocks, @all)

// The bytes of the laps from `first` up to `end`.
data Block { bytes: List<u8>, first: ProofOnly<Size>, end: ProofOnly<Size> }

pub fn LapLog.new() -> LapLog {
  claim result.all.is_empty()

  LapLog {}
}

pub fn LapLog.push(edit self, lap: Lap) {
  claim @all == old @all + [lap]

  if @blocks.last() is not some(block) or block.bytes.size > block_size - 2 * leb128.max_size {
    var bytes = List<u8>()
    bytes.reserve_exact(block_size)
    @blocks.push(Block { bytes, first: proof_only(@size), end: proof_only(@size) })
  }

  spec earlier = @blocks
  edit current = @blocks[@blocks.size - 1]
  write_lap(edit current.bytes, @last, lap)
  @size += 1
  current.end = proof_only(@size)
  proof stay_packed(earlier, @all, lap, @blocks)

  @all = proof_only(@all + [lap])
  @last = lap
  @best_time = min(@best_time else lap.time, lap.time)
  @total_time += lap.time
}

// The laps that have these indexes, which are in rising order. Any past the last lap are left out.
pub fn LapLog.pick(self, indexes: [Int]) -> List<Lap> {
  claim if are_rising(indexes) { are_picked(result, @all, indexes, @size) }

  var picked = List<Lap>(), lap = no_lap, index = 0
  for number, block in @blocks {
    invariant index == laps_before(@blocks, number)
      and 0 <= index <= @size
      and lap == lap_before(@all, index)
    invariant if are_rising(indexes) { are_picked(picked, @all, indexes, index) }

    prove block.first == index and block.holds(@all)
    var at = 0
    while at < block.bytes.size {
      invariant block.first <= index <= block.end and lap == lap_before(@all, index)
      invariant at == packed(@all, block.first, index).size
      invariant if are_rising(indexes) { are_picked(picked, @all, indexes, index) }

      proof is_next(@all, block.first, index, block.end)
      lap = read_lap(block.bytes, edit at, lap)
      if indexes.get(picked.size) == index { picked.push(lap) }
      index += 1
    }

    proof is_next(@all, block.first, index, block.end)
  }

  picked
}

spec fn are_rising(indexes: [Int]) -> Bool {
  every later in 0..indexes.size {
    indexes[later] >= 0 and every earlier in 0..later { indexes[earlier] < indexes[later] }
  }
}

// Whether `picked` has the lap for each index that's below `count`, and no more.
spec fn are_picked(picked: [Lap], laps: [Lap], indexes: [Int], count: Int) -> Bool {
  picked.size <= indexes.size and every i in 0..indexes.size {
    if i < picked.size {
      indexes[i] < count and laps.get(indexes[i]) == picked[i]
    } else {
      indexes[i] >= count
    }
  }
}

fn write_lap(edit bytes: List<u8>, last: Lap, lap: Lap) {
  claim bytes == old bytes + lap_bytes(last, lap)

  pause = lap.end - lap.time - last.end
  write_number(edit bytes, 2 * (lap.time - last.time) + Int(pause != 0))
  if pause != 0 { write_number(edit bytes, pause) }
}

fn read_lap(bytes: [u8], edit at: Int, last: Lap) -> Lap {
  claim every lap: Lap {
    if appears_at(bytes, lap_bytes(last, lap), old at) {
      result == lap and at == old at + lap_bytes(last, lap).size
    }
  }

  first = read_number(bytes, edit at)
  pause = if first & 1 == 1 { read_number(bytes, edit at) } else { 0 }
  time = last.time + (first >> 1)
  Lap { end: last.end + pause + time, time }
}

fn write_number(edit bytes: List<u8>, number: Int) {
  claim bytes == old bytes + number_bytes(number)

  leb128.put_zigzag(edit bytes, number)
}

fn read_number(bytes: [u8], edit at: Int) -> Int {
  claim every number: Int {
    if appears_at(bytes, number_bytes(number), old at) {
      result == number and at == old at + number_bytes(number).size
    }
  } by {
    if appears_at(bytes, number_bytes(number), old at) {
      leb128.reads_back(bytes[old at..], leb128.zigzag(number))
    }
  }

  leb128.from_zigzag(leb128.read(bytes, edit at) else panic("a block holds whole laps"))
}

spec fn number_bytes(number: Int) -> [u8] {
  opaque

  claim result.size > 0

  leb128.encoding(if number < 0 { -2 * number - 1 } else { 2 * number })
}

spec fn lap_bytes(last: Lap, lap: Lap) -> [u8] {
  claim result.size > 0

  pause = lap.end - lap.time - last.end
  change = 2 * (lap.time - last.time)
  if pause == 0 { number_bytes(change) } else { number_bytes(change + 1) + number_bytes(pause) }
}

spec fn lap_before(laps: [Lap], index: Int) -> Lap { laps.get(index - 1) else no_lap }

spec fn packed(laps: [Lap], first: Int, end: Int) -> [u8] {
  decreases end - first

  if end <= first { return [] }
  packed(laps, first, end - 1) + lap_bytes(lap_before(laps, end - 1), lap_before(laps, end))
}

spec fn Block.holds(self, laps: [Lap]) -> Bool {
  @first <= @end <= laps.size and @bytes == packed(laps, @first, @end)
}

spec fn laps_before(blocks: [Block], number: Int) -> Int {
  if 0 < number <= blocks.size { blocks[number - 1].end } else { 0 }
}

// Whether the blocks hold just these laps, in order.
spec fn are_packed(blocks: [Block], laps: [Lap]) -> Bool {
  laps_before(blocks, blocks.size) == laps.size and every number in 0..blocks.size {
    blocks[number].first == laps_before(blocks, number) and blocks[number].holds(laps)
  }
}

proof fn is_next(laps: [Lap], first: Int, index: Int, end: Int) {
  require 0 <= first <= index <= end <= laps.size
  decreases end - index
  claim if index < end {
    appears_at(
      packed(laps, first, end),
      lap_bytes(lap_before(laps, index), laps[index]),
      packed(laps, first, index).size,
    )
  }

  if index < end { is_next(laps, first, index, end - 1) }
}

proof fn stay_packed(blocks: [Block], laps: [Lap], lap: Lap, after: [Block]) {
  spec last = blocks.size - 1

  require are_packed(blocks, laps), after.size == blocks.size, last >= 0
  require every number in 0..last { after[number] == blocks[number] }
  require after[last].first == blocks[last].first, after[last].end == laps.size + 1
  require after[last].bytes == blocks[last].bytes + lap_bytes(lap_before(laps, laps.size), lap)

  claim are_packed(after, laps + [lap])
}
