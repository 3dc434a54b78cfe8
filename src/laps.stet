// Counts one car's laps. It knows only which checkpoints the car has crossed, and when it crossed
// the line.
import ./lap_log { Lap, LapLog, Microseconds }

pub type LapCounter {
  pub readonly laps: LapLog = LapLog(),  // Those that counted.
  checkpoint_count: Size,
  next_checkpoint: Size = 0,
  // Cars start behind the line, so the first crossing only starts a lap.
  pub readonly lap_start: Microseconds? = none,
  // Every checkpoint crossed since the line.
  pub readonly crossed: ProofOnly<List<Int>> = proof_only([]),
}
  claim @next_checkpoint <= @checkpoint_count
  claim every count in 0..=@checkpoint_count {
    has_in_order(@crossed, count) == (count <= @next_checkpoint)
  }

// Whether checkpoints 0, 1 and so on up to `count` - 1 are among those crossed, in that order.
spec fn has_in_order(crossed: [Int], count: Int) -> Bool {
  if count <= 0 { return true }
  last = crossed.last() else return false
  earlier = crossed[..crossed.size - 1]
  has_in_order(earlier, count) or (last == count - 1 and has_in_order(earlier, count - 1))
}

pub fn LapCounter.new(checkpoint_count: Size) -> LapCounter {
  claim result.checkpoint_count == checkpoint_count
  claim result.laps.all.is_empty() and result.crossed.is_empty() and result.lap_start is none

  LapCounter { checkpoint_count }
}

pub fn LapCounter.cross_checkpoint(edit self, checkpoint: Int) {
  require 0 <= checkpoint < @checkpoint_count
  claim @checkpoint_count == old @checkpoint_count
  claim @crossed == old @crossed + [checkpoint]
  claim @laps.all == old @laps.all and @lap_start == old @lap_start

  @crossed = proof_only(@crossed + [checkpoint])
  if checkpoint == @next_checkpoint { @next_checkpoint += 1 }
}

// Keeps the lap that this finishes, if it counts.
pub fn LapCounter.cross_line(edit self, now: Microseconds) {
  require now >= (@lap_start else 0)
  claim if old @lap_start is some(start) and has_in_order(old @crossed, @checkpoint_count) {
    @laps.all == old @laps.all + [Lap { end: now, time: now - start }]
  } else {
    @laps.all == old @laps.all
  }

  claim @checkpoint_count == old @checkpoint_count
  claim @crossed.is_empty() and @lap_start == now

  if @lap_start is some(start) and @next_checkpoint == @checkpoint_count {
    @laps.push(Lap { end: now, time: now - start })
  }

  @lap_start = now
  @next_checkpoint = 0
  @crossed = proof_only([])
}

pub fn LapCounter.into_laps(take self) -> LapLog {
  claim result.all == @laps.all

  take @laps
}
