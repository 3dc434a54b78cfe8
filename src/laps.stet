// Counts one car's laps. It knows only which sensors the car has crossed, and when.

// Times are in microseconds, and `end` is from the start of the race.
pub data Lap { end: Int, time: Int }

pub type LapCounter {
  checkpoint_count: Size,
  next_checkpoint: Size = 0,
  lap_start: Int? = none,  // Cars start behind the line, so the first crossing only starts a lap.
  crossed: ProofOnly<List<Int>> = proof_only([]),  // Every checkpoint crossed since the line.
}
  claim @next_checkpoint <= @checkpoint_count
  claim every count in 0..=@checkpoint_count {
    has_in_order(@crossed, count) == (count <= @next_checkpoint)
  }

// Whether checkpoints 0, 1 and so on up to `count` - 1 are among those crossed, in that order.
spec fn has_in_order(crossed: [Int], count: Int) -> Bool {
  if count <= 0 { return true }
  last = crossed.last() else return false
  earlier = crossed[..crossed.size - 1]
  has_in_order(earlier, count) or (last == count - 1 and has_in_order(earlier, count - 1))
}

pub fn LapCounter.new(checkpoint_count: Size) -> LapCounter {
  claim result.checkpoint_count == checkpoint_count
  claim result.lap_start is none

  LapCounter { checkpoint_count }
}

pub fn LapCounter.cross_checkpoint(edit self, checkpoint: Int) {
  require 0 <= checkpoint < @checkpoint_count
  claim @checkpoint_count == old @checkpoint_count
  claim @crossed == old @crossed + [checkpoint]
  claim @lap_start == old @lap_start

  @crossed = proof_only(@crossed + [checkpoint])
  if checkpoint == @next_checkpoint { @next_checkpoint += 1 }
}

// Returns the lap that this finishes, if it counts.
pub fn LapCounter.cross_line(edit self, now: Int) -> Lap? {
  claim if old @lap_start is some(start) and has_in_order(old @crossed, @checkpoint_count) {
    result == Lap { end: now, time: now - start }
  } else {
    result is none
  }

  claim @checkpoint_count == old @checkpoint_count
  claim @crossed.is_empty() and @lap_start == now

  is_complete = @next_checkpoint == @checkpoint_count
  last_crossing = replace(edit @lap_start, now)
  @next_checkpoint = 0
  @crossed = proof_only([])
  if is_complete and last_crossing is some(start) {
    Lap { end: now, time: now - start }
  } else {
    none
  }
}
