// The cars in one lane, in their order around it. A car can only meet the next one in the ring, so
// a tick takes one comparison for each car, and never sorts or searches.
import ./motion { Motion }
import ./packet { Address }
import ./units { car_length }

// A car, and how far its nose is past the start line.
pub data Slot { car: Address, nose: Int }

// The slots start at the line, so the last one's car has the first one's ahead of it.
pub type Ring { pub readonly length: Int, pub readonly slots: List<Slot> }
  claim @length >= car_length
  claim every slot in @slots { 0 <= slot.nose < @length }
  // No two cars overlap, whichever way round the lane is measured.
  claim every i in 0..@slots.size {
    every j in i + 1..@slots.size {
      car_length <= @slots[j].nose - @slots[i].nose <= @length - car_length
    }
  }

pub fn Ring.new(length: Int) -> Ring {
  require length >= car_length

  Ring { length, slots: [] }
}

// Moves every car for one tick, and returns a bit for each car that needs attention. Each is held
// behind where the car ahead was before the tick, so that it doesn't matter which moves first.
pub inline fn Ring.advance(edit self, edit motions: [Motion]) -> u64 {
  claim @length == old @length and is_same_order(old @slots, @slots)

  if @slots.is_empty() { return 0 }

  var attention = u64(0), nose_ahead = @slots[0].nose + @length
  for index in reverse 0..@slots.size {
    Slot { car, nose } = @slots[index]
    @slots[index].nose = nose + motions[car].roll(nose_ahead - car_length - nose)
    attention |= u64(Int(motions[car].needs_attention())) << car
    nose_ahead = nose
  }

  // The others were held behind the front car's old place, so only it can have crossed the line.
  front = @slots[@slots.size - 1]
  if front.nose >= @length {
    _ = @slots.pop()
    @slots.insert(0, Slot { car: front.car, nose: front.nose - @length })
  }

  attention
}

// Whether the same cars follow each other round the lane, though one may have crossed the line.
spec fn is_same_order(before: [Slot], after: [Slot]) -> Bool {
  count = before.size
  if after.size != count { return false }
  if every i in 0..count { after[i].car == before[i].car } { return true }
  after[0].car == before[count - 1].car
    and every i in 1..count { after[i].car == before[i - 1].car }
}

// The number of cars whose noses are at or before a position.
fn Ring.count_up_to(self, position: Int) -> Int {
  var count = 0
  for slot in @slots { count += Int(slot.nose <= position) }
  count
}

// A car, and the clear track between it and another. That's negative if they would overlap.
pub data Neighbor { car: Address, gap: Int }

// The next car ahead of one whose nose is at `nose`. A car that's alone follows its own tail.
pub fn Ring.ahead_of(self, nose: Int) -> Neighbor? {
  index = @count_up_to(nose)
  if @slots.get(index) is some(slot) {
    return Neighbor { car: slot.car, gap: slot.nose - car_length - nose }
  }

  first = try @slots.first()
  Neighbor { car: first.car, gap: first.nose + @length - car_length - nose }
}

fn Ring.behind(self, nose: Int) -> Neighbor? {
  index = @count_up_to(nose)
  if @slots.get(index - 1) is some(slot) {
    return Neighbor { car: slot.car, gap: nose - car_length - slot.nose }
  }

  last = try @slots.last()
  Neighbor { car: last.car, gap: nose + @length - car_length - last.nose }
}

// Whether another car would fit with its nose at `nose`, with this much clear track around it.
pub fn Ring.has_room(self, nose: Int, clear_behind: Size, clear_ahead: Size = 0) -> Bool {
  (some(ahead), some(behind)) = (@ahead_of(nose), @behind(nose)) else return true
  ahead.gap >= clear_ahead and behind.gap >= clear_behind
}

// Puts a car in the lane, if there's room for it and for `clearance` behind it.
pub fn Ring.insert(edit self, car: Address, nose: Int, clearance: Size = 0) -> Bool {
  require 0 <= nose < @length
  claim if not result { @slots == old @slots }
  claim if clearance == 0 {
    result == every slot in old @slots {
      car_length <= (slot.nose - nose).abs() <= @length - car_length
    }
  }

  if not @has_room(nose, clearance) { return false }
  @slots.insert(@count_up_to(nose), Slot { car, nose })
  true
}

pub fn Ring.remove(edit self, car: Address) {
  index = @slots.find_where(slot => slot.car == car) else panic("the car is in this lane")
  _ = @slots.remove(index)
}
