// Links each curve to the next tighter one. A car that's slow enough for a curve is slow enough for
// any wider one after it, so looking ahead means following those links, and seldom more than one.
import ./units { meter }

// Any car can stop within this distance, even after the longest headway or the longest curve, so
// nothing that's further off makes a difference.
pub const sight = 1000 * meter

pub type Distance = Int where 0 <= it <= sight

pub fn within_sight(distance: Int) -> Distance { min(distance, sight) }

// A curve in one lane. `to_tighter` is from its start to the next tighter one's.
pub data Bend { radius: Int?, tighter: Size = no_bend, to_tighter: Distance = sight }

// A track's first bend is a straight that's out of sight, which stands for no curve at all.
pub const no_bend = 0

pub data Corner { start: Int, radius: Int }

// Adds a bend for each of a lane's curves, in order.
pub fn add_lane(edit bends: List<Bend>, corners: [Corner], lane_length: Int) {
  first = bends.size
  for corner in corners { bends.push(Bend { radius: corner.radius }) }

  // The second time round finds those whose tighter curve is over the line.
  var waiting = List<Size>()
  for lap in 0..2 {
    for index, corner in corners {
      while waiting.last() is some(wider) and corners[wider].radius > corner.radius {
        _ = waiting.pop()
        edit bend = bends[first + wider]
        bend.tighter = first + index
        bend.to_tighter = within_sight(lap * lane_length + corner.start - corners[wider].start)
      }

      if lap == 0 { waiting.push(index) }
    }
  }
}

test "each curve leads to the next that's tighter, even over the line" {
  var bends: List<Bend> = [Bend { radius: none }]
  corners = [(10, 5), (20, 5), (30, 2), (40, 9), (50, 3), (60, 2), (70, 7)]
  add_lane(edit bends, corners.map(((start, radius)) => Corner { start, radius }), 100)
  expect bends[1..].map(bend => (bend.tighter, bend.to_tighter))
    == [(3, 20), (3, 10), (no_bend, sight), (5, 10), (6, 10), (no_bend, sight), (1, 40)]
}
