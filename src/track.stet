// Cuts each lane into stretches. Nothing about the track changes within a stretch, so a car needs
// attention only as it enters the next. The two lanes' stretches are side by side, index for index.
import ./bends { Bend, Corner, no_bend, sight }
import ./layout { Layout, Rails }
import ./switch { Switch, fork_offset }
import ./units { Side }

// What a car's nose meets as it enters a stretch. A sensor and a fork have their switch's index.
pub type Mark = nothing | start_line | checkpoint(Int) | sensor(Int) | fork(Int)

pub data Stretch {
  piece: Int,  // An index into the layout's pieces.
  start: Int,
  length: Int,  // A checkpoint or the line has none.
  rails: Rails,
  mark: Mark = :nothing,
  radius: Int? = none,
  bend: Size = no_bend,  // The stretch's own curve, or else the next, which may be over the line.
  bend_start: Int = 0,
}

pub fn Stretch.end(self) -> Int { @start + @length }

pub data Track { lanes: [List<Stretch>; 2], bends: List<Bend>, checkpoint_count: Size }

pub fn Track.new(layout: Layout) -> Track {
  var lanes = [cut_lane(layout, :left), cut_lane(layout, :right)]
  var all_bends: List<Bend> = [Bend { radius: none }]
  for edit stretches in lanes { find_bends(edit stretches, edit all_bends) }
  Track {
    lanes,
    bends: all_bends,
    checkpoint_count: layout.pieces.count(piece => piece.shape is :checkpoint),
  }
}

fn cut_lane(layout: Layout, side: Side) -> List<Stretch> {
  var stretches = List<Stretch>(), start = 0, checkpoints = 0, switches = 0
  for index, piece in layout.pieces {
    length = piece.shape.length(side)
    whole = Stretch { piece: index, start, length, rails: piece.rails[Int(side)] }
    match piece.shape {
      :start_line => stretches.push(Stretch { ..whole, mark: :start_line })
      :checkpoint => {
        stretches.push(Stretch { ..whole, mark: :checkpoint(checkpoints) })
        checkpoints += 1
      }
      :switch_to(to) => {
        approach = Stretch { ..whole, length: fork_offset }
        exit = Stretch { ..whole, start: approach.end(), length: length - fork_offset }
        if side == to {
          stretches.extend([approach, exit])
        } else {
          stretches.push(Stretch { ..approach, mark: :sensor(switches) })
          stretches.push(Stretch { ..exit, mark: :fork(switches) })
        }

        switches += 1
      }
      :straight(_) => stretches.push(whole)
      :curve(curve) => stretches.push(Stretch { ..whole, radius: curve.lane_radius(side) })
    }

    start = whole.end()
  }

  stretches
}

fn find_bends(edit stretches: [Stretch], edit all_bends: List<Bend>) {
  length = stretches[stretches.size - 1].end()
  corners =
    stretches.filter_map(stretch => Corner { start: stretch.start, radius: try stretch.radius })
  first = all_bends.size
  bends.add_lane(edit all_bends, corners, length)
  if corners.is_empty() {
    for edit stretch in stretches { stretch.bend_start = length + sight }
    return
  }

  var passed = 0
  for edit stretch in stretches {
    stretch.bend = first + passed % corners.size
    stretch.bend_start = corners[passed % corners.size].start + passed / corners.size * length
    if stretch.radius is not none { passed += 1 }
  }
}

// The switches, in order, with their flaps set straight on.
pub fn Track.new_switches(self) -> List<Switch> {
  var switches = List<Switch>()
  for index in 0..@lanes[0].size {
    if Side.all.any(side => @stretch(side, index).mark is :sensor(_)) {
      switches.push(Switch([@lanes[0][index].start, @lanes[1][index].start]))
    }
  }

  switches
}

pub fn Track.stretch(self, side: Side, index: Int) -> read Stretch { @lanes[Int(side)][index] }

pub fn Track.index_after(self, index: Int) -> Int {
  if index + 1 == @lanes[0].size { 0 } else { index + 1 }
}

// The index of the stretch that a position is in.
pub fn Track.index_at(self, side: Side, position: Int) -> Int {
  @lanes[Int(side)].partition_point(stretch => stretch.end() <= position)
}
