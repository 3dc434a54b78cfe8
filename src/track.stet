// Cuts each lane into stretches, within which nothing about the track changes. Each says what's
// been passed and what lies ahead, so that a car needn't be followed through all of them. The two
// lanes' stretches are side by side, index for index.
import hint
import ./bends { Bend, Corner, no_bend, sight }
import ./layout { Layout, Rails }
import ./switch { Switch, fork_offset }
import ./units { Side }

// What a car's nose meets as it enters a stretch. A sensor and a fork have their switch's index.
pub type Mark = nothing | start_line | checkpoint(Int) | sensor(Int) | fork(Int)

pub data Stretch {
  piece: Int,  // An index into the layout's pieces.
  start: Int,
  length: Int,  // A checkpoint or the line has none.
  rails: Rails,
  mark: Mark = :nothing,
  radius: Int? = none,
  bend: Size = no_bend,  // The stretch's own curve, or else the next, which may be over the line.
  bend_start: Int = 0,
  // The start of the next stretch that has to be met in the right tick: the line, a sensor, a fork,
  // or either end of a dead strip.
  next_event: Int = 0,
  // The start of the first stretch from this one on that has a sensor, or dead or noisy rails.
  next_hazard: Int = 0,
  curves: Size = 0,  // How many there are from the line, up to and including this stretch.
  checkpoints: Size = 0,
}

pub fn Stretch.end(self) -> Int { @start + @length }

// To find a position quickly, the lane is also cut into equal cells, of 2^`cell_shift` each. A cell
// has the index of the stretch that it starts in.
pub type Lane { pub readonly stretches: List<Stretch>, cells: List<Size>, cell_shift: Shift }

type Shift = Int where 0 <= it < 64

const max_cells_per_stretch = 4

fn Lane.new(take stretches: List<Stretch>) -> Lane {
  length = stretches[stretches.size - 1].end()
  cell_shift: Shift = (length / (max_cells_per_stretch * stretches.size)).bit_width()
  cells = List<Size>.filled_by((length >> cell_shift) + 1, cell => {
    search(stretches, cell << cell_shift)
  })

  Lane { stretches, cells, cell_shift }
}

fn search(stretches: [Stretch], position: Int) -> Size {
  hint.no_inline()
  stretches.partition_point(stretch => stretch.end() <= position)
}

// The index of the stretch that a position is in.
pub inline fn Lane.index_at(self, position: Int) -> Size {
  first = @cells[position >> @cell_shift]
  index = first + Int(position >= @stretches[first].end())
  if position < @stretches[index].end() { index } else { search(@stretches, position) }
}

pub data Track { lanes: [Lane; 2], bends: List<Bend>, checkpoint_count: Size }

pub fn Track.new(layout: Layout) -> Track {
  var all_bends: List<Bend> = [Bend { radius: none }]
  left = survey_lane(layout, :left, edit all_bends)
  right = survey_lane(layout, :right, edit all_bends)
  Track {
    lanes: [left, right],
    bends: all_bends,
    checkpoint_count: layout.pieces.count(piece => piece.shape is :checkpoint),
  }
}

fn survey_lane(layout: Layout, side: Side, edit all_bends: List<Bend>) -> Lane {
  var stretches = cut_lane(layout, side)
  find_bends(edit stretches, edit all_bends)
  find_events(edit stretches)
  find_hazards(edit stretches)
  Lane(stretches)
}

fn cut_lane(layout: Layout, side: Side) -> List<Stretch> {
  var stretches = List<Stretch>(), start = 0, curves = 0, checkpoints = 0, switches = 0
  for index, piece in layout.pieces {
    length = piece.shape.length(side)
    curves += Int(piece.shape is :curve(_))
    checkpoints += Int(piece.shape is :checkpoint)
    rails = piece.rails[Int(side)]
    whole = Stretch { piece: index, start, length, rails, curves, checkpoints }
    match piece.shape {
      :start_line => stretches.push(Stretch { ..whole, mark: :start_line })
      :checkpoint => stretches.push(Stretch { ..whole, mark: :checkpoint(checkpoints - 1) })
      :switch_to(to) => {
        approach = Stretch { ..whole, length: fork_offset }
        exit = Stretch { ..whole, start: approach.end(), length: length - fork_offset }
        if side == to {
          stretches.extend([approach, exit])
        } else {
          stretches.push(Stretch { ..approach, mark: :sensor(switches) })
          stretches.push(Stretch { ..exit, mark: :fork(switches) })
        }

        switches += 1
      }
      :straight(_) => stretches.push(whole)
      :curve(curve) => stretches.push(Stretch { ..whole, radius: curve.lane_radius(side) })
    }

    start = whole.end()
  }

  stretches
}

fn find_bends(edit stretches: [Stretch], edit all_bends: List<Bend>) {
  length = stretches[stretches.size - 1].end()
  corners =
    stretches.filter_map(stretch => Corner { start: stretch.start, radius: try stretch.radius })
  first = all_bends.size
  bends.add_lane(edit all_bends, corners, length)
  if corners.is_empty() {
    for edit stretch in stretches { stretch.bend_start = length + sight }
    return
  }

  for edit stretch in stretches {
    passed = stretch.curves - Int(stretch.radius is not none)
    stretch.bend = first + passed % corners.size
    stretch.bend_start = corners[passed % corners.size].start + passed / corners.size * length
  }
}

fn find_events(edit stretches: [Stretch]) {
  var next_event = stretches[stretches.size - 1].end(), is_next_dead = false
  for edit stretch in reverse stretches {
    if stretch.length == 0 { continue }
    if stretch.rails.is_dead != is_next_dead { next_event = stretch.end() }
    stretch.next_event = next_event
    if stretch.mark is :sensor(_) | :fork(_) { next_event = stretch.start }
    is_next_dead = stretch.rails.is_dead
  }
}

fn find_hazards(edit stretches: [Stretch]) {
  length = stretches[stretches.size - 1].end()
  var next_hazard = length + (stretches.first_where(Stretch.is_hazard)?.start else sight)
  for edit stretch in reverse stretches {
    if stretch.is_hazard() { next_hazard = stretch.start }
    stretch.next_hazard = next_hazard
  }
}

fn Stretch.is_hazard(self) -> Bool { @rails != Rails {} or @mark is :sensor(_) }

// The switches, in order, with their flaps set straight on.
pub fn Track.new_switches(self) -> List<Switch> {
  var switches = List<Switch>()
  for index in 0..@lanes[0].stretches.size {
    if Side.all.any(side => @stretch(side, index).mark is :sensor(_)) {
      switches.push(Switch([@stretch(:left, index).start, @stretch(:right, index).start]))
    }
  }

  switches
}

pub fn Track.stretch(self, side: Side, index: Int) -> read Stretch {
  @lanes[Int(side)].stretches[index]
}

pub fn Track.index_after(self, index: Int) -> Int {
  if index + 1 == @lanes[0].stretches.size { 0 } else { index + 1 }
}

pub inline fn Track.index_at(self, side: Side, position: Int) -> Size {
  @lanes[Int(side)].index_at(position)
}
