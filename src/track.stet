// Cuts each lane into stretches, within which nothing about the track changes. Each says what lies
// ahead, so that a car needn't look through those that follow. The two lanes' stretches are side by
// side, index for index.
import ./bends { Bend, Corner, Distance, no_bend, sight, within_sight }
import ./layout { Layout, Piece, Rails }
import ./switch { Switch, fork_offset }
import ./units { Lane, Side, meter }

// What a car's nose meets as it enters a stretch. A sensor and a fork have their switch's index.
pub type Mark = nothing | start_line | checkpoint(Int) | sensor(Int) | fork(Int)

// No piece is longer than a full circle of the largest radius, and a run of straights is cut there.
const max_length = 630 * meter
pub type Length = Int where 0 <= it <= max_length

pub data Stretch {
  piece: Int,  // An index into the layout's pieces. A run of plain straights has its first one's.
  start: Int,
  length: Length,  // A checkpoint or the line has none.
  rails: Rails,
  mark: Mark = :nothing,
  radius: Int? = none,
  bend_start: Int = 0,  // That of the stretch's own curve, or else the next.
  ground: Ground = Ground {},
  switch_ahead: SwitchAhead? = none,
}

// Says that a stretch's next event is only a switch's sensor or fork, and which event follows
// those.
pub data SwitchAhead { switch: Int, event_after: Int }

type Offset = Int where -sight <= it <= sight

// What each packet needs to know of a stretch, so that a car can take a copy as it enters.
pub data Ground {
  end: Int = 0,
  run_end: Int = 0,  // Where the radius next changes.
  // The start of the next stretch that has to be met in the right tick: the line, a sensor, a fork,
  // or either end of a dead strip.
  next_event: Int = 0,
  // Short of these places a car can't slide off, lose a packet or meet a sensor: the first at any
  // speed, and the second if it's slow enough for `bend`.
  safe_if_fast: Int = 0,
  safe_if_slow: Int = 0,
  bend: Size = no_bend,  // The stretch's own curve, or else the next, which may be over the line.
  to_bend: Offset = sight,  // From `end`. A car that's on the curve always has it within reach.
  to_tighter: Distance = sight,  // From `end` to the next bend that's tighter.
  is_curve: Bool = false,
  is_plain: Bool = false,  // It has no sensor, and no dead or noisy rails.
  is_dead: Bool = false,
}

pub fn Stretch.end(self) -> Int { @start + @length }

pub type Track {
  pub readonly lanes: [List<Stretch>; 2],
  piece_ends: [List<Int>; 2],
  pub readonly bends: List<Bend>,
  pub readonly checkpoint_count: Size,
}
  claim every lane in 0..2 {
    is_well_cut(@lanes[lane]) and @lanes[lane].size == @lanes[0].size
  }

spec fn is_well_cut(lane: [Stretch]) -> Bool {
  opaque

  claim if result { lane.size > 0 }

  lane.size > 0 and every index in 0..lane.size { fits_in(lane, index) }
}

// What the race's proofs need of each stretch.
pub spec fn fits_in(lane: [Stretch], index: Int) -> Bool {
  require 0 <= index < lane.size

  Stretch { start, length, rails, mark, ground, switch_ahead, .. } = lane[index]
  line = lane[lane.size - 1].ground.end
  start == (if index == 0 { 0 } else { lane[index - 1].ground.end })
    and (mark is :start_line) == (index == 0)
    and start >= 0
    and start + length == ground.end
    and ground.end <= line
    and ground.next_event <= line
    and (switch_ahead?.event_after else 0) <= line
    and ground.is_dead == rails.is_dead
    and (mark is :nothing or not ground.is_curve)
    and if ground.is_plain { rails == Rails {} }
}

// The survey isn't proved, so it's checked, once.
fn check_cut(lane: [Stretch]) {
  claim is_well_cut(lane)

  line = lane[lane.size - 1].ground.end
  for index, stretch in lane {
    Stretch { start, rails, mark, ground, switch_ahead, .. } = stretch
    joint = if index == 0 { 0 } else { lane[index - 1].ground.end }
    furthest = max(ground.end, max(ground.next_event, switch_ahead?.event_after else 0))
    is_in_place = 0 <= start == joint and stretch.end() == ground.end and furthest <= line
    has_its_rails = ground.is_dead == rails.is_dead and (rails == Rails {} or not ground.is_plain)
    has_its_mark =
      (mark is :start_line) == (index == 0) and (mark is :nothing or not ground.is_curve)
    if not (is_in_place and has_its_rails and has_its_mark) {
      panic("the survey agrees with itself")
    }
  }
}

pub proof fn follows_on(track: Track, side: Side, index: Int) {
  spec lane = track.lanes[Int(side)]

  require 0 <= index < lane.size

  claim fits_in(lane, index)
}

// Where a lane ends.
pub fn Track.line(self, lane: Lane) -> Int { @lanes[lane][@lanes[lane].size - 1].ground.end }

pub fn Track.new(layout: Layout) -> Track {
  var all_bends: List<Bend> = [Bend { radius: none }]
  left = survey_lane(layout, :left, edit all_bends)
  right = survey_lane(layout, :right, edit all_bends)
  if left.size != right.size { panic("the lanes are cut side by side") }
  Track {
    lanes: [left, right],
    piece_ends: [piece_ends(layout, :left), piece_ends(layout, :right)],
    bends: all_bends,
    checkpoint_count: layout.pieces.count(piece => piece.shape is :checkpoint),
  }
}

fn survey_lane(layout: Layout, side: Side, edit all_bends: List<Bend>) -> List<Stretch> {
  claim is_well_cut(result)

  var stretches = cut_lane(layout, side)
  find_bends(edit stretches, edit all_bends)
  find_runs(edit stretches)
  find_events(edit stretches)
  find_risks(edit stretches, all_bends)
  check_cut(stretches)
  stretches
}

fn cut_lane(layout: Layout, side: Side) -> List<Stretch> {
  var stretches = List<Stretch>(), start = 0, checkpoints = 0, switches = 0
  for index, piece in layout.pieces {
    length = piece.shape.length(side)
    whole = Stretch { piece: index, start, length, rails: piece.rails[Int(side)] }
    match piece.shape {
      :start_line => stretches.push(Stretch { ..whole, mark: :start_line })
      :checkpoint => {
        stretches.push(Stretch { ..whole, mark: :checkpoint(checkpoints) })
        checkpoints += 1
      }
      :switch_to(to, _) => {
        approach = Stretch { ..whole, length: fork_offset }
        exit = Stretch { ..whole, start: approach.end(), length: length - fork_offset }
        if side == to {
          stretches.extend([approach, exit])
        } else {
          stretches.push(Stretch { ..approach, mark: :sensor(switches) })
          stretches.push(Stretch { ..exit, mark: :fork(switches) })
        }

        switches += 1
      }
      :straight(_) => {
        edit last = stretches[stretches.size - 1]
        is_in_run = is_plain_straight(piece) and is_plain_straight(layout.pieces[index - 1])
        if is_in_run and last.length + length <= max_length {
          last.length += length
        } else {
          stretches.push(whole)
        }
      }
      :curve(curve) => stretches.push(Stretch { ..whole, radius: curve.lane_radius(side) })
    }

    start = whole.end()
  }

  stretches
}

fn is_plain_straight(piece: Piece) -> Bool {
  piece.shape is :straight(_) and piece.rails == [Rails {}; 2]
}

fn piece_ends(layout: Layout, side: Side) -> List<Int> {
  var end = 0
  layout.pieces.map(piece => {
    end += piece.shape.length(side)
    end
  })
}

fn find_bends(edit stretches: [Stretch], edit all_bends: List<Bend>) {
  length = stretches[stretches.size - 1].end()
  corners =
    stretches.filter_map(stretch => Corner { start: stretch.start, radius: try stretch.radius })
  first = all_bends.size
  bends.add_lane(edit all_bends, corners, length)
  if corners.is_empty() {
    for edit stretch in stretches { stretch.bend_start = length + sight }
    return
  }

  var passed = 0
  for edit stretch in stretches {
    stretch.ground.bend = first + passed % corners.size
    stretch.bend_start = corners[passed % corners.size].start + passed / corners.size * length
    if stretch.radius is not none { passed += 1 }
  }
}

fn find_runs(edit stretches: [Stretch]) {
  var run_end = stretches[stretches.size - 1].end(), run_radius: Int? = none
  for edit stretch in reverse stretches {
    if stretch.length == 0 { continue }
    if stretch.radius != run_radius { (run_end, run_radius) = (stretch.end(), stretch.radius) }
    stretch.ground.run_end = run_end
  }
}

fn find_events(edit stretches: [Stretch]) {
  var next_event = stretches[stretches.size - 1].end(), is_next_dead = false
  var switch_ahead: SwitchAhead? = none
  for edit stretch in reverse stretches {
    if stretch.length == 0 { continue }
    if stretch.rails.is_dead != is_next_dead { (next_event, switch_ahead) = (stretch.end(), none) }
    stretch.ground.next_event = next_event
    stretch.switch_ahead = switch_ahead
    if stretch.mark is :fork(switch) {
      switch_ahead = SwitchAhead { switch, event_after: next_event }
    }

    if stretch.mark is :sensor(_) | :fork(_) { next_event = stretch.start }
    is_next_dead = stretch.rails.is_dead
  }
}

fn find_risks(edit stretches: [Stretch], all_bends: [Bend]) {
  length = stretches[stretches.size - 1].end()
  var next_hazard = length + (stretches.first_where(Stretch.is_hazard)?.start else sight)
  for edit stretch in reverse stretches {
    if stretch.is_hazard() { next_hazard = stretch.start }
    end = stretch.end()
    is_curve = stretch.radius is not none
    tighter_start = stretch.bend_start + all_bends[stretch.ground.bend].to_tighter
    stretch.ground = Ground {
      ..stretch.ground,
      end,
      safe_if_fast: min(stretch.bend_start, next_hazard),
      safe_if_slow: min(tighter_start, next_hazard),
      to_bend: if is_curve { -sight } else { within_sight(stretch.bend_start - end) },
      to_tighter: within_sight(tighter_start - end),
      is_curve,
      is_plain: not stretch.is_hazard(),
      is_dead: stretch.rails.is_dead,
    }
  }
}

fn Stretch.is_hazard(self) -> Bool { @rails != Rails {} or @mark is :sensor(_) }

// The switches, in order, with their flaps set straight on.
pub fn Track.new_switches(self, layout: Layout) -> List<Switch> {
  claim every switch in result { switch.is_idle() }

  var switches = List<Switch>()
  for index in 0..@lanes[0].size {
    if Side.all.any(side => @stretch(side, index).mark is :sensor(_)) {
      (left, right) = (@stretch(:left, index), @stretch(:right, index))
      switches.push(Switch([left.start, right.start], layout.pieces[left.piece].shape.spring()))
    }
  }

  switches
}

pub fn Track.stretch(self, side: Side, index: Int) -> read Stretch { @lanes[Int(side)][index] }

// Whether a stretch is on the inside of a curve.
pub fn Track.is_inner_lane(self, side: Side, index: Int) -> Bool {
  @stretch(side, index).radius is some(own)
    and @stretch(side.other(), index).radius is some(other)
    and own < other
}

pub fn Track.index_after(self, index: Int) -> Int {
  if index + 1 == @lanes[0].size { 0 } else { index + 1 }
}

// The index of the stretch that a position is in.
pub fn Track.index_at(self, side: Side, position: Int) -> Int {
  spec lane = @lanes[Int(side)]
  claim if 0 <= position < @line(Int(side)) {
    0 <= result < lane.size and lane[result].start <= position < lane[result].ground.end
  }

  index = @lanes[Int(side)].partition_point(stretch => stretch.ground.end <= position)
  index
}

pub fn Track.piece_at(self, side: Side, position: Int) -> Int {
  @piece_ends[Int(side)].partition_point(end => end <= position)
}
