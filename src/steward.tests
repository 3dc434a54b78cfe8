// Watches a race from the trackside, tick by tick, and fails if it sees a rule broken. It knows
// where things are from the layout's pieces alone, and nothing of rings, stretches or alarms.
import ./lap_log { Lap }
import ./layout { Layout, Shape }
import ./units { Side, meter_per_second, millimeter }

// `lane` is none if the car is off the track. `travel` is how far it went in its slot in this tick.
pub data Sighting {
  lane: Side?,
  nose: Int,
  travel: Int,
  is_changing_lane: Bool,
  lap_count: Int,
  last_lap: Lap,
  bumps: Int,
  wreck: Wreck?,
}

// A car that's off the track, and the tick in which its skid ends.
pub data Wreck { side: Side, stops_at: Int }

pub data Scene { tick: Int, cars: List<Sighting>, flaps: List<Bool> }

pub data Breach { what: Text }

type Post = line | checkpoint(Int) | sensor(Int)

data Lapping { has_started: Bool = false, checkpoints: Int = 0, laps: Int = 0 }

// How much there was to see.
pub data Totals {
  laps: Int = 0,
  spoiled_laps: Int = 0,
  bumps: Int = 0,
  carries: Int = 0,
  waits_for_room: Int = 0,  // The ticks that overdue cars spent beside a full lane.
  flap_moves: Int = 0,
  held_flaps: Int = 0,
  lapsed_requests: Int = 0,  // Those that a spring ended.
  longest_jam: Int = 0,      // The most ticks on end with half the field at rest in its slots.
  // The cars that are stuck, from each tick in which that changes.
  stuck: List<(Int, List<Int>)> = [(0, [])],
}

pub type Steward {
  pub readonly totals: Totals = Totals {},
  lengths: [Int; 2],
  posts: [List<(Int, Post)>; 2],  // In order of their places, for two laps.
  switches: [List<Int>; 2],       // Where each starts.
  springs: List<Int?>,
  checkpoint_count: Int,
  last: Scene,
  lapping: List<Lapping>,
  requests: List<Int?>,  // The tick of each switch's request to change lanes, while it stands.
  jam: Int = 0,
  marshal_ticks: Int,
  last_moves: List<Int>,  // The last tick in which each car moved.
}

const car_length = 150 * millimeter

pub fn Steward.new(layout: Layout, marshal_ticks: Int, grid: Scene) -> Steward {
  Steward {
    lengths: [layout.lane_length(:left), layout.lane_length(:right)],
    posts: [posts_in(layout, :left), posts_in(layout, :right)],
    switches: [switches_in(layout, :left), switches_in(layout, :right)],
    springs: springs_in(layout),
    checkpoint_count: layout.pieces.count(piece => piece.shape is :checkpoint),
    last: grid,
    lapping: List.filled(layout.cars.size, Lapping {}),
    requests: List.filled(grid.flaps.size, none),
    marshal_ticks,
    last_moves: List.filled(layout.cars.size, 0),
  }
}

fn laid_out(layout: Layout, side: Side) -> List<(Int, Shape)> {
  var end = 0
  layout.pieces.map(piece => (replace(edit end, end + piece.shape.length(side)), piece.shape))
}

fn switches_in(layout: Layout, side: Side) -> List<Int> {
  laid_out(layout, side).filter(piece => piece.1 is :switch_to(_, _)).map(piece => piece.0)
}

fn springs_in(layout: Layout) -> List<Int?> {
  var springs = List<Int?>()
  for piece in layout.pieces {
    if piece.shape is :switch_to(_, spring) { springs.push(spring) }
  }

  springs
}

fn posts_in(layout: Layout, side: Side) -> List<(Int, Post)> {
  var posts = List<(Int, Post)>(), checkpoints = 0, switches = 0
  for (start, shape) in laid_out(layout, side) {
    match shape {
      :start_line => posts.push((start, :line))
      :checkpoint => posts.push((start, :checkpoint(replace(edit checkpoints, checkpoints + 1))))
      :switch_to(to, _) => {
        if to != side { posts.push((start, :sensor(switches))) }
        switches += 1
      }
      :straight(_) | :curve(_) => {}
    }
  }

  length = layout.lane_length(side)
  posts + posts.map(((place, post)) => (place + length, post))
}

pub fn Steward.watch(edit self, take scene: Scene) {
  for address, car in scene.cars { @follow(address, car, scene.tick) }
  for side in Side.all { @check_spacing(scene, side) }
  for address in 0..scene.cars.size { @check_marshal(scene, address) }
  for index in 0..scene.flaps.size { @check_flap(scene, index) }
  @look_for_stuck_cars(scene)

  at_rest = scene.cars.count(car => car.lane is not none and car.travel == 0)
  @jam = if 2 * at_rest >= scene.cars.size { @jam + 1 } else { 0 }
  @totals.longest_jam = max(@totals.longest_jam, @jam)
  @last = scene
}

fn Steward.follow(edit self, address: Int, car: Sighting, tick: Int) {
  was = @last.cars[address]
  @totals.bumps += car.bumps - was.bumps
  if was.lane is some(side) and car.travel > 0 {
    var next = @posts[Int(side)].partition_point(post => post.0 <= was.nose)
    while @posts[Int(side)].get(next) is some((place, post)) and place <= was.nose + car.travel {
      @pass(address, car, post, tick)
      next += 1
    }
  }

  if car.lap_count != @lapping[address].laps {
    fail Breach {
      what: "tick {tick}: car {address} has {car.lap_count} laps, not {@lapping[address].laps}",
    }
  }
}

fn Steward.pass(edit self, address: Int, car: Sighting, post: Post, tick: Int) {
  edit lapping = @lapping[address]
  match post {
    :sensor(switch) => @requests[switch] = if car.is_changing_lane { tick } else { none }
    :checkpoint(number) => if number == lapping.checkpoints { lapping.checkpoints += 1 }
    :line => {
      if lapping.has_started and lapping.checkpoints == @checkpoint_count {
        lapping.laps += 1
        @totals.laps += 1
        if not ((tick - 1) * 5000 <= car.last_lap.end <= tick * 5000) {
          fail Breach { what: "tick {tick}: car {address} has no lap that ends now" }
        }
      } else if lapping.has_started {
        @totals.spoiled_laps += 1
      }

      (lapping.has_started, lapping.checkpoints) = (true, 0)
    }
  }
}

// Each car that stays in the lane has to stay behind where the next one's tail was. One that's
// bumped has to be seen to lose 0.5 m/s.
fn Steward.check_spacing(self, scene: Scene, side: Side) {
  length = @lengths[Int(side)]
  for (address, gap) in @gaps(@last, side) {
    (was, car) = (@last.cars[address], scene.cars[address])
    if not (0 <= car.travel <= gap) {
      fail Breach { what: "tick {scene.tick}: car {address} passed another" }
    }

    if car.bumps != was.bumps and was.travel - car.travel < meter_per_second / 2 {
      fail Breach { what: "tick {scene.tick}: car {address} was bumped, but hardly slowed" }
    }

    if car.lane == side and car.nose != (was.nose + car.travel) % length {
      fail Breach { what: "tick {scene.tick}: car {address} jumped" }
    }
  }

  if @gaps(scene, side).any(car => car.1 < 0) {
    fail Breach { what: "tick {scene.tick}: two cars overlap" }
  }
}

// Each car in a lane, and the clear track ahead of it.
fn Steward.gaps(self, scene: Scene, side: Side) -> List<(Int, Int)> {
  var cars = List<(Int, Int)>()
  for address, car in scene.cars {
    if car.lane == side { cars.push((car.nose, address)) }
  }

  cars.sort_by_int(car => car.0)
  List.filled_by(cars.size, i => {
    nose_ahead = cars.get(i + 1)?.0 else (cars[0].0 + @lengths[Int(side)])
    (cars[i].1, nose_ahead - car_length - cars[i].0)
  })
}

// A car that's off has to be back 10 s after the marshal reached it, if its lane has room anywhere.
// Until then it can only be put back where it lies.
fn Steward.check_marshal(edit self, scene: Scene, address: Int) {
  (was, car) = (@last.cars[address], scene.cars[address])
  wreck = was.wreck else return
  is_overdue = scene.tick >= wreck.stops_at + @marshal_ticks + 2000
  if car.nose != was.nose {
    if not is_overdue or car.lane != wreck.side {
      fail Breach { what: "tick {scene.tick}: car {address} was moved too soon, or not put back" }
    }

    @totals.carries += 1
  } else if is_overdue and car.lane is none {
    gaps = @gaps(scene, wreck.side)
    if gaps.is_empty() or gaps.any(other => other.1 >= car_length) {
      fail Breach { what: "tick {scene.tick}: car {address} is still off, though there's room" }
    }

    @totals.waits_for_room += 1
  }
}

// A skid is a move until the car has stopped.
fn Steward.look_for_stuck_cars(edit self, scene: Scene) {
  var stuck = List<Int>()
  for address, car in scene.cars {
    was = @last.cars[address]
    is_skidding = car.wreck is some(wreck) and scene.tick <= wreck.stops_at
    if is_skidding or car.nose != was.nose or (was.lane is not none and car.travel > 0) {
      @last_moves[address] = scene.tick
    }

    if scene.tick - @last_moves[address] >= 6000 + @marshal_ticks { stuck.push(address) }
  }

  if @totals.stuck.last()?.1 != stuck { @totals.stuck.push((scene.tick, stuck)) }
}

fn Steward.check_flap(edit self, scene: Scene, index: Int) {
  if @requests[index] is some(asked) and scene.tick - asked == @springs[index] {
    @requests[index] = none
    @totals.lapsed_requests += 1
  }

  is_asked = @requests[index] is not none
  (was_thrown, is_thrown) = (@last.flaps[index], scene.flaps[index])
  if was_thrown == is_thrown and is_thrown == is_asked { return }
  is_covered = scene.cars.any(car => {
    side = car.lane else return false
    nose = car.nose - @switches[Int(side)][index]
    nose >= 100 * millimeter and nose - car_length < 150 * millimeter
  })

  if is_covered {
    if is_thrown != was_thrown {
      fail Breach { what: "tick {scene.tick}: flap {index} moved beneath a car" }
    }

    @totals.held_flaps += 1
  } else {
    if is_thrown != is_asked {
      fail Breach { what: "tick {scene.tick}: flap {index} isn't as asked" }
    }

    @totals.flap_moves += 1
  }
}
