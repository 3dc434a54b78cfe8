// Reads a layout file, whose format is in README.md.
import ./packet { address_count }
import ./switch { Spring }
import ./units {
  Rate, Side, Speed, lane_spacing, max_speed, meter_per_second, meter_per_second_squared,
  millimeter, tick_microseconds,
}
import ./words { Line, Mistake, Quantity }

// The length of lane that each car takes on the starting grid.
pub const grid_spacing = 250 * millimeter

// The first piece is the start line, which isn't in the file. A car's index is its address.
pub data Layout { pieces: List<Piece>, cars: List<CarSpec> = [] }

pub type TopSpeed = Speed where it >= meter_per_second

// These are in microseconds.
pub const max_wobble = 1_000_000
pub type Wobble = Int where 0 <= it <= max_wobble
pub const max_headway = 5_000_000
pub type Headway = Int where 0 <= it <= max_headway

pub data CarSpec {
  name: Text,
  driver: Habits,
  top_speed: TopSpeed,
  acceleration: Rate,
  braking: Rate,
  grip: Rate,  // The most sideways speed that the car can gain in one tick without sliding off.
}

pub data Habits {
  name: Text,
  nerve: Int,        // The speed aimed for in a curve, in 100,000ths of the speed that slides off.
  wobble: Wobble,    // How early or late the driver may brake.
  headway: Headway,  // How long the driver stays behind the car ahead.
  lanes: LaneHabit,
}

pub type LaneHabit =
  | keep  // Never changes lanes.
  | left  // Heads for the left lane.
  | right
  | pass   // Changes when held up.
  | weave  // Changes at every switch, and is the only one who doesn't look first.

// `label` is how the report names the piece.
pub data Piece { line_number: Int, label: Text, shape: Shape, rails: [Rails; 2] = [Rails {}; 2] }

// Dead rails carry neither power nor packets. `noise` is how many in 100,000 packets are garbled.
pub data Rails { is_dead: Bool = false, noise: Int = 0 }

pub type Shape = start_line | checkpoint | straight(Int) | curve(Curve) | switch_to(Side, Spring?)

// The radius is that of the center line, and the angle is in thousandths of a degree.
pub data Curve { turn: Side, radius: Int, angle: Int }

pub fn Curve.lane_radius(self, side: Side) -> Int {
  if side == @turn { @radius - lane_spacing / 2 } else { @radius + lane_spacing / 2 }
}

pub fn Shape.length(self, side: Side) -> Int {
  match self {
    :start_line | :checkpoint => 0
    :straight(length) => length
    :switch_to(_, _) => switch.piece_length
    // 355/113 is pi to seven digits. The radius is a whole number of micrometers.
    :curve(curve) => curve.lane_radius(side) / 1000 * curve.angle * 355 / (113 * 180)
  }
}

pub fn Shape.spring(self) -> Spring? {
  if self is :switch_to(_, spring) { spring } else { none }
}

pub fn Layout.lane_length(self, side: Side) -> Int {
  @pieces.sum(piece => piece.shape.length(side))
}

const byte_order_mark = "\u{feff}"

pub fn parse(contents: [u8]) -> Layout fails Mistake {
  var layout = Layout {
    pieces: [Piece { line_number: 0, label: "start line", shape: :start_line }],
  }

  var drivers = Map<Text, Habits>()
  lines = contents.strip_prefix(byte_order_mark) else contents
  for index, words in lines.split('\n') {
    var line = Line(index + 1, words)
    if line.is_empty() { continue }
    keyword = line.operand("keyword")
    match keyword {
      "driver" => {
        habits = read_driver(edit line)
        if drivers.has(habits.name) { fail line.mistake("two drivers are named '{habits.name}'") }
        drivers[habits.name] = habits
      }
      "car" => {
        car = read_car(edit line, drivers)
        if layout.cars.any(other => other.name == car.name) {
          fail line.mistake("two cars are named '{car.name}'")
        }

        if layout.cars.size == address_count {
          fail line.mistake("a packet can address only {address_count} cars")
        }

        layout.cars.push(car)
      }
      else => layout.pieces.push(read_piece(keyword, edit line))
    }

    line.finish()
  }

  if layout.reason_not_to_race() is some(message) { fail Mistake { line_number: none, message } }
  layout
}

fn Layout.reason_not_to_race(self) -> Str? {
  shorter_lane = min(@lane_length(:left), @lane_length(:right))
  if shorter_lane == 0 { return "there's no track" }
  if @cars.is_empty() { return "there are no cars" }
  if shorter_lane < @cars.size.ceil_div(2) * grid_spacing {
    return "the track is too short for the starting grid"
  }

  none
}

fn read_driver(edit line: Line) -> Habits {
  Habits {
    name: line.operand("driver's name"),
    nerve: line.number_setting(Quantity { name: "nerve", low: 50, high: 150, unit: "percent" }, 90),
    wobble: line.number_setting(Quantity { name: "wobble", low: 0, high: 1000, unit: "ms" }, 10),
    headway: line.number_setting(Quantity { name: "headway", low: 0, high: 5000, unit: "ms" }, 50),
    lanes: read_lane_habit(edit line),
  }
}

fn read_lane_habit(edit line: Line) -> LaneHabit {
  word = line.setting("lanes") else return :pass
  LaneHabit.from_name(word)
    else fail line.mistake("lanes must be keep, left, right, pass or weave, not '{word}'")
}

fn read_car(edit line: Line, drivers: Map<Text, Habits>) -> CarSpec {
  name = line.operand("car's name")
  driver_name = line.operand("driver's name")
  driver =
    drivers.get(driver_name) else fail line.mistake("no driver above is named '{driver_name}'")
  speeds = Quantity { name: "speed", low: 1, high: max_speed / meter_per_second, unit: "m/s" }
  CarSpec {
    name,
    driver,
    top_speed: line.number_setting(speeds, 5) * (meter_per_second / 1000),
    acceleration: read_acceleration(edit line, "accel", 8),
    braking: read_acceleration(edit line, "brake", 12),
    grip: read_acceleration(edit line, "grip", 20),
  }
}

fn read_acceleration(edit line: Line, name: Str, usual: Int) -> Rate {
  thousandths = line.number_setting(Quantity { name, low: 1, high: 100, unit: "m/s^2" }, usual)
  thousandths * (meter_per_second_squared / 1000)
}

fn read_piece(keyword: Str, edit line: Line) -> Piece {
  shape: Shape = match keyword {
    "checkpoint" => :checkpoint
    "straight" => :straight(read_distance(edit line, "length", 1))
    "switch" => :switch_to(read_side(edit line), read_spring(edit line))
    "curve" => :curve(read_curve(edit line))
    else => fail line.mistake("unknown keyword '{keyword}'")
  }

  rails = if shape is :checkpoint { [Rails {}; 2] } else { read_rails(edit line) }
  Piece { line_number: line.number, label: line.text, shape, rails }
}

fn read_rails(edit line: Line) -> [Rails; 2] {
  noise = line.number_setting(Quantity { name: "noise", low: 0, high: 100, unit: "percent" }, 0)
  dead = line.setting("dead") else "none"
  if dead is not "none" | "left" | "right" | "both" {
    fail line.mistake("dead must be none, left, right or both, not '{dead}'")
  }

  [
    Rails { is_dead: dead is "left" | "both", noise },
    Rails { is_dead: dead is "right" | "both", noise },
  ]
}

fn read_spring(edit line: Line) -> Spring? {
  times = Quantity { name: "spring", low: 5, high: 10_000, unit: "ms" }
  microseconds = try line.optional_number_setting(times)
  microseconds / tick_microseconds
}

fn read_curve(edit line: Line) -> Curve {
  turn = read_side(edit line)
  radius = read_distance(edit line, "radius", 100)
  angle = line.number_operand(Quantity { name: "angle", low: 1, high: 360, unit: "degrees" })
  Curve { turn, radius, angle }
}

// The upper limit keeps the squares of speeds that drivers work with inside 64 bits.
fn read_distance(edit line: Line, name: Str, low: Int) -> Int {
  line.number_operand(Quantity { name, low, high: 100_000, unit: "mm" }) * (millimeter / 1000)
}

fn read_side(edit line: Line) -> Side {
  word = line.operand("direction")
  Side.from_name(word) else fail line.mistake("direction must be left or right, not '{word}'")
}
