// Reads a layout file, whose format is in README.md.
import ./units { Side, lane_spacing, millimeter }
import ./words { Line, Mistake, Quantity }

// The first piece is the start line, which isn't in the file.
pub data Layout { pieces: List<Piece> }

pub data Piece { line_number: Int, shape: Shape }

pub type Shape = start_line | checkpoint | straight(Int) | curve(Curve)

// The radius is that of the center line, and the angle is in thousandths of a degree.
pub data Curve { turn: Side, radius: Int, angle: Int }

pub fn Curve.lane_radius(self, side: Side) -> Int {
  if side == @turn { @radius - lane_spacing / 2 } else { @radius + lane_spacing / 2 }
}

pub fn Shape.length(self, side: Side) -> Int {
  match self {
    :start_line | :checkpoint => 0
    :straight(length) => length
    // 355/113 is pi to seven digits. The radius is a whole number of micrometers.
    :curve(curve) => curve.lane_radius(side) / 1000 * curve.angle * 355 / (113 * 180)
  }
}

pub fn Layout.lane_length(self, side: Side) -> Int {
  @pieces.sum(piece => piece.shape.length(side))
}

pub fn parse(text: Str) -> Layout fails Mistake {
  var layout = Layout { pieces: [Piece { line_number: 0, shape: :start_line }] }
  for index, words in text.lines() {
    var line = Line(index + 1, words)
    if line.is_empty() { continue }
    keyword = line.operand("keyword")
    layout.pieces.push(read_piece(keyword, edit line))
    line.finish()
  }

  if layout.lane_length(:left) == 0 {
    fail Mistake { line_number: none, message: "there's no track" }
  }

  layout
}

fn read_piece(keyword: Str, edit line: Line) -> Piece {
  shape: Shape = match keyword {
    "checkpoint" => :checkpoint
    "straight" => :straight(read_distance(edit line, "length", 1))
    "curve" => :curve(read_curve(edit line))
    else => fail line.mistake("unknown keyword '{keyword}'")
  }

  Piece { line_number: line.number, shape }
}

fn read_curve(edit line: Line) -> Curve {
  turn = read_side(edit line)
  radius = read_distance(edit line, "radius", 100)
  angle = line.number_operand(Quantity { name: "angle", low: 1, high: 360, unit: "degrees" })
  Curve { turn, radius, angle }
}

// The upper limit keeps the squares of speeds that drivers work with inside 64 bits.
fn read_distance(edit line: Line, name: Str, low: Int) -> Int {
  line.number_operand(Quantity { name, low, high: 100_000, unit: "mm" }) * (millimeter / 1000)
}

fn read_side(edit line: Line) -> Side {
  word = line.operand("direction")
  Side.from_name(word) else fail line.mistake("direction must be left or right, not '{word}'")
}
