// Lays the pieces out on the floor, to see how much of it they take and whether their ends meet.
// This is the only use of floats for geometry, and the race doesn't depend on it.
import ./layout { Curve, Layout }
import ./units { millimeter }

// From the center line to the edge of the track.
const half_width = 100 * millimeter

// The first piece runs along the length. `gap` is from the end of the last piece to the start line,
// and `skew` is the angle between them, in thousandths of a degree.
pub data Footprint { length: Int, width: Int, gap: Int, skew: Int }

// A point on the center line, and the box around all of the track before it.
type Walk {
  x: F64 = 0.0,
  y: F64 = 0.0,
  heading: Int = 0,  // In thousandths of a degree to the left.
  low: (F64, F64) = (0.0, 0.0),
  high: (F64, F64) = (0.0, 0.0),
}

pub fn footprint(layout: Layout) -> Footprint {
  var walk = Walk {}
  walk.take_in_edges()
  for piece in layout.pieces {
    if piece.shape is :curve(curve) {
      walk.turn(curve)
    } else {
      walk.step(F64(piece.shape.length(:left)), radians(walk.heading))
      walk.take_in_edges()
    }
  }

  skew = walk.heading.floor_mod(360_000)
  Footprint {
    length: whole(walk.high.0 - walk.low.0),
    width: whole(walk.high.1 - walk.low.1),
    gap: whole(walk.x.hypot(walk.y)),
    skew: min(skew, 360_000 - skew),
  }
}

fn radians(angle: Int) -> F64 { (F64(angle) / 1000.0).to_radians() }

fn whole(distance: F64) -> Int {
  distance.round().to_int() else panic("a lane's length is an Int")
}

fn Walk.step(edit self, distance: F64, direction: F64) {
  @x += distance * direction.cos()
  @y += distance * direction.sin()
}

// Follows chords that end at each right angle, since that's where a curve reaches furthest.
fn Walk.turn(edit self, curve: Curve) {
  sign = if curve.turn is :left { 1 } else { -1 }
  var rest = curve.angle
  while rest > 0 {
    angle = min(rest, 90_000 - (sign * @heading).floor_mod(90_000))
    half = radians(angle) / 2.0
    @step(2.0 * F64(curve.radius) * half.sin(), radians(@heading) + F64(sign) * half)
    @heading += sign * angle
    @take_in_edges()
    rest -= angle
  }
}

fn Walk.take_in_edges(edit self) {
  across_x = F64(half_width) * radians(@heading).sin().abs()
  across_y = F64(half_width) * radians(@heading).cos().abs()
  @low = (min(@low.0, @x - across_x), min(@low.1, @y - across_y))
  @high = (max(@high.0, @x + across_x), max(@high.1, @y + across_y))
}
