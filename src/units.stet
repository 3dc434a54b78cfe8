// The fixed-point units of the race. Distances are in nanometers and time is in ticks, so a speed
// is also the distance that a car covers in one tick. Every number that a layout file can give
// converts to these units exactly.

pub const tick_ms = 5
pub const tick_microseconds = tick_ms * 1000

pub const millimeter = 1_000_000
pub const meter = 1000 * millimeter
pub const meter_per_second = meter / 1000 * tick_ms
pub const meter_per_second_squared = meter_per_second / 1000 * tick_ms

// At this speed a car covers 100 mm in a tick, which is less than its own length.
pub const max_speed = 20 * meter_per_second

pub type Speed = Int where 0 <= it <= max_speed

// The speed that's gained or lost in one tick.
pub const max_rate = 100 * meter_per_second_squared
pub type Rate = Int where meter_per_second_squared <= it <= max_rate

// A number of ticks. It has room for the longest race and the slowest marshal, at 10,000 hours
// each.
pub type Tick = Int where 0 <= it < 1 << 34

// A place or a tick that never comes.
pub const not_ever = Int.max_value()

pub const car_length = 150 * millimeter
pub const lane_spacing = 100 * millimeter

// A lane, as a driver sees it who is going the way of the race.
pub type Side = left | right

// A side's number, which indexes whatever there's one of for each lane.
pub type Lane = Int where 0 <= it < 2

pub fn Side.other(self) -> Side {
  if self is :left { :right } else { :left }
}

// Formats a distance in meters, to the nearest millimeter.
pub fn meters_text(distance: Int) -> Text {
  thousandths_text((distance + millimeter / 2) / millimeter)
}

// Formats a time in seconds, to the nearest millisecond.
pub fn seconds_text(microseconds: Int) -> Text { thousandths_text((microseconds + 500) / 1000) }

pub fn thousandths_text(thousandths: Int) -> Text {
  require thousandths >= 0

  "{thousandths / 1000}.{(thousandths % 1000).zero_pad(3)}"
}

test meters_text {
  0             => "0.000"
  1_499_999     => "0.001"
  9_999_500_000 => "10.000"
}
