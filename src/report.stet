// Writes what the command prints.
import ./layout { Layout }
import ./units { meters_text }

pub fn track_summary(layout: Layout) -> Text {
  left = meters_text(layout.lane_length(:left))
  right = meters_text(layout.lane_length(:right))
  "The left lane is {left} m long, and the right lane {right} m.\n"
}
