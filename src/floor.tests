import ./samples { with_one_car }

// The length, width and gap in millimeters, and the skew in degrees.
fn measure(pieces: Str) -> [Int; 4] {
  Footprint { length, width, gap, skew } = footprint(with_one_car(pieces))
  [nearest_mm(length), nearest_mm(width), nearest_mm(gap), skew / 1000]
}

fn nearest_mm(distance: Int) -> Int { (distance + millimeter / 2) / millimeter }

test measure {
  "straight 650\nswitch left"               => [1000, 200, 1000, 0]
  "curve right 400 17\ncurve right 400 343" => [1000, 1000, 0, 0]
  "curve left 400 360\ncurve right 400 360" => [1000, 1800, 0, 0]
  "curve right 400 270"                     => [1000, 1000, 566, 90]
  "straight 2000\ncurve left 400 180\nstraight 1970\ncurve left 400 180" => [2970, 1000, 30, 0]
}
