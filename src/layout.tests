fn refusal(text: Str) -> Text {
  _ = parse(text) catch e { return "{e.line_number else 0}: {e.message}" }
  "accepted"
}

test "pieces keep their line numbers, past comments and blank lines" {
  expect parse("# hall\n\nstraight 350.5 # pits\r\n\tcurve right 300 22.5").pieces == [
    Piece { line_number: 0, shape: :start_line },
    Piece { line_number: 3, shape: :straight(350_500_000) },
    Piece {
      line_number: 4,
      shape: :curve(Curve { turn: :right, radius: 300_000_000, angle: 22_500 }),
    },
  ]
}

test "the inside lane of a curve is shorter" {
  circle = parse("curve left 1000 360")
  expect circle.lane_length(:left) / 1000 == 5_969_026  // 2 pi times 950 mm
  expect circle.lane_length(:right) / 1000 == 6_597_345
}

test refusal {
  "curve left 100000 360" => "accepted"
  "checkpoint"            => "0: there's no track"
  "straight 1\nloop 3"    => "2: unknown keyword 'loop'"
  "a=1"                   => "1: the keyword is missing"
  "straight"              => "1: the length is missing"
  "straight 5 6"          => "1: unexpected '6'"
  "straight 5 bank=1"     => "1: unknown setting 'bank'"
  "straight 5 a=1 a=2"    => "1: a is set twice"
  "curve up 300 90"       => "1: direction must be left or right, not 'up'"
  "straight 0"            => "1: length must be from 1 to 100000 mm, with at most 3 decimals, not '0'"
  "curve left 99 9"       => "1: radius must be from 100 to 100000 mm, with at most 3 decimals, not '99'"
  "curve left 100 1.0005" =>
    "1: angle must be from 1 to 360 degrees, with at most 3 decimals, not '1.0005'"
}
