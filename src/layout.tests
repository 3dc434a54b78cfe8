import ./samples { with_one_car }

fn refusal(text: Str) -> Text {
  _ = parse(text) catch e { return "{e.line_number else 0}: {e.message}" }
  "accepted"
}

test "pieces keep their line numbers, past comments and blank lines" {
  expect with_one_car("# hall\n\nstraight 350.5 # pits\r\n\tcurve right 300 22.5").pieces == [
    Piece { line_number: 0, label: "start line", shape: :start_line },
    Piece { line_number: 3, label: "straight 350.5", shape: :straight(350_500_000) },
    Piece {
      line_number: 4,
      label: "curve right 300 22.5",
      shape: :curve(Curve { turn: :right, radius: 300_000_000, angle: 22_500 }),
    },
  ]
}

test "the inside lane of a curve is shorter" {
  circle = with_one_car("curve left 1000 360")
  expect circle.lane_length(:left) / 1000 == 5_969_026  // 2 pi times 950 mm
  expect circle.lane_length(:right) / 1000 == 6_597_345
}

test refusal {
  "curve left 100000 360\ndriver a\ncar b a" => "accepted"
  "checkpoint"                               => "0: there's no track"
  "straight 900"                             => "0: there are no cars"
  "straight 249\ndriver a\ncar b a"          => "0: the track is too short for the starting grid"
  "driver a\ndriver a"                       => "2: two drivers are named 'a'"
  "driver a\ncar b a\ncar b a"               => "3: two cars are named 'b'"
  "car b a\ndriver a"                        => "1: no driver above is named 'a'"
  "driver a nerve="                          => "1: nerve must be from 50 to 150 percent, with at most 3 decimals, not ''"
  "straight 1\nloop 3"                       => "2: unknown keyword 'loop'"
  "a=1"                                      => "1: the keyword is missing"
  "straight"                                 => "1: the length is missing"
  "straight 5 dead=yes"                      => "1: dead must be none, left, right or both, not 'yes'"
  "checkpoint dead=both"                     => "1: unknown setting 'dead'"
  "driver a lanes=all"                       => "1: lanes must be keep, left, right, pass or weave, not 'all'"
  "switch"                                   => "1: the direction is missing"
  "straight 5 6"                             => "1: unexpected '6'"
  "straight 5 bank=1"                        => "1: unknown setting 'bank'"
  "straight 5 a=1 a=2"                       => "1: a is set twice"
  "curve up 300 90"                          => "1: direction must be left or right, not 'up'"
  "straight 0"                               => "1: length must be from 1 to 100000 mm, with at most 3 decimals, not '0'"
  "curve left 99 9"                          => "1: radius must be from 100 to 100000 mm, with at most 3 decimals, not '99'"
  "curve left 100 1.0005"                    =>
    "1: angle must be from 1 to 360 degrees, with at most 3 decimals, not '1.0005'"
}

fn spring_of(piece: Str) -> Int? { with_one_car(piece).pieces[1].shape.spring() }

test spring_of {
  "switch left"                               => none
  "switch left spring=5"                      => 1
  "switch left spring=9.999"                  => 1
  "switch right dead=both spring=200 noise=5" => 40
  "switch left spring=10000"                  => 2000
}

test "a spring that's out of range, or isn't a number with three decimals at most, is refused" {
  value = each("4.999", "10000.001", "0", "-200", "200.0001", "200ms", "none", "")
  expect refusal("switch left spring={value}")
    == "1: spring must be from 5 to 10000 ms, with at most 3 decimals, not '{value}'"
}

test "only a switch can have a spring" {
  line = each("straight 350", "curve left 400 90", "checkpoint", "driver b", "car b a")
  expect refusal("driver a\n{line} spring=200") == "2: unknown setting 'spring'"
}

test "a car's settings are converted exactly, and those left out have their usual values" {
  expect parse("straight 250\ndriver ann nerve=97.5\ncar red ann speed=4.001 grip=1").cars == [
    CarSpec {
      name: "red",
      driver: Habits { name: "ann", nerve: 97_500, wobble: 10_000, headway: 50_000, lanes: :pass },
      top_speed: 20_005_000,
      acceleration: 200_000,
      braking: 300_000,
      grip: 25_000,
    },
  ]
}

test "there can be a car for each address, and no more" {
  var text = "straight 8000\ndriver a\n"
  for number in 0..64 { text.add("car {number} a\n") }
  expect refusal(text) == "accepted"
  expect refusal("{text}car extra a") == "67: a packet can address only 64 cars"
}
