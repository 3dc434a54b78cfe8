// Layouts that several modules' tests use.
import random { Rng }
import ./layout { Layout }
import ./units { Tick, thousandths_text }

// Which random layouts get which check, and for how many ticks: a comparison with the plain version
// in comparison.tests, and a steward in rules.tests. `races` is how many are run for each generated
// input, so that the quick ones are tried more often.
pub table Family | plain_ticks: Tick? | steward_ticks: Tick? | races: Size {
  few_cars       | 1500               | none                 | 4
  many_cars      | 1000               | none                 | 2
  any_field      | none               | 3000                 | 2
  odd            | 2000               | 3000                 | 4
  with_springs   | 1500               | 3000                 | 4
  crowded        | 7000               | 12_000               | 1
}

pub fn Family.layout(self, seed: Int) -> Layout {
  match self {
    :few_cars => random_layout(seed)
    :many_cars => random_layout(seed, 32)
    :any_field => random_layout(seed, [4, 16, 64][seed.floor_mod(3)])
    :odd => odd_layout(seed)
    :with_springs => sprung_layout(seed)
    :crowded => crowded_layout(seed)
  }
}

// A seed and a marshal's ticks for each of a family's races.
pub type Draws = [(Int, u8); 4]

pub fn with_one_car(pieces: Str) -> Layout { layout.parse("{pieces}\ndriver ann\ncar red ann") }

fn one_of(edit rng: Rng, choices: Str) -> Text {
  words = choices.words().list()
  words[rng.below(words.size)]
}

// A short, crowded and faulty circuit, so that a few seconds on it have every kind of trouble.
pub fn random_layout(seed: Int, max_cars: Int = 8) -> Layout {
  layout.parse(random_file(seed, max_cars))
}

pub fn random_file(seed: Int, max_cars: Int = 8) -> Text {
  var rng = random.new(seed), text = "straight {max_cars * 125}\n"
  for _ in 0..rng.between(0, 12) {
    side = one_of(edit rng, "left right")
    text.add(match rng.below(8) {
      0 => "checkpoint\nstraight 1"
      1 | 2 => "straight {one_of(edit rng, "1 30 350 900 2500")}"
      3 | 4 => "curve {side} {one_of(edit rng, "100 300 900")} {one_of(edit rng, "1 45 180")}"
      else => "switch {side}"
    })

    if rng.below(6) == 0 { text.add(" dead={one_of(edit rng, "left right both")}") }
    if rng.below(5) == 0 { text.add(" noise={one_of(edit rng, "10 60 100")}") }
    text.add(if rng.below(6) == 0 { "\ncheckpoint\n" } else { "\n" })
  }

  for number in 0..rng.between(1, max_cars) {
    text.add("driver {number} nerve={one_of(edit rng, "50 90 100 150")}")
    text.add(" wobble={one_of(edit rng, "0 30 1000")} headway={one_of(edit rng, "0 0 50 5000")}")
    text.add(" lanes={one_of(edit rng, "keep left right pass weave weave")}\n")
    text.add("car {number} {number} speed={one_of(edit rng, "1 3.3 5 20")}")
    for name in ["accel", "brake", "grip"] { text.add(" {name}={one_of(edit rng, "1 8 20 100")}") }
    text.add("\n")
  }

  text
}

// A number with three decimals, which is often at one end of its range.
fn number_in(edit rng: Rng, low: Int, high: Int) -> Text {
  match rng.below(4) {
    0 => "{low}"
    1 => "{high}"
    else => thousandths_text(rng.between(low * 1000, high * 1000))
  }
}

// Has what `random_layout` never does: any piece just after the line, numbers that aren't round,
// and lanes that are kilometers long or barely hold the grid.
pub fn odd_layout(seed: Int) -> Layout {
  var rng = random.new(seed), pieces = List<Text>()
  (max_length, max_radius) = if rng.below(4) == 0 { (100_000, 100_000) } else { (1000, 400) }
  for _ in 0..rng.between(0, 12) {
    side = one_of(edit rng, "left right")
    dead = one_of(edit rng, "none none none none none none none left right both")
    noise = if rng.below(3) == 0 { number_in(edit rng, 0, 100) } else { "0" }
    rails = "dead={dead} noise={noise}"
    pieces.push(match rng.below(4) {
      0 => "checkpoint\n"
      1 => "straight {number_in(edit rng, 1, max_length)} {rails}\n"
      2 => "switch {side} {rails}\n"
      else => {
        radius = number_in(edit rng, 100, max_radius)
        "curve {side} {radius} {number_in(edit rng, 1, 360)} {rails}\n"
      }
    })
  }

  car_count = rng.between(1, 8)
  room_for_grid = if rng.below(8) == 0 {
    "straight 100000\n".repeat(25)
  } else {
    "straight {car_count.ceil_div(2) * 250}\n"
  }

  pieces.insert(rng.between(0, pieces.size), room_for_grid)
  var text = pieces.join("")
  for number in 0..car_count {
    text.add("driver {number} nerve={number_in(edit rng, 50, 150)}")
    text.add(" wobble={number_in(edit rng, 0, 1000)} headway={number_in(edit rng, 0, 200)}")
    text.add(" lanes={one_of(edit rng, "keep left right pass weave")}\n")
    text.add("car {number} {number} speed={number_in(edit rng, 1, 20)}")
    for name in ["accel", "brake", "grip"] { text.add(" {name}={number_in(edit rng, 1, 100)}") }
    text.add("\n")
  }

  layout.parse(text)
}

// A small circuit that barely holds its grid, with places where cars queue or stop for good. Those
// that come off often find their place taken, or the whole lane full.
pub fn crowded_layout(seed: Int) -> Layout {
  var rng = random.new(seed), pieces = List<Text>()
  for _ in 0..rng.between(2, 4) {
    side = one_of(edit rng, "left right")
    piece = match rng.below(3) {
      0 => "switch {one_of(edit rng, "left left right")}"
      1 => "curve {side} {one_of(edit rng, "100 200")} {one_of(edit rng, "45 90 180")}"
      else => "straight {one_of(edit rng, "150 301 500")}"
    }

    rails = if rng.below(3) == 0 { one_of(edit rng, "noise=100 dead=left dead=both") } else { "" }
    pieces.push("{piece} {rails}{if rng.below(3) == 0 { "\ncheckpoint" } else { "" }}\n")
  }

  for piece in ["switch left\n", "curve left 200 90\n"] {
    pieces.insert(rng.between(0, pieces.size), piece)
  }

  var text = pieces.join("")
  bare = with_one_car(text)
  rows = min(bare.lane_length(:left), bare.lane_length(:right)) / layout.grid_spacing
  headway = one_of(edit rng, "0 50 500")
  for number in 0..2 * rows - rng.below(2) {
    text.add("driver {number} nerve={one_of(edit rng, "70 70 100 150")}")
    text.add(" headway={headway} lanes={one_of(edit rng, "keep weave weave weave")}\n")
    text.add("car {number} {number} speed={one_of(edit rng, "1 2 2 5")}")
    text.add(" accel={one_of(edit rng, "8 100")} grip={one_of(edit rng, "1 20 20")}\n")
  }

  layout.parse(text)
}

// Gives most of the switches a spring. The short ones often run out before the car is across.
pub fn sprung(take plan: Layout, seed: Int) -> Layout {
  var rng = random.stream(seed, 1)
  for edit piece in plan.pieces {
    :switch_to(to, _) = piece.shape else continue
    longest = [3, 30, 30, 200, 2000][rng.below(5)]
    if rng.below(6) > 0 { piece.shape = :switch_to(to, rng.between(1, longest)) }
  }

  plan
}

fn sprung_layout(seed: Int) -> Layout {
  sprung(
    match seed.floor_mod(4) {
      0 => odd_layout(seed)
      1 => random_layout(seed, 20)
      else => random_layout(seed)
    },
    seed,
  )
}

const club_text: [u8] = embed "../examples/club.txt"

// The club circuit, with some of its cars, chosen by the seed.
pub fn club(car_count: Size, seed: Int) -> Layout {
  var plan = layout.parse(club_text), rng = random.new(seed)
  plan.cars = rng.sample(plan.cars, car_count)
  plan
}

// A full field, whose slower cars stall on a dead strip, so that it queues back over two switches.
// The queue seldom leaves those clear, so there are two more beyond the strip.
pub fn jammed() -> Layout {
  var text = """
    straight 1500
    switch left
    checkpoint
    switch right
    straight 600
    straight 400 dead=both
    curve left 400 180
    switch left
    switch right
    checkpoint
    straight 9000
    """
  for number in 0..64 {
    habit = ["weave", "keep", "pass", "left", "right"][number % 5]
    text.add("\ndriver {number} lanes={habit} headway={number % 3 * 25}")
    text.add("\ncar {number} {number} speed={if number % 16 < 2 { 1 } else { 3 + number % 4 }}")
  }

  layout.parse(text)
}
