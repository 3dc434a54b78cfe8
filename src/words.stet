// Takes apart one line of a layout file, such as `curve left 300 90 noise=5 # the hairpin`. Words
// with an equals sign are settings, and the others are operands.

pub data Mistake { line_number: Int?, message: Text }

// A number that a line can give, with its name and its range.
pub data Quantity { name: Str, low: Int, high: Int, unit: Str }

type Number = Decimal(3)

// The words that haven't been used yet.
pub type Line {
  pub readonly number: Int,
  pub readonly text: Text,  // All of the words, with no comment.
  operands: Deque<Text>,
  settings: Map<Text, Text>,
}

// A comment is never read, so it can be in any encoding.
pub fn Line.new(number: Int, bytes: [u8]) -> Line {
  text = bytes.cut('#').0.utf8()
    else fail Mistake { line_number: number, message: "the text isn't UTF-8" }
  words = text.words().list()
  var line = Line { number, text: words.join(" "), operands: Deque(), settings: Map() }
  for word in words {
    (name, setting) = word.cut('=')
    if setting is some(value) {
      if line.settings.has(name) { fail line.mistake("{name} is set twice") }
      line.settings[name] = value
    } else {
      line.operands.push_back(word)
    }
  }

  line
}

pub fn Line.is_empty(self) -> Bool { @operands.is_empty() and @settings.is_empty() }

pub fn Line.mistake(self, message: Str) -> Mistake { Mistake { line_number: @number, message } }

pub fn Line.operand(edit self, name: Str) -> Text {
  @operands.pop_front() else fail @mistake("the {name} is missing")
}

pub fn Line.setting(edit self, name: Str) -> Text? { @settings.swap_remove(name) }

// Returns the next operand, in thousandths of its unit.
pub fn Line.number_operand(edit self, quantity: Quantity) -> Int {
  word = @operand(quantity.name)
  @thousandths(word, quantity)
}

// Returns a setting in thousandths of its unit. `usual` is in whole units.
pub fn Line.number_setting(edit self, quantity: Quantity, usual: Int) -> Int {
  @optional_number_setting(quantity) else (usual * 1000)
}

// Returns a setting in thousandths of its unit, if the line has it.
pub fn Line.optional_number_setting(edit self, quantity: Quantity) -> Int? {
  word = try @setting(quantity.name)
  @thousandths(word, quantity)
}

fn Line.thousandths(self, word: Str, quantity: Quantity) -> Int {
  Quantity { name, low, high, unit } = quantity
  if Number.read(word) is some(number) and low * 1000 <= number.units <= high * 1000 {
    return number.units
  }

  fail @mistake("{name} must be from {low} to {high} {unit}, with at most 3 decimals, not '{word}'")
}

// Fails if a word is left over, so that a misspelled setting isn't ignored.
pub fn Line.finish(self) {
  if @operands.first() is some(word) { fail @mistake("unexpected '{word}'") }
  if @settings.keys().first() is some(name) { fail @mistake("unknown setting '{name}'") }
}
