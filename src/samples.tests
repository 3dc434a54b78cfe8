// Layouts that several modules' tests use.
import ./layout { Layout }

pub fn with_one_car(pieces: Str) -> Layout { layout.parse("{pieces}\ndriver ann\ncar red ann") }
