// What can go wrong for a car, and counts of it.

pub type Severity = needs_marshal | costs_time | loses_packet

pub table Trouble   | heading: Str | severity: Severity {
  slid_off          | "slid"       | :needs_marshal
  swiped            | "swiped"     | :needs_marshal
  stalled           | "stalled"    | :needs_marshal
  missed_checkpoint | "uncounted"  | :costs_time
  misrouted         | "misrouted"  | :costs_time
  bumped            | "bumped"     | :costs_time
  missed_packet     | "missed"     | :loses_packet
  garbled_packet    | "garbled"    | :loses_packet
}

pub data Tally { counts: [Int; Trouble.all.size] = [0; Trouble.all.size] }

pub fn Tally.add(edit self, trouble: Trouble) { @counts[Int(trouble)] += 1 }
pub fn Tally.count(self, trouble: Trouble) -> Int { @counts[Int(trouble)] }
pub fn Tally.is_empty(self) -> Bool { @counts.all(count => count == 0) }

// A key that sorts the worst first. Any amount of a milder trouble only breaks a tie.
pub fn Tally.rank(self) -> List<Int> {
  Severity.all.map(severity => {
    -Trouble.all.sum(trouble => if trouble.severity == severity { @count(trouble) } else { 0 })
  })
}
