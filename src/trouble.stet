// What can go wrong for a car, and counts of it.

pub type Severity = needs_marshal | costs_time | loses_packet

pub table Trouble | heading: Str | severity: Severity | meaning: Str {
  slid_off        | "slid"       | :needs_marshal     | "cornered too hard, and came off"
  swiped          | "swiped"     | :needs_marshal     | "was switched into a car, and came off"
  stalled         | "stalled"    | :needs_marshal     | "stopped on a dead strip"
  uncounted       | "uncounted"  | :costs_time        | "passed a checkpoint or the line while off the track"
  misrouted       | "misrouted"  | :costs_time        | "didn't go the way that it asked at a switch"
  bumped          | "bumped"     | :costs_time        | "ran into the car ahead"
  missed_packet   | "missed"     | :loses_packet      | "lost a packet on a dead strip"
  garbled_packet  | "garbled"    | :loses_packet      | "lost a packet to noise"
}

pub data Tally { counts: [Int; Trouble.all.size] = [0; Trouble.all.size] }

pub fn Tally.add(edit self, trouble: Trouble) { @counts[Int(trouble)] += 1 }
pub fn Tally.count(self, trouble: Trouble) -> Int { @counts[Int(trouble)] }
pub fn Tally.is_empty(self) -> Bool { @counts.all(count => count == 0) }

// A key that sorts the worst first. Any amount of a milder trouble only breaks a tie.
pub fn Tally.rank(self) -> List<Int> {
  Severity.all.map(severity => {
    -Trouble.all.sum(trouble => if trouble.severity == severity { @count(trouble) } else { 0 })
  })
}
