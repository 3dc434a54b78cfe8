// Counts each trouble, against the car and against a piece.
part of race

// Counts a trouble at the piece where the car is.
fn Race.record(edit self, address: Address, trouble: Trouble) {
  claim @has_charged(old self, Int(trouble is :slid_off | :swiped | :stalled))

  @record_at(address, @stretch_of(address).piece, trouble)
  if trouble.severity is :needs_marshal { @note_call(address, trouble) }
}

fn Race.record_at(edit self, address: Address, piece: Int, trouble: Trouble) {
  claim @has_only_counted(old self)

  @spots[piece][Int(@cars[address].side)].add(trouble)
  @cars[address].troubles.add(trouble)
}

// Counts each checkpoint, and the line, that a car passes while it's off the track, on its way from
// stretch `first` to the place `end`.
fn Race.record_uncounted(edit self, address: Address, first: Int, end: Int) {
  claim @has_only_counted(old self)

  side = @cars[address].side
  var index = first, rest = end
  while rest >= @track.stretch(side, index).end() {
    index = @track.index_after(index)
    Stretch { mark, piece, .. } = @track.stretch(side, index)
    if mark is :start_line { rest -= @rings[Int(side)].length }
    if mark is :start_line | :checkpoint(_) { @record_at(address, piece, :uncounted) }
  }
}
