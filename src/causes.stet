// Decides why a marshal was called, from what has lately happened to the car. NOTES.md has the
// rules.
import ./packet { Command }
import ./units { Side }

pub table Cause | label: Str {
  cornering     | "cornering"
  dead_strip    | "dead strip"
  flap          | "flap"
  lane_change   | "lane change"
  noise         | "noise"
}

// One lane of one piece, which is an index into the layout's pieces.
pub data Place { piece: Int, side: Side }

// What a call is charged to.
pub data Charge { place: Place, cause: Cause }

// What a car's next call may be charged to. A car starts a new one whenever it comes off.
pub type Trail {
  // These two go back to the last packet that the car obeyed and that didn't brake.
  first_lost_braking: Charge? = none,
  last_lane_change: Place? = none,
  // The latest packet, if it was lost and had the button released, and the same at the last sensor.
  lost_release: Charge? = none,
  lost_release_at_sensor: Charge? = none,
}

pub fn Trail.new() -> Trail { Trail {} }

pub fn Trail.obey_packet(edit self, does_brake: Bool) {
  @lost_release = none
  if does_brake { return }
  @first_lost_braking = none
  @last_lane_change = none
}

// `meant` is what the driver meant to send.
pub fn Trail.lose_packet(edit self, loss: Charge, meant: Command, does_brake: Bool) {
  if does_brake and @first_lost_braking is none { @first_lost_braking = loss }
  @lost_release = if meant.is_changing_lane { none } else { loss }
}

pub fn Trail.cross_sensor(edit self) { @lost_release_at_sensor = @lost_release }

pub fn Trail.change_lanes(edit self, from: Place) { @last_lane_change = from }

pub fn Trail.charge_for_slide(self, place: Place, is_inner_lane: Bool) -> Charge {
  if @first_lost_braking is some(loss) { return loss }
  if is_inner_lane and @last_lane_change is some(switch) {
    return Charge { place: switch, cause: :lane_change }
  }

  Charge { place, cause: :cornering }
}

// `has_asked` is whether the car asked to change lanes at this switch's sensor.
pub fn Trail.charge_for_swipe(self, place: Place, has_asked: Bool) -> Charge {
  if not has_asked { return Charge { place, cause: :flap } }
  @lost_release_at_sensor else Charge { place, cause: :lane_change }
}
