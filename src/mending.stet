// Finds what's worth mending, by racing again with one thing mended.
import ./causes { Charge, Place }
import ./layout { Layout }
import ./race { Outcome, Settings }
import ./switch

// The change in all the cars' laps together from those of `outcome`, if there's anything to mend.
pub fn laps_gained(layout: Layout, settings: Settings, outcome: Outcome, charge: Charge) -> Int? {
  again = race.run(try mended(layout, charge), Settings { ..settings, asks_why: false })
  total_laps(again) - total_laps(outcome)
}

fn total_laps(outcome: Outcome) -> Int { outcome.cars.sum(car => car.laps.size) }

// The piece keeps its old label.
fn mended(layout: Layout, charge: Charge) -> Layout? {
  claim (result is none) == (charge.cause is :cornering)

  // Nothing else is touched.
  claim if result is some(after) {
    after.cars == layout.cars
      and after.pieces.size == layout.pieces.size
      and every other in 0..layout.pieces.size {
        other == charge.place.piece or after.pieces[other] == layout.pieces[other]
      }
  }

  Place { piece: index, side } = charge.place
  var after = copy layout
  edit piece = after.pieces[index]
  match charge.cause {
    :cornering => return none
    :dead_strip => piece.rails[Int(side)].is_dead = false
    :noise => for edit rails in piece.rails { rails.noise = 0 }
    :flap | :lane_change => piece.shape = :straight(switch.piece_length)
  }

  after
}
