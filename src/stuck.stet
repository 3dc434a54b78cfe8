// Finds the cars that are stuck at the end of a race. It looks at each car just twice, so the ticks
// cost no more.
part of race

// A car is stuck if it doesn't move for this long, and the marshal's time as well.
const stuck_delay = 30_000 / tick_ms

// The addresses of the cars that didn't move at all in the race's last `ticks`.
pub data Stuck { cars: List<Int> = [], ticks: Int = 0 }

// Every move changes this. One that ends where it began has passed the line, and so has either
// started a lap or been uncounted.
data Progress { side: Side, nose: Int, lap_start: Int?, uncounted: Int }

fn Race.stuck_ticks(self) -> Int { stuck_delay + @marshal_ticks }

fn Race.progress_of_all(self) -> List<Progress?> {
  List.filled_by(@cars.size, address => @progress(address))
}

// `earlier` is the cars' progress as it was `stuck_ticks` ago.
fn Race.stuck_since(self, earlier: [Progress?]) -> Stuck {
  var cars = List<Int>()
  for address, progress in earlier {
    if progress is not none and progress == @progress(address) { cars.push(address) }
  }

  Stuck { cars, ticks: @stuck_ticks() }
}

// It's none while the car skids, since its glide is already where it will stop.
fn Race.progress(self, address: Address) -> Progress? {
  car = @cars[address]
  if car.status is :off_track(stops_at) and @now < stops_at { return none }
  Progress {
    side: car.side,
    nose: @glides[address].at(@now).nose,
    lap_start: car.counter.lap_start,
    uncounted: car.troubles.count(:uncounted),
  }
}
