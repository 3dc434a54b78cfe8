// Finds the cars that are stuck at the end of a race. It looks at each car just twice, so the ticks
// cost no more.
part of race

// A car is stuck if it doesn't move for this long, and the marshal's time as well.
const stuck_delay = 30_000 / tick_ms

// The addresses of the cars that didn't move at all in the race's last `ticks`.
pub data Stuck { cars: List<Int> = [], ticks: Int = 0 }

// Every move changes this. One that ends where it began has passed the line, and so has either
// started a lap or been uncounted.
data Progress { side: Side, nose: Int, lap_start: Int?, uncounted: Int }

// Runs all of a new race's ticks.
fn Race.run_to_end(edit self, last: Tick) -> Stuck {
  proved require @now == 0 and @is_ready(0, 0) and @minds_flaps(0) and not @should_retry

  ticks = stuck_delay + @marshal_ticks
  if last < ticks {
    @run_until(last)
    return Stuck { ticks }
  }

  @run_until(last - ticks)
  earlier = List.filled_by(@cars.size, address => @progress(address))
  @run_until(last)
  var cars = List<Int>()
  for address, progress in earlier {
    if progress is not none and progress == @progress(address) { cars.push(address) }
  }

  Stuck { cars, ticks }
}

// It's none while the car skids, since its glide is already where it will stop.
fn Race.progress(self, address: Address) -> Progress? {
  car = @cars[address]
  if car.status is :off_track(stops_at) and @now < stops_at { return none }
  Progress {
    side: car.side,
    nose: @glides[address].at(@now).nose,
    lap_start: car.counter.lap_start,
    uncounted: car.troubles.count(:missed_checkpoint),
  }
}
