# Notes

## Rules that must always hold
1. Cars never pass through each other in one lane.
2. A switch never moves beneath a car.
3. A car obeys only intact packets that are addressed to it.
4. A lap counts only after every checkpoint has been crossed in order.
5. The same file and options always give the same race.
6. Every slide, swipe and stall is charged exactly once, so with `--why --rows 0` the calls add up to
   those three columns of the standings.
7. Asking why never changes the race or the usual report.
8. Each `laps if mended` is exactly what editing the file and racing it again would give.
9. A sprung flap goes back by itself, even if no other car ever comes to its sensor.
10. A car that's off is back within 10 s of the marshal reaching it, if its lane has room anywhere.
11. The report names every stuck car, and no other.

## Other rules
These are the rules that neither SPEC.md nor README.md gives.

### The track and the race
- The file format, the packet format and the physics are this program's own, and copy no maker's
  system. Their figures are plausible, but weren't measured on real cars.
- Every car is 150 mm long. The lanes are 100 mm apart, and the track is 200 mm wide.
- A track whose ends don't meet is raced as if they did.
- Times on the command line, and a spring's, are rounded down to a whole tick.
- Cars start at rest behind the line, in the file's order, left and right in rows 250 mm apart. Lap 1
  is timed from a car's first crossing of the line.
- The most laps wins, and then whoever finished that many first. Cars that are level to the microsecond
  share a place, in the lap chart too, and so do all those with no laps.
- Trouble spots are ranked by calls for a marshal, then by other incidents, and then by lost packets.

### Cars and marshals
- **Drivers** brake earlier and leave longer gaps when there are more cars, since each gets a packet
  less often. Those who look want 300 mm clear, ahead and behind, before they press the lane change
  button. They go by a flap as it is, whatever its spring. They brake for the lane that they're in, so
  a switch just before a corner can catch them out.
- **Bumps.** A car that catches another is held behind it. It's a bump if that leaves it 0.5 m/s or more
  below both its speed in the tick before and the speed that it would have had with a clear lane.
  Neither car comes off. It's held behind where the one ahead was a tick before, so a car that changes
  lanes just in front of another can slow it, and be bumped, though the other was no faster.
- **Dead strips.** A car coasts there, slowing at 2 m/s², and keeps its last command for the far side.
  If it stops there, it blocks the lane.
- **Skids.** A car that comes off skids on along its lane, slowing at 10 m/s², and others drive by where
  it lies. A checkpoint just after a corner costs laps, since cars skid over it.
- **Marshals** set off when a car has stalled, or has come off and stopped. None comes for noise, so a
  car at rest on `noise=100` with its throttle off blocks its lane for good. They act after the cars
  have moved, in the file's order, so the earlier car gets a gap first.
  - A stalled car is pushed off its dead strip at 0.5 m/s. One that starts or is put back on a dead
    strip is pushed at once, and that isn't a call.
  - A car that's off is put back, with its last command, once there's 1 m clear behind it, or after 2 s
    as soon as it fits. A carry is part of the same call, and may leave it touching another car.
- **Stuck cars.** A skid is a move until the car has stopped, which is up to 2 s after it came off.
  Being put back in the same place isn't a move, and a car that lies beside a full lane can be stuck.

### Switches
- A switch has its sensor at the start, its flap from 100 to 150 mm and its fork at 200 mm. A car in
  either lane holds the flap still, and the latest request waits until it's clear. So a car close
  behind another goes the same way.
- At the fork, the whole car changes lanes at once. If there's no room it comes off, and the car that
  it hit carries on.
- **Springs.** With `spring=200`, a request in tick 1000 ends in tick 1040, after the cars have moved,
  so a car that asks in tick 1040 starts the time afresh. One that doesn't ask ends the request at once.
  A request ends on time even if a car is over the flap. If the flap is thrown, a car that's on it by
  then changes lanes, and if it was held straight, that request never throws it.

### Causes, for `--why`
- A packet *brakes* if its throttle stands for less than the car's speed before that tick. One that's
  missed or garbled is judged by what the driver meant to send. It's charged at the piece and lane
  where it was lost, and on rails that are both dead and noisy, to `dead strip`. A tick's packet comes
  before the sensor or the fork that the car reaches in that tick.
- A slide goes by what happened since the car last obeyed a packet that didn't brake. It's charged to
  the earliest packet that braked and was lost. Failing that, if the car changed lanes and slid in the
  curve's inner lane, it's `lane change`, at the last switch where it changed, in the lane that it left.
  Otherwise it's `cornering`, where it slid.
- A swipe is `flap` if the car didn't ask to change at that switch's sensor, as when it started or was
  put back beyond the sensor. Failing that, if its last packet before the sensor was lost and had the
  button released, it's charged to that packet. Otherwise it's `lane change`. `flap` and `lane change`
  are charged where the swipe is counted.
- Coming off clears a car's past, so nothing from before is charged for a later call, and a car that's
  off loses no packets. A stall doesn't clear it, so a packet that was lost before a stall can be
  charged for a slide just after the push.
- A wait lasts from the tick of the call to the one in which the car is put back or pushed, or else to
  the race's last tick.
- Causes with the same seconds are ranked by the file's order, left before right, and alphabetically.
