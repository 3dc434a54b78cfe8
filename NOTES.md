# Notes

## Open questions
- Should a car that has come off still be in the way? It's in no lane until it's put back, so rules 1
  and 2 leave it out: it can skid past a car and be put back ahead of it, others drive by where it
  lies, and it holds no flap still. It could instead stop behind the car ahead, and block the lane.
- Should a skid over the line void the lap? It now runs on to the next crossing, and counts as one
  slow lap, whose checkpoints may have been crossed on different times round.
- Should a car be held behind where the one ahead is, and not where it was a tick before? At 5 m/s
  that's 25 mm. A car that changes lanes into less room than that slows the one behind, which can be
  counted as a bump though it was no faster.
- Should a marshal help a car that's at rest on `noise=100`? It never hears a packet, so if its
  throttle is off it blocks its lane for good, and the report shows only garbled packets.
- The spec gives no file format, packet format or physics, so all of them are this program's own,
  and copy no maker's system. The figures in them are plausible, but weren't measured on real cars.
- Should a track whose ends don't meet be refused? It's raced as if they did, with a warning, since
  real track flexes and a club may want to try part of a layout.
- Should a race be able to end after a number of laps? It only ends by time, since on a bad layout
  no lap may ever count.

## Rules that must always hold
1. Cars never pass through each other in one lane.
2. A switch never moves beneath a car.
3. A car obeys only intact packets that are addressed to it.
4. A lap counts only after every checkpoint has been crossed in order.
5. The same file and options always give the same race.

## Other rules
- Every car is 150 mm long. The lanes are 100 mm apart, and the track is 200 mm wide.
- Cars start at rest behind the line, in the file's order, left and right in rows 250 mm apart. Lap 1
  is timed from a car's first crossing of the line.
- The most laps wins, and then whoever finished that many first. A place in the lap chart is the
  order in which the cars finished that lap. Cars that are level to the microsecond share a place, and
  so do all those with no laps.
- With more cars, each gets a packet less often, so drivers brake earlier and leave longer gaps.
- A car that catches another is held behind it. It's a bump if it loses 0.5 m/s or more at once, and
  neither car comes off.
- A car that comes off skids on along its lane, slowing at 10 m/s². No sensor sees it meanwhile, so a
  checkpoint just after a corner costs laps. A skid over the line makes two laps count as one.
- A marshal puts it back where it stopped, once there's 1 m clear behind, or after 2 s in any gap.
  It still has its last command.
- On a dead strip a car coasts, slowing at 2 m/s², and keeps its last command for the far side. If it
  stops there, it blocks the lane until a marshal pushes it off at 0.5 m/s. A car that starts or is
  put back on a dead strip is pushed at once.
- A switch has its sensor at the start, its flap from 100 to 150 mm and its fork at 200 mm. A car in
  either lane holds the flap still, and the latest request waits until it's clear. So a car close
  behind another goes the same way.
- At the fork, the whole car changes lanes at once. If there's no room it comes off, and the car that
  it hit carries on.
- Drivers who look want 300 mm clear, ahead and behind, before they press the lane change button.
  They brake for the lane that they're in, so a switch just before a corner can catch them out.
- Trouble spots are ranked by calls for a marshal, then by other incidents, and then by lost packets.
- Times on the command line are rounded down to a whole tick.
