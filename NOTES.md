# Notes

## Open questions
- The spec gives no file format, packet format or physics, so all of them are this program's own,
  and copy no maker's system.

## Rules that must always hold
1. Cars never pass through each other in one lane.
2. A switch never moves beneath a car.
3. A car obeys only intact packets that are addressed to it.
4. A lap counts only after every checkpoint has been crossed in order.
5. The same file and options always give the same race.
