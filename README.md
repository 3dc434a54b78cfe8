# slotcars
slotcars lets a slot car club test a digital layout before filling the hall with it. On a digital
track, several cars share two lanes. They take their throttle from packets that are sent down the rails,
and change lanes at switches. You describe the track, the cars and the drivers' habits in a text file.
The program races them, and prints the standings, a lap chart and the places where cars had trouble.

## A first race
This layout is in [examples/oval.txt](examples/oval.txt). It has two cars, and a dead strip just before
the first curve.

    straight 2000
    switch right            # leads from the left lane to the right
    straight 400 dead=left  # the left lane has no power here
    straight 250
    curve left 400 180      # the radius in mm, and the angle in degrees
    checkpoint
    straight 2650
    switch left
    curve left 400 180

    driver ann nerve=95
    driver bo lanes=keep
    car red ann speed=5.5   # the car's name, and a driver from above
    car blue bo speed=3

These commands build the program, and race that layout for a minute.

    stet build -o tmp/slotcars
    tmp/slotcars examples/oval.txt --time 1m --rows 4

The race prints this report.

    The left lane is 8.199 m long, and the right lane 8.827 m.
    The track takes 4.000 m by 1.000 m, and its ends meet.

    Standings (times in seconds)
    place  car   driver  laps   best   mean  slid  missed
    1      blue  bo        19  3.055  3.061     .       .
    2      red   ann        9  5.520  5.907    12      88

    Lap chart (time and place, for 4 of 19 laps)
    lap      blue       red
      1  3.146 P1  5.670 P2
      7  3.057 P1  5.532 P2
     13  3.056 P1         -
     19  3.056 P1         -

    Trouble spots (worst first)
    line  piece                   lane  slid  missed
    5     curve left 400 180      left    10       .
    9     curve left 400 180      left     2       .
    3     straight 400 dead=left  left     .      88

    slid:    cornered too hard, and came off
    missed:  lost a packet on a dead strip

## How to read the report
- **The first lines** give the length of each lane and the floor that the track takes. They warn you if
  its ends don't meet.
- **The standings** have the winner first, with each car's laps and its best and mean lap times. Then
  there's a column for each kind of trouble that happened, and the legend at the bottom says what each
  one means. A `.` stands for none. Here red is the faster car, but it slid off 12 times, and lost.
- **The lap chart** has a row for each lap that's shown, and those are spread evenly over the race.
  `5.670 P2` means that red took 5.670 s over lap 1, and was the second car to finish it. A `-` means
  that the car didn't finish that many laps.
- **The trouble spots** say where the trouble happened, by the file's line and the lane. Here 10 of the
  slides were in the left lane of the curve on line 5, just after the dead strip where red lost 88
  packets. [`--why`](#why-the-marshals-were-called) shows that the strip is to blame.

[examples/hall.txt](examples/hall.txt) is a larger layout, whose report with `--rows 5` is
[examples/hall.out](examples/hall.out).

## The layout file
Each line has a piece, a driver or a car, and `#` starts a comment. The pieces go in racing order
from the start line. Numbers can have three decimals. All but the comments has to be UTF-8.

| Line | Meaning |
|-|-|
| `straight 1650` | A straight, from 1 mm to 100 m long |
| `curve left 400 180` | A curve, whose center line has a radius of 100 mm to 100 m, through 1 to 360 degrees |
| `switch right` | A switch, which is 350 mm long, and leads into the lane that it names |
| `checkpoint` | A place that a car has to cross for its lap to count |
| `driver ann` | A driver's name |
| `car red ann` | A car's name, and a driver from an earlier line. There can be up to 64 cars |

Settings go at the end of a line, as in `curve left 400 180 noise=5`.

| On | Setting | Range | Usually | Meaning |
|-|-|-|-|-|
| a piece | `dead` | `none`, `left`, `right`, `both` | `none` | The lanes with no power and no packets |
| | `noise` | 0 to 100 | 0 | The percentage of packets that are garbled |
| a switch | `spring` | 5 to 10000 | none | How many ms the flap stays thrown after the last car asked for it |
| a driver | `nerve` | 50 to 150 | 90 | Cornering speed, as a percentage of the speed that slides off |
| | `wobble` | 0 to 1000 | 10 | How many ms early or late they may brake |
| | `headway` | 0 to 5000 | 50 | How many ms they stay behind the car ahead |
| | `lanes` | `keep`, `left`, `right`, `pass`, `weave` | `pass` | Never changes, heads for one lane, changes when held up, or always changes without looking |
| a car | `speed` | 1 to 20 | 5 | Top speed, in m/s |
| | `accel`, `brake`, `grip` | 1 to 100 | 8, 12, 20 | In m/s². `grip` is the most that it can corner at |

A switch's sensor reads whether a passing car asks to change lanes, and throws a flap if it does.
A flap stays thrown until another car asks otherwise. With `switch right spring=200`, it also goes back
200 ms after its sensor last read a car that asked to change lanes. If a car is over it then, it waits
until it's clear. The flap is 100 mm beyond the sensor, so a slow car can find it straight again. That
car goes straight on, and counts as `misrouted`.

## Options
| Option | Usually | Meaning |
|-|-|-|
| `--time` | `10m` | How long the race lasts |
| `--marshal` | `3s` | How long a marshal takes to reach a car that has stopped |
| `--seed` | `1` | Picks the drivers' mistakes and the noise |
| `--rows` | `12` | The most laps, trouble spots and causes to show, or 0 for all |
| `--why` | | Also says why the marshals were called, and what's worth mending |

The file can be `-`, for standard input. The exit code is 1 for a mistake in the file, 2 for a wrong
option or a file that can't be read, and 3 if the output couldn't be written. A pipe that's closed early,
as by `| head`, ends it quietly with 141.

A day's race on the hall layout, with `--time 24h`, takes under a second. On the 70 m circuit in
examples/club.txt, a day takes about 0.5 s with 6 cars, 0.9 s with 20 and 1.6 s with 64, in under 1.5 MB.
Springs add little to that. `slow/time_club.sh tmp/slotcars` times those races.

## Marshals and stuck cars
A marshal pushes a car that has stalled on a dead strip, and puts one that has come off back where it
stopped. If that car isn't back 10 s after the marshal reached it, it's carried forward to the nearest
room in its lane, as soon as there is any. A checkpoint or the line that it's carried over is
`uncounted`, as in a skid.

A crowded race can jam for good, and a car can be stranded on `noise=100`. A car is *stuck* if it didn't
move at all in the race's last 30 s plus the marshal's time. A skid or a marshal's carry is a move. The
stuck cars are named straight after the standings, in the file's order, whatever `--rows` is.

    STUCK for the last 33.000 s or more: a, c

The exit code is still 0. **A jam that begins within that time isn't reported,** and a race that's
shorter than that time never has the line.

## Why the marshals were called
Trouble spots say where cars came off, and `--why` adds a table of what made them. For the race above,
it shows that the slides at the first curve come from the dead strip, and that mending the strip would
gain 12 laps.

    Causes (worst first)
    line  piece                   lane  cause       calls  seconds  laps if mended
    3     straight 400 dead=left  left  dead strip     10   33.775             +12
    9     curve left 400 180      left  cornering       2    4.910               -

Each slide, swipe or stall is a call, and is charged to one cause at one piece and lane. NOTES.md has
the exact rules. `seconds` totals the waits for a marshal, and the most come first. `laps if mended` is
the change in all the cars' laps together, when the race is run again with that one thing mended.

| Cause | What happened | How it's mended |
|-|-|-|
| `dead strip` | A car stopped there, or lost a packet that braked or released the button | That lane of the piece is live |
| `noise` | A packet that braked or released the button was garbled | The piece has no noise |
| `flap` | A car that didn't ask to change lanes was switched into another | The switch becomes `straight 350`, with the same `dead` and `noise`, and no `spring` |
| `lane change` | A car changed lanes into another, or into the inside of a curve that it slid off | The same |
| `cornering` | A car slid off for none of those reasons | It isn't, so the table shows `-` |

Each row that's shown, but for `cornering`, takes as long as the race itself. So a day on the club
circuit with 64 cars takes about 2 s a row. The table has its limits:
- **A cause is a rule of thumb.** A car that lost a packet or changed lanes might have come off anyway.
- **Things are mended one at a time,** so the gains don't add up. A second fault can hide what mending
  the first would gain, and taking out a switch can lose laps, since cars pass there.
- **A small gain may be the seed's luck.** Any change can send the race another way, so try other seeds.
- **A jam in either race can swamp `laps if mended`.** Stuck cars are only named for the race as the file
  has it, so race the edited file if a gain or a loss looks too large.

## What the report can miss
- The floor size is measured along and across the start line, so it changes with where the line is. An
  oval of 5.200 m by 1.200 m is given as 4.028 m by 4.028 m if the line is 45 degrees into a curve.
- Track that lies on other track gets no warning.
- A skid or a carry over the line makes two laps count as one, whose checkpoints may have been crossed
  on different times round.

## How it works
The clock ticks every 5 ms. In each tick the controller sends one 24-bit packet, to each of up to 64
cars in turn, and every car moves by a whole number of nanometers. Each lane's cars are in an ordered
ring, so a car is only compared with the one ahead. NOTES.md has the finer rules of the race.

The program gets that race's exact result without visiting each car in each tick. Between packets a
car's place is one sum, its *glide*. The car is woken only for a tick in which it may meet the car
ahead, a switch, a dead strip or the line, or slide off. Packets that could only repeat a car's
command are skipped, and only those that noise garbles are turned into bits.

## What's proved
The rules below are proved of every tick of every race that the command runs. `Race.tick` has the
claims, and src/rules.stet their terms. They're about cars in their slots. One that has come off is in
no lane, so it can be put back ahead of a car that it skidded past, and a flap can move where it lies.
Nothing is proved to keep the cars moving, and a race can stop in a jam that never clears.
[What's only tested](#whats-only-tested) says where each of these proofs stops.
- **Cars never pass through each other in one lane.** No two overlap at the end of a tick. Two that
  stay in a lane keep their order, and neither goes further in a tick than the other's tail was.
- **A switch never moves beneath a car.** A flap that has no car over it at the end of a tick is
  where it was last asked to be, by its sensor or its spring.
- **A sprung flap goes back by itself.** Once the spring's time has passed since the last request to
  change lanes, the flap is straight at the end of every tick in which no car is over it.
- **A car obeys only intact packets that are addressed to it.** Its command changes only in its own
  turn, on live rails, and when noise hasn't garbled that packet.
- **A car is never woken too late** for the car ahead, the line, or a place that a flap or a marshal is
  waiting for it to reach.

**A lap counts only after every checkpoint has been crossed in order.** This is proved of each car's lap
counter.
- The counter counts a lap exactly when it has been told of the line, then of every checkpoint in order,
  and then of the line again. It keeps just those laps, and the number of laps, the best time and the
  total time agree with them.
- A car that passes checkpoints without being woken is later credited with just those, in order. It
  crosses the line only once its nose is there.
- A car is credited with nothing while it's off the track or being put back.

These are proved of the parts.
- **Motion.** A glide gives the place and speed that a car with nothing in its way would have if it
  were moved in every tick. The tick that it gives for reaching a place is never late.
- **Rings.** A lane takes a car if there's room for it, and only then. When one joins or leaves, the
  lane has the same other cars, in the same order.
- **Carries.** The search for room finds the nearest place ahead where a car overlaps none, and fails
  only if there's none in the lane. A marshal who tries after 10 s puts the car back, unless the lane
  is full.
- **Bumps.** A car's move counts as a bump only if it loses 0.5 m/s or more.
- **Springs.** Each request to change lanes starts the time afresh. When a spring is told the tick, it
  ends the request if its time has run out, and only then. A switch with no spring keeps its request.
- **Packets.** A car's decoder obeys each intact packet that's addressed to it, and no other packet
  changes its command. Noise, which flips bits within a run of 8, never makes a packet that any car
  obeys. Handing a decoder a command directly does the same as sending it that command's intact packet.
- **Causes, for `--why`.** Taking notes on a car changes no car, flap or count. Each slide, swipe or
  stall that's noted is charged as exactly one call, and nothing else is. Mending changes no car, and no
  piece but the one that's charged.

## What's checked as it runs
The proofs take a track as it was surveyed. That each lane's stretches join up from the line, and that
a car's short view of them agrees with their rails, is checked once as the track is built. That a switch
lies within its lanes is checked whenever its flap is tried. With `--why`, each call and its answer are
checked to come in turn. Overflow and indexes are checked where they aren't proved. If any of those
failed, the program would stop with a panic.

## What's only tested
- **Commands.** It's only tested that a car's new command is its driver's, that a skipped packet would
  have changed nothing, and that the motor follows the decoder.
- **Waking.** It's only tested that a car is woken for slides, stalls, sensors, forks and dead strips,
  and when a jam clears.
- **Switches.** It's only tested that a sensor passes on each car's button in the right tick, that a
  switch has the file's `spring`, that no request ends too soon, and that cars go the way the flap points.
- **Laps.** It's only tested that the race tells the counter of every crossing, and of the right moment.
- **Marshals.** It's only tested that a marshal tries at 10 s, and again in the first tick with room,
  and that a carried car ends up at the nearest room, with all that it passed `uncounted`. So is the
  rest of what marshals do.
- **Bumps.** It's only tested that every bump is counted, unless the car would have slowed anyway.
- **Causes.** It's only tested that the calls add up to the standings', and that each row has the right
  cause, `seconds` and `laps if mended`.
- **The track.** It's only tested that the survey puts each switch, checkpoint and bad rail where its
  piece is.
- **The drivers, the file reader and the report** are only tested, including which cars are named as stuck.

### How it's tested
`stet prove` checks the proofs, and `stet test --scripts` runs the tests.
- Random races, the club circuit and a jam of 64 cars are compared with a plain version that has no
  rings and moves every car in every tick. The random lanes are from 250 mm to kilometers long.
- A *steward*, who knows only the layout's pieces, watches races tick by tick. It looks for cars that
  overlap or pass, flaps that move beneath a car or aren't as the last car at the sensor asked, and
  laps that are counted or dropped wrongly. It sees random races of up to 64 cars, and five minutes
  each of a full field on the club circuit and in long jams.
- The steward also looks for a bump with too little loss of speed, and a car that's carried too soon or
  left off while its lane has room. It and the plain version are given small, crowded circuits for that.
- Random races are ended just before and after each tick in which the steward sees a car get stuck or
  free, and the report has to name the same cars.
- The plain version and the steward are also given random layouts, the club circuit and the jam with
  springs on most switches.
- The plain version also keeps all that has happened to each car, and has to find the same causes,
  calls and seconds. Each of those races is run with and without asking why, and has to be the same.
- On random files, the command's calls have to add up to the standings', its usual report has to be the
  same with `--why`, and each `laps if mended` has to be what the edited file gives.
- Short random races are also watched for commands that weren't sent.
- The layouts in test/layouts have to give the reports in test/reports, byte for byte, and this page's
  example has to run as shown. The scripts in test/ run daylong races on the built program.
