# slotcars
Tests a digital slot car layout before you fill the hall with it. Give it the track, the cars and
the drivers' habits, and it races them and prints the standings, a lap chart and the trouble spots.

    stet build -o tmp/slotcars
    tmp/slotcars examples/hall.txt --rows 5
    tmp/slotcars examples/hall.txt --time 24h

The first race prints [examples/hall.out](examples/hall.out). The second takes under a second.
On the 70 m circuit in examples/club.txt, a day takes about 0.5 s with 6 cars, 0.9 s with 20 and
1.6 s with 64, in under 1.5 MB. `slow/time_club.sh tmp/slotcars` times those.

| Option | Usually | Meaning |
|-|-|-|
| `--time` | `10m` | How long the race lasts |
| `--marshal` | `3s` | How long a marshal takes to reach a car that has stopped |
| `--seed` | `1` | Picks the drivers' mistakes and the noise |
| `--rows` | `12` | The most laps and trouble spots to show, or 0 for all |

The file can be `-`, for standard input. The exit code is 1 for a mistake in the file, 2 for a wrong
option or a file that can't be read, and 3 if the output couldn't be written.

## The layout file
Each line has a piece, a driver or a car, and `#` starts a comment. The pieces go in racing order
from the start line. Numbers can have three decimals.

    straight 1650
    switch right                # 350 mm long, and leads from the left lane to the right
    curve left 400 180 noise=5  # the center line's radius in mm, and the angle in degrees
    straight 1800
    checkpoint
    straight 200 dead=left
    curve left 400 180

    driver ann nerve=95 lanes=pass
    car red ann speed=5.5       # the car's name, and a driver from above

A straight is 1 mm to 100 m long, a radius is 100 mm to 100 m, and an angle is 1 to 360 degrees.

| On | Setting | Range | Usually | Meaning |
|-|-|-|-|-|
| a piece | `dead` | `none`, `left`, `right`, `both` | `none` | The lanes with no power and no packets |
| | `noise` | 0 to 100 | 0 | The percentage of packets that are garbled |
| a driver | `nerve` | 50 to 150 | 90 | Cornering speed, as a percentage of the speed that slides off |
| | `wobble` | 0 to 1000 | 10 | How many ms early or late they may brake |
| | `headway` | 0 to 5000 | 50 | How many ms they stay behind the car ahead |
| | `lanes` | `keep`, `left`, `right`, `pass`, `weave` | `pass` | Never changes, heads for one lane, changes when held up, or always changes without looking |
| a car | `speed` | 1 to 20 | 5 | Top speed, in m/s |
| | `accel`, `brake`, `grip` | 1 to 100 | 8, 12, 20 | In m/s². `grip` is the most that it can corner at |

## How it works
The clock ticks every 5 ms. In each tick the controller sends one 24-bit packet, to each of up to 64
cars in turn, and every car moves by a whole number of nanometers. Each lane's cars are in an ordered
ring, so a car is only compared with the one ahead. NOTES.md has the finer rules of the race.

The program gets that race's exact result without visiting each car in each tick. Between packets a
car's place is one sum, its *glide*. The car is woken only for a tick in which it may meet the car
ahead, a switch, a dead strip or the line, or slide off. Packets that could only repeat a car's
command are skipped, and only those that noise garbles are turned into bits.

## What's proved
- **Motion.** A glide gives the place and speed that a car with nothing in its way would have if it
  were moved in every tick.
- **Packets.** A decoder obeys each intact packet that's addressed to it, and no other packet changes
  its command. Noise, which flips bits within a run of 8, never makes a packet that any car obeys.
  Handing a decoder a command directly does the same as sending it that command's intact packet.
- **Laps.** Crossing the line counts a lap exactly when the car has crossed it before, and has crossed
  every checkpoint in order since.

## What's only tested
Two of the four rules are only tested: **that cars never pass through each other in one lane, and that
a switch never moves beneath a car.** Both depend on each car being woken in time.

How the race uses the proved parts is only tested too: which packets can be skipped, that a command
is handed over only when its packet would have arrived intact, that sensors are where their pieces
are, that the motor follows the decoder, and that a lap that counts is kept. So are the drivers, the
marshals, the file reader and the report. Random races and the club circuit are compared with a plain
version that has no rings and moves every car in every tick. Random races are also watched tick by
tick for cars that overlap, flaps that move beneath a car and commands that weren't sent. Overflow
and indexes are checked at run time where they aren't proved.
