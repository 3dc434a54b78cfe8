# Reviews

## 2027-01-07, of f962d6a

### Bug: a crowded race can freeze for good on sound rails, and the report doesn't say so

    { printf 'switch left\nstraight 350\ncurve left 300 180\n'
      printf 'straight 350\nswitch right\ncurve left 300 180\ndriver d lanes=weave\n'
      for i in $(seq 22); do echo "car c$i d speed=2"; done; } > jam.txt
    tmp/main jam.txt --time 14m
    tmp/main jam.txt --time 24h --why

**The right answer.** The cars keep lapping all day, or else the report says that the race jammed. The
oval's ends meet, it holds the grid, and it has no dead strip or noise. The only lasting block that
NOTES.md allows is a car at rest on `noise=100`.

**What it did.** The cars do about 230 laps a minute between them, until they all stop in the 14th
minute. The usual report is the same, byte for byte, for `--time 14m`, `15m` and `24h`: 3,116 laps, a
winner on 149 laps with a mean of 5.441 s, no warning, and exit code 0. In the plain version, which
stops in the same way, every car is at rest in its slot, though each lane's front car has about 1 m
clear ahead. `--why` misleads too. It shows `-598` laps for mending the switch on line 5 at 14m, and
`+255880` at 24h, for the same 813 calls.

It takes a crowd. Every freeze that I saw had about one car, or more, for each 150 mm of the shorter
lane. 26 of 8,000 random crowded ovals froze within 30 minutes, and 2 of 300 ovals of 8 m with 64
weaving cars froze within 3 hours. None of 5,000 crowded ovals with sound rails and cars of 3 m/s or
more froze within 10 minutes.

### Known gaps, for the owner to decide
- **A skid over the line makes two laps count as one** (NOTES.md). Take `curve left 400 150`,
  `straight 3000`, `curve left 400 180`, `checkpoint`, `straight 3000`, `curve left 400 30`,
  `driver a wobble=40` and `car x a`. The best lap is 2.397 s, but skids in a row chart one "lap" as
  40.352 s, which goes into the mean. The skids do show as `uncounted`.
- **No marshal comes for noise** (NOTES.md). A car that starts on `noise=100` never moves. The report
  only has a large `garbled` count, and `--why` says "No marshal was called." and offers nothing to mend.
- **A push from the grid isn't a call** (NOTES.md). On `curve left 1000 360 dead=both`, with no power
  anywhere, a car is pushed round for 50 counted laps, and `--why` says "No marshal was called."
- **The legend is wrong for springs.** A lone `lanes=right` car on an oval with `switch right spring=5`
  is `misrouted` on every lap, which the legend calls "met a flap that couldn't move in time". That
  flap did move, and sprang back. The ticket's cases require those words.

### Tried, with no bug found
- 73,500 races from a new generator, with up to 64 cars, springs, dead strips, noise, tiny pieces and
  extreme cars, agreed with the plain version on laps, troubles and causes. None panicked. I also read
  the plain version against NOTES.md.
- On 3,000 more files, through the command: the floor size agreed with a separate calculation, `--why`
  left the usual report alone, the calls added up, and `laps if mended` matched the edited file.
- The edges of the options and of `spring`, odd numbers, CR and CR LF, control characters and wide
  characters in names, an empty file and a folder.
- A day on the club circuit with 64 cars took under 4 s with noise on every piece, a whole lane dead,
  no headway or `--rows 0`. So did a day on a spiral of 20,000 curves. An hour took about 2 s on 40,000
  sprung switches, and on 10,000 checkpoints that are 1 mm apart.

## 2027-01-07, of 395403b

The last review compared the race with the plain version. This one looked for what's wrong in both.

### Bug: a car that comes off beside a queue is never put back, and the report doesn't say so

    { printf 'straight 2100\ncurve left 200 90\ncurve left 200 90 dead=left\nstraight 2100\n'
      printf 'curve left 200 180\ndriver d wobble=40\n'
      for i in $(seq 8); do echo "car c$i d"; done; } > queue.txt
    tmp/main queue.txt --time 24h --why

**The right answer.** c1 is back in the race some seconds after it slides off, or else the report says
that it never was. The marshal takes 3 s, and NOTES.md has a car put back "after 2 s in any gap". The
lane keeps moving, with only three cars on its 5.1 m.

**What it did.** c1 slides off once, in the first 10 s, and lies there all day. It ends on 2 laps, with
a mean of 2.063 s and `slid` 1, and no warning. The three cars just like it in its lane do about 8,100
laps each. They stall on the dead strip in turn, and one of them is always at c1's place. So this keeps
to NOTES.md if "any gap" means one at that very place, but no club would leave a car out for a day.
`--why` misleads too. Its worst cause is `cornering` on line 2, left, with 3 calls, 86401.485 s and
nothing to mend. That's ahead of the dead strip, and of two causes with over 25,000 calls each.

This isn't the freeze above, since it needs no crowd and no switch, and the other cars race on. It
happened with 6 of the seeds from 1 to 20. On 4,422 small ovals with a dead strip in or after a curve, 4
to 12 usual cars and a marshal of 3 to 10 s, 146 left a car out for the whole second half of an hour.

### Bug: with `accel=100`, a car that's standing still is `bumped` 200 times a second

    { printf 'curve left 500 180\nstraight 2000\ncurve left 500 180\nstraight 1900 noise=100\n'
      printf 'straight 100\ndriver d\ncar a d speed=2 accel=100\ncar b d speed=2\ncar c d speed=2\n'
    } | tmp/main -

**The right answer.** Car a runs into the parked car c and stays there, so it has 2 bumps or so, as it
does with `accel=99.999`. NOTES.md says that it's a bump if a car "loses 0.5 m/s or more at once", and a
car at rest has no speed to lose.

**What it did.** Car a has 119,356 bumps in the ten minutes, and so does line 4 in the trouble spots.

It also shows in an ordinary queue, with no noise. Take `straight 1400`, `curve left 300 180`,
`straight 1400 dead=left`, `curve left 300 180` and eight cars with `speed=2` and a usual driver. Line 2
gets 161 bumps with `accel=100`, and 71 with `accel=99.999`, for the same laps and stalls.

### For the owner to decide
- **The floor size depends on where the start line is.** An oval of two `straight 4000` and two
  `curve left 500 180` takes 5.200 m by 1.200 m. With the line 45 degrees into a curve, it takes 4.028 m
  by 4.028 m. The box is always square to the start line, which neither README.md nor NOTES.md says.
- **Track that lies on other track gets no warning.** With the pieces of examples/hall.txt pasted twice,
  27 m of track "takes 5.450 m by 2.200 m, and its ends meet". A crossing could be a bridge, though.

### Tried, with no bug found
- 6,000 random files with sound rails, no switches, `wobble=0` and `nerve` up to 100: no car slid off.
- In 3,471 random races, the full lap chart agreed with the standings' laps, best, mean and order, and
  the trouble spots added up to the standings. Cutting each straight in two changed no standing or lap.
- 434 random daylong races: none panicked, and the slowest took 9 s. One with 64 cars of `accel=100` and
  a lane that's nearly all dead took 20 s. The hall circuit ran for the full `--time 10000h` in 4.5
  minutes, and a steady car's laps hadn't drifted after 1,000 hours.
- A full disk, closed input and output, links, a slow pipe, UTF-16, the file twice, the program's own
  output as its input, the extreme seeds and `--marshal 10000h`. The exit codes were as README.md says.
