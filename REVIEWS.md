# Reviews

## 2027-01-07, of f962d6a

### Bug: a crowded race can freeze for good on sound rails, and the report doesn't say so

    { printf 'switch left\nstraight 350\ncurve left 300 180\n'
      printf 'straight 350\nswitch right\ncurve left 300 180\ndriver d lanes=weave\n'
      for i in $(seq 22); do echo "car c$i d speed=2"; done; } > jam.txt
    tmp/main jam.txt --time 14m
    tmp/main jam.txt --time 24h --why

**The right answer.** The cars keep lapping all day, or else the report says that the race jammed. The
oval's ends meet, it holds the grid, and it has no dead strip or noise. The only lasting block that
NOTES.md allows is a car at rest on `noise=100`.

**What it did.** The cars do about 230 laps a minute between them, until they all stop in the 14th
minute. The usual report is the same, byte for byte, for `--time 14m`, `15m` and `24h`: 3,116 laps, a
winner on 149 laps with a mean of 5.441 s, no warning, and exit code 0. In the plain version, which
stops in the same way, every car is at rest in its slot, though each lane's front car has about 1 m
clear ahead. `--why` misleads too. It shows `-598` laps for mending the switch on line 5 at 14m, and
`+255880` at 24h, for the same 813 calls.

It takes a crowd. Every freeze that I saw had about one car, or more, for each 150 mm of the shorter
lane. 26 of 8,000 random crowded ovals froze within 30 minutes, and 2 of 300 ovals of 8 m with 64
weaving cars froze within 3 hours. None of 5,000 crowded ovals with sound rails and cars of 3 m/s or
more froze within 10 minutes.

### Known gaps, for the owner to decide
- **A skid over the line makes two laps count as one** (NOTES.md). Take `curve left 400 150`,
  `straight 3000`, `curve left 400 180`, `checkpoint`, `straight 3000`, `curve left 400 30`,
  `driver a wobble=40` and `car x a`. The best lap is 2.397 s, but skids in a row chart one "lap" as
  40.352 s, which goes into the mean. The skids do show as `uncounted`.
- **No marshal comes for noise** (NOTES.md). A car that starts on `noise=100` never moves. The report
  only has a large `garbled` count, and `--why` says "No marshal was called." and offers nothing to mend.
- **A push from the grid isn't a call** (NOTES.md). On `curve left 1000 360 dead=both`, with no power
  anywhere, a car is pushed round for 50 counted laps, and `--why` says "No marshal was called."
- **The legend is wrong for springs.** A lone `lanes=right` car on an oval with `switch right spring=5`
  is `misrouted` on every lap, which the legend calls "met a flap that couldn't move in time". That
  flap did move, and sprang back. The ticket's cases require those words.

### Tried, with no bug found
- 73,500 races from a new generator, with up to 64 cars, springs, dead strips, noise, tiny pieces and
  extreme cars, agreed with the plain version on laps, troubles and causes. None panicked. I also read
  the plain version against NOTES.md.
- On 3,000 more files, through the command: the floor size agreed with a separate calculation, `--why`
  left the usual report alone, the calls added up, and `laps if mended` matched the edited file.
- The edges of the options and of `spring`, odd numbers, CR and CR LF, control characters and wide
  characters in names, an empty file and a folder.
- A day on the club circuit with 64 cars took under 4 s with noise on every piece, a whole lane dead,
  no headway or `--rows 0`. So did a day on a spiral of 20,000 curves. An hour took about 2 s on 40,000
  sprung switches, and on 10,000 checkpoints that are 1 mm apart.
