# Reviews

## 2027-01-08, after hints (8a03044)

No bug found.

### What I tried
- Won 100 jobs (seeds 200 to 219, every day) on the built program, buying every trace and each hint
  that was for sale. A separate model read the wiring off the plan, and agreed on every hint, the
  pay and the stars. After each job it also agreed on the readout, the number of paths and their sum
  on 4,320 screens, out to 127 m, and on the sizes of the five strongest paths.
- 96,000 random keys in 40 games, in windows from 80 by 22 to 300 by 90, with mouse reports and
  non-ASCII text among them. Nothing panicked, and pay was $0 only after two wrong walls.
- At the hint's question: Ctrl-Y, Alt-Y, Enter, a pasted `y`, and `y` or Escape in a small window.
  None answers it. Repeating `h y` charges once, and `h` does nothing after the job.
- The smallest and largest seeds, bad options, no terminal, opening a wall twice, losing on Friday,
  and going on from seed 99,999 to 0.
- Made 5,000 buildings (seeds 0 to 999). The slowest took 0.2 s, and following the last echo on all
  of a building's traces took 26 ms at most.

### For the owner to decide
Each of these looks deliberate, but could hurt a player. The keys come after Enter, at 80 by 22.

1. **Should a hint be refused while I still have most of my pay?** With `--seed 39 --day thursday`,
   press `h y`, `2 y`, `h`. Pay is $315, and the answer is "No more hints". The limit sets money aside
   for a wrong wall and for every trace, bought or not. The ticket has no limit, and its player would
   "rather pay for help than open a wrong wall". Every job after Monday's has more traces with a
   record than hints for sale, and 64 of 1,000 Thursdays sell only one. It's the open question in
   NOTES.md.
2. **Should the advice doubt a hint that I've just paid for?** With `--seed 2 --day friday`, press
   `v ] m`, `1 y`, `h y`. The hint marks socket 1 at 17 m, and the advice under that trace says
   "Raise the gain: is there an earlier, fainter change?" There is none on it. The wrong mark is the
   cabinet's, which the advice doesn't name. This is how the ticket's player gets stuck: she marks a
   later change first, and then buys help. NOTES.md says that a hint's mark is ordinary to the advice.
3. **Should the overlay show a change whose two heights are each too small to draw?** With
   `--seed 2 --day friday`, go to 30 m, where today is -11.80 mV and installation day +11.96. The
   overlay has a flat line in the "same" color, and `]` passes it, but `v` shows a dot at the same
   gain. NOTES.md says that such an echo is never all "same", which holds only for echoes that are
   drawn. Raising the gain shows it.

## 2027-01-08, a second look (f2f0d60)

One bug found, and it's minor.

### Bug: at the widest zoom, the overlay gives an echo the wrong day's color
The keys come after Enter, at 80 by 22.

- **Input:** with `--seed 1 --day friday`, go to 22 m, press Up three times, and press `-`. Today is
  +67.64 mV and installation day +87.15, and both run off the 50 mV plot.
- **Right answer:** the tip isn't in today's color. NOTES.md says, with no exception for zoom, "If
  both days' run off the plot, its tip has the taller one's color." Before `-`, it has installation
  day's pink.
- **What it did:** the tip turns today's yellow, so an echo that shrank looks as if it grew.
- **A plainer case:** with `--seed 7`, go to 17 m, press Up twice, and press `-`. That echo has
  vanished: today is 0, and installation day +164.61 mV. Its whole bar turns from pink to yellow, so
  it looks new. README.md tells a player to beat par by noticing which old echoes have vanished.
- **How often:** 89 of 900 such tips at the widest zoom, and none of 2,125 at the other three. In
  both cases above, the echo shares its column with the one a metre away. The readout is right.

### What I tried
- Won 120 jobs (seeds 300 to 323, every day) on the built program, with no hint, buying only the
  sockets that a separate model chose from the plan. It agreed on the `?`s and on par, and every job
  earned three stars.
- After those jobs, compared 1,680 plots with the model dot by dot, across zooms, gains, views and
  five window sizes, with the lit spots on the plan. For 3,184 paths, checked that the drawn route,
  the listed turns and the height belong to one real path. Only the colors above were wrong.
- Ctrl-Z at a question, shrinking the window while stopped, and `fg`: the question is still waiting.
  SIGTERM, SIGHUP, SIGINT and SIGQUIT put the terminal back, and closing it ends the program.
- NO_COLOR, six settings of TERM, four codes for Home, Alt-`[` and Alt-`]`, a Latin-1 byte, pipes in
  and out, and windows from 0 by 0 to 1,000 by 500.

### For the owner to decide
1. **Should a second `n` throw away the payslip?** With `--seed 1 --day friday`, press `h y`, `2 y`,
   `h y`, Tab, Enter, `y` and `n n`. The key that shows the payslip also leaves it, with no question,
   so a double press loses the week's result unread. There's no way back.

### Seen, but not counted as bugs
- README.md says that knowing the window's size at each key is only tested. A `y` sent in the same
  instant as a shrink to 79 by 22 bought the waiting hint in 14 of 20 tries. It never did after a
  pause of 0.2 ms or more, even behind 127 queued keys, so the player has always seen the question.
- After a paste that begins and never ends, keys are ignored, even Ctrl-C, until its end arrives.
  A working terminal always sends that.
