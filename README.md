# Echoes in the Wiring

This is a fault-finding game for the terminal. The fourth floor has lost its connection, and the
residents would like their walls left intact. You study the echoes of a test pulse, compare them
with installation day's, buy a few traces from other sockets, and choose which wall to open. A game
is a week of five jobs, which get harder from Monday to Friday.

## Building it

The game is written in Stet. Build it at the top of the project, and run it in either way:

    stet build
    tmp/main                           # a new week
    tmp/main --seed 7 --day friday     # the same building every time, on the hardest day

It needs a terminal of at least 80 columns by 22 rows, whose font has braille. A smaller window
shows only a notice, and no key but Ctrl-C does anything until you enlarge it.

## Winning a first job

A break reflects the pulse upward and a short downward, but sockets and junctions echo too. The
**first** echo that has changed since installation day tells you how far away the fault is.

1. Run `tmp/main --seed 1` in a window of 80 by 24, and press Enter to leave the help.
2. Press `v` to see only what has changed, and ↑ to raise the gain. Press `]` to jump to the first
   echo, and `m` to mark it. Each wall that is 15 m along the cable from the cabinet gets a `?`:

```
 Echoes in the Wiring   Monday, seed 1                                 Pay $400
 ┌───────────┏━━━━━━━?━━━━━1─┬─────────┬─────────────┐  0 cabinet      M 15 m
 │ 4A        ┃ 4B            │ 4C      │ 4D          │  1 4B Rossi        $30
 │ Eriksen   ┃ Rossi         │ Costa   │ Haddad      │  2 4C Costa        $40
 ┏━━━━━━━━━━━┻━━━━━┳━━━━━━━┳━━━━━━━━━2─┴─────────────┤
 ?                 ┃      [0]                        │
 ┃───────────┬─────┗━━━━━o─┬───────────┬─────────────┤
 ┃ 4E        │ 4F          │ 4G        │ 4H          │
 ┃ Mbeki     │ Kowal       │ Dubois    │ Tanaka      │
 ┗━━━━━━━o───┴─────────────┴───────────┴─────────────┘  [ ] is 0 m from 0
Cabinet: today minus installation day
 +200mV                ┊
                       ┊
                       ┊
                       ┊                          ⡀    ⡀  ⡀
      0 ⠉⠉⠉⠉⠉⠉⠉⠉⠉⠉⠉⠉⠉⠉⠉⡏⠉⠉⠋⠋⡏⠉⡏⡏⠉⡏⠋⡏⡏⠏⡏⠉⠏⡏⠏⡏⠉⠋⠏⠉⠉⠉⠉⠉⠉⠉⠉⠉⠉⠉⠉⠉⠉⠉⠉⠉⠉⠉⠉⠉⠉⠉⠉⠉⠉⠉⠉⠉⠉⠉⠉⠉
                       ⡇    ⡇  ⠃ ⡇ ⠁⠁ ⡇  ⠁
                       ┊    ⠃    ⠃
 -200mV                ┊
        ┬─────────┬────M────┬─────────┬─────────┬─────────┬─────────┬─────────┬─
 metres 0         10        20        30        40        50        60        70
step 30 = 15 m   today -43.29   installed +44.51   change -87.79 mV
2 walls fit. Which socket would best tell them apart? Press its number.
←→[] cursor ↑↓ gain +- zoom v view m mark e follow Tab point Enter open ? help
```

3. Press `1` and `y` to buy the trace from socket 1, which is much nearer one `?` than the other.
   Mark its first change with `]` and `m`. Only one `?` is left.
4. Press Tab to point at it, and Enter and `y` to open it. You have found the short, and earned
   $370 and three stars. Press `n` for Tuesday's job.

On later jobs the first change may be too faint to see, so raise the gain before you trust a mark.

## Playing on

| Key | Does | Key | Does |
|-|-|-|-|
| ← → | move the cursor a metre | 0 to 5 | buy or show a trace. 0 is the cabinet |
| [ ] | jump from echo to echo | m | mark, or remove the mark |
| Home | go back to the start | Tab | point at the next `?` |
| ↑ ↓ | gain | w a s d | move the pointer on the plan |
| + - | zoom | Enter | open the wall at the pointer |
| v | overlay, difference or today | n, ?, q | next job, help, quit |
| e | follow the echo at the cursor, or stop | , . | a stronger or a weaker path |
| h | buy a hint, for $50 and the third star | | |

**Pay and stars.** A job pays $400, less traces and hints. A wrong wall costs $150, and a second one
ends the job with no pay. A repair earns one star, or two if you opened no wrong wall. It earns
three if you also bought no hint and kept to par, which is what the best choice of sockets costs
with the worst luck. After Friday's job, `n` shows the payslip, and Enter starts the next week.

**Sockets.** One that is marked `*` has no record from installation day. It's a $5 gamble, since
other echoes may hide the fault's, or point the other way. You can't get at those drawn as `o`.

**Hints.** Press `h` and `y` to have the first change on this trace marked. If you move or remove
that mark, `h` puts it back for free. A `*` socket has no hint, and you aren't sold one that would
leave no pay after every trace and one wrong wall. That allows all of Monday's hints, and usually
two or three on later days.

**Following an echo.** Press `e` to see, for free, where the echo at the cursor came from. The plan
draws its five strongest paths in double lines, one at a time. Until the job is over they are the
paths of sound wiring, so an old echo that has vanished points to a `?` on its route. That can help
you to beat par.

**Colors.** The overlay colors an echo by the day that has it. At the widest zoom, two metres share
a column. Where one would have today's color and the other installation day's, the cell has a color
that the legend calls "mixed". Zoom in with `+` to tell them apart.

## What's proved, and what's only tested

`stet prove --thorough` checks the proofs, and `stet test --thorough --scripts` runs the tests.
These rules are proved, for as long as the game doesn't crash or hang:

- Every echo has a real path of exactly that many steps, and the height that the rules for
  junctions, sockets and faults give it, apart from rounding. Repeating a test gives the same trace.
- Every building that you get is fair. The traces that have a record tell the fault from every other
  spot, and each first changes at the fault's distance, upward for a break and downward for a short.
  The game ensures this by checking each building, and drawing another if it's unfair.
- While a job is on, it gives out neither the fault, par nor a trace that you haven't bought, and
  the paths that you follow are the same wherever the fault is.
- You pay for a trace or a hint once at most, and only after a `y`. Your pay is as given above, and
  so are your stars, for whatever par is worked out to be.
- A hint marks the very first change on its trace, and never uses up the pay that every trace and
  one wrong wall would leave.
- Once you have a mark, the walls that get a `?` are just those that can be opened and fit all of
  your marks. Opening the fault's wall wins, and nothing else does.
- The advice never chooses to doubt a mark that's on a hint you've bought.
- The paths that you follow are real, and none that's left out loses fewer decibels. The sum that's
  given with them is the height that they explain.
- Wherever the difference has a bar, the two days' bars in the overlay differ.
- The game doesn't change while the window is reported to be smaller than 80 by 22.

That no path is listed twice is checked on every call. Everything else is only tested:

- Tests check what's drawn, its colors, the advice's words, the keys, resizing and the payslip. They
  play beside a decoy job with another fault, to check that the screen gives nothing away.
- Par, the count of an echo's paths, their order by height and the sum of those left out are
  compared with slow, plain models.
- Tests check that a fair building is always found, that it's hard enough for its day, that a seed
  keeps its jobs, that all of Monday's hints are for sale, and that sockets and prices are drawn
  without regard to the fault. That a building is fair can still be a clue, as NOTES.md says.
- Random keys look for crashes, and test/run.stet plays a whole week on the built program.

## The code

SPEC.md is the brief, and NOTES.md has the rules that must always hold and the finer ones.

| In src/ | |
|-|-|
| floor, wiring, installer | the walls, the tree of cable, and laying one in the other |
| echo | the pulse and its echoes |
| paths, follow | the strongest paths behind an echo, and what they add up to |
| puzzle, par | setting a fair fault, and the cost of finding it |
| job, week | buying traces and hints, opening and pay |
| app, scope | the player's marks, pointer and knobs |
| view, plan_view, scope_view, follow_view, advice, pages, styles | the screen and the keys |
| proofs/ | the lemmas about distances, heights, reflections and paths |

A module's tests are in the .tests file of the same name. Other tests of the screen are filed by
subject: help, payslip, traces, hints, walls, following, scope_keys, overlay, window and secrecy.
They type through a `Player` (player.tests), and read the named parts of a `Screen` (screen.tests).
The keys are named in test/keys.stet, and the runs of keys that tests share are in moves.tests.
