# Echoes in the Wiring

A fault-finding game for the terminal. The fourth floor has lost its connection, and the residents
would like their walls left intact. Study the echoes of a test pulse, compare them with
installation day's, buy a few traces from other sockets, and choose which wall to open.

```
 Echoes in the Wiring   Monday, seed 1                                 Pay $400
 ┌───────────┏━━━━━━━?━━━━━1─┬─────────┬─────────────┐  0 cabinet      M 15 m
 │ 4A        ┃ 4B            │ 4C      │ 4D          │  1 4B Rossi        $30
 │ Eriksen   ┃ Rossi         │ Costa   │ Haddad      │  2 4C Costa        $40
 ┏━━━━━━━━━━━┻━━━━━┳━━━━━━━┳━━━━━━━━━2─┴─────────────┤
 ?                 ┃      [0]                        │
 ┃───────────┬─────┗━━━━━o─┬───────────┬─────────────┤
 ┃ 4E        │ 4F          │ 4G        │ 4H          │
 ┃ Mbeki     │ Kowal       │ Dubois    │ Tanaka      │
 ┗━━━━━━━o───┴─────────────┴───────────┴─────────────┘  [ ] is 0 m from 0
Cabinet: today minus installation day
 +200mV                ┊
                       ┊
                       ┊
                       ┊                          ⡀    ⡀  ⡀
      0 ⠉⠉⠉⠉⠉⠉⠉⠉⠉⠉⠉⠉⠉⠉⠉⡏⠉⠉⠋⠋⡏⠉⡏⡏⠉⡏⠋⡏⡏⠏⡏⠉⠏⡏⠏⡏⠉⠋⠏⠉⠉⠉⠉⠉⠉⠉⠉⠉⠉⠉⠉⠉⠉⠉⠉⠉⠉⠉⠉⠉⠉⠉⠉⠉⠉⠉⠉⠉⠉⠉⠉⠉
                       ⡇    ⡇  ⠃ ⡇ ⠁⠁ ⡇  ⠁
                       ┊    ⠃    ⠃
 -200mV                ┊
        ┬─────────┬────M────┬─────────┬─────────┬─────────┬─────────┬─────────┬─
 metres 0         10        20        30        40        50        60        70
step 30 = 15 m   today -43.29   installed +44.51   change -87.79 mV
2 walls fit. Which socket would best tell them apart? Press its number.
←→[] cursor ↑↓ gain +- zoom v view m mark e follow Tab point Enter open ? help
```

## Running it

It's written in Stet, and needs a terminal of at least 80 columns by 22 rows whose font has braille.
A smaller window shows only a notice, and every key but Ctrl-C does nothing until you enlarge it.

    stet build
    tmp/main                           # a new week of five jobs
    tmp/main --seed 7 --day friday     # the same building every time, on the hardest day

## Playing

A pulse travels one metre in each time step. A break reflects it upward and a short downward, but
sockets and junctions echo too, and every echo rattles around the branches again.

1. Find the **first** echo that has changed since installation day. It may be faint, so raise the
   gain. As the cursor moves, the plan lights up every spot at that distance.
2. Mark it. Each wall that fits your marks gets a `?`.
3. Choose a socket that tells those walls apart, buy its trace, and mark its first change too.
4. Open the wall that's left.

| Key | Does | Key | Does |
|-|-|-|-|
| ← → | move the cursor a metre | 0 to 5 | buy or show a trace. 0 is the cabinet |
| [ ] | jump from echo to echo | m | mark, or remove the mark |
| Home | go back to the start | Tab | point at the next `?` |
| ↑ ↓ | gain | w a s d | move the pointer on the plan |
| + - | zoom | Enter | open the wall at the pointer |
| v | overlay, difference or today | n, ?, q | next job, help, quit |
| e | follow the echo at the cursor, or stop | , . | a stronger or a weaker path |
| h | buy a hint, for $50 and the third star | | |

At the widest zoom, two metres share a column, and each cell has only one color. Where one metre
would have today's color and the other installation day's, the overlay uses a fourth, which the
legend calls "mixed". Zoom in with `+` to tell them apart.

To try it, run `tmp/main --seed 1` and press Enter, then `v ] m`, `1 y ] m`, Tab, Enter and `y`.

A job pays $400, less traces and hints. A wrong wall costs $150, and a second one ends the job. You
get three stars for intact walls if you buy no hint and keep to par, which is what the best choice
of sockets costs with the worst luck. To beat par, notice which old echoes have vanished, or read
one of the cheap sockets marked `*`, which have no trace from installation day. Those are a $5
gamble, since other echoes may hide the fault's: the trace may point the other way at the fault, or
show nothing there. You can't get at the sockets drawn as `o`.

After Friday's job, `n` shows the week's payslip. There, Enter starts the next week, `q` quits, and
`n` does nothing.

### Hints

If you can't find the first change on a trace, press `h` and then `y`. For $50, the cursor goes to
that change and marks it. You can move or remove the mark as usual, and `h` puts it back for free.
A job on which you bought a hint earns two stars at most. Par and "Traces cost" leave hints out.
If no wall fits though this trace's mark is on its hint, the advice names another mark to doubt.

A `*` socket has no record, and so no hint. Nor are you sold one that would leave no pay after every
trace and one wrong wall. That allows all of Monday's hints, and usually two or three on later days.

### Following an echo

Press `e` to see where the echo at the cursor came from. It's free. Two lines under the scope give
the number of paths and their sum, and one of the five strongest, whose route the plan draws in
double lines. `.` goes to a weaker path, and `,` back.

```
 ╔═══════════╩═════╦═══════╦━━━━━━━━━2─┴─────────────┤
 ?                 ┃      [0]                        │
 ║───────────┬─────┗━━━━━o─┬───────────┬─────────────┤
 ║ 4E        │ 4F          │ 4G        │ 4H          │
 ║ Mbeki     │ Kowal       │ Dubois    │ Tanaka      │  , stronger  . weaker
 ╚═══════o───┴─────────────┴───────────┴─────────────┘  [ ] is 0 m from 0

step 46 = 23 m   today +39.11   installed +99.26   change -60.15 mV
Sound wiring: 96 paths, sum +99.26, rest -3.16 mV
Path 1: +43.90 mV, turns at socket 23 m
```

While the job is on, they're the paths of the sound wiring, so an old echo that has vanished points
to a `?` on its route. On a `*` socket, you also get the part of today's height that they leave
unexplained. After the job they're today's paths, or in the difference, the new ones that turn at
the fault and the lost ones that used to pass through it.

## What's proved, and what's tested

The proofs are about the game's rules, and hold whenever it doesn't crash or hang. That it doesn't,
and that the screen draws what the rules give, are only tested.

Proved about traces:
- The wiring has no loops, and each distance is the shortest one along the cable.
- Every echo has a real path of exactly that many steps, from the tester and back. The path doesn't
  pass the fault, or turn around on sound, unbranched cable.
- An echo's height is what the rules for junctions, sockets and faults give, with each wave rounded
  toward zero to the nanovolt.
- A fault changes nothing in a trace before twice its distance. At that step, a break never lowers
  the trace and a short never raises it.
- Repeating a test gives the same trace. It depends only on the wiring, the fault and the socket.
- Wherever the difference has a bar, the two days' bars in the overlay differ, at the same gain and
  plot height. Drawing and coloring those bars is only tested.

Proved about a job:
- You get a trace only once you've bought it or the job is over. You pay the asking price, once.
- Pay is $400, less the traces, $50 for each hint and $150 for a wrong wall. Whatever you buy, it's
  above $0 unless you open two wrong walls, and then it's $0.
- A repair earns one star, or two with no wrong wall. It earns three if you also kept to par and
  bought no hint, so a job with a hint never does. Working out par is only tested.
- While the job is on, a hint is for sale for any trace on the scope that has a record, unless you
  have it already or it would leave no pay after every trace and one wrong wall. You pay for it once
  at most, and only when `y` answers its question.
- Buying a hint, or putting it back, leaves the cursor and the mark on the very first step at which
  that trace differs from installation day's.
- When no wall fits, the advice never chooses to doubt a mark that's on a hint you've bought, or to
  look for an earlier change on that trace. Putting its choice into words is only tested.
- The fault is in plain cable, and you can open any such wall once while the job is on. Opening the
  fault's wins, and nothing else does. You're asked about the wall at the pointer, and a yes opens
  that wall and no other.
- Once you have a mark, a wall gets a `?` exactly when it can be opened and fits all of your marks.
- While a job is on, it tells you about the fault only through the cabinet's trace, what you've
  bought and the walls that you've opened, and it keeps par to itself. The screen can't peek by
  making the building again, or by buying or opening anything without your `y`. This leaves out any
  clue in how the plan and the prices were chosen.
- Below 80 by 22, the game doesn't change, and none of its keys quits it, though Ctrl-C still does.
  That it knows the window's true size as each key is typed is only tested.

Proved about following an echo:
- Each path that's found keeps to the cable, first returns at exactly the cursor's step, and turns
  back only at a junction, a socket or the fault. None of today's passes the fault.
- A path's height is the pulse times the share that goes on at each spot, rounded as a trace is. A
  lost path has its sign reversed.
- The paths come in order of their loss in decibels. One is left out only if five are found that
  lose no more than it does. That a smaller loss is a greater height is only tested, for every mix
  of shares that fits on a trace. That none is found twice is checked on every call.
- The sum is the height at the cursor: the sound wiring's while the job is on, and then today's or
  the change. The rest is that sum less the paths that were found. That the paths which were left
  out really add up to it is only tested.
- While the job is on, the paths and their sum are the same wherever the fault is.

Every building is checked for these two rules, and drawn again if it fails. It's proved that you
never get one that breaks them:
- The cabinet and the sockets that have a record tell the fault from every other spot: from at least
  one of them, the two are at different distances along the cable.
- On each of their traces, the first change is at twice the fault's distance, and is at least
  0.5 mV. It's upward for a break and downward for a short.

Only tested:
- That a fair building is always found, is hard enough for its day, and has its cable in the walls,
  with a place on the plan for each spot and one cable from the cabinet.
- That sockets and prices are drawn without regard to the fault. A building is kept only if it's
  fair, though, and that can be a clue in itself, as NOTES.md says.
- That marking each first change leaves just the fault.
- That the rules for heights agree with a model that adds up every path by itself.
- The number of paths, their sum and the rest, against a model that lists every path, as far as it
  can keep up and at most to 40 m.
- The rest of following: which view gets which paths after the job, a `*` socket's unexplained
  height, the list of turns, the route on the plan, and going back to the strongest path.
- That a hint leaves the gain, zoom, view, pointer and other marks alone, which reason is given for
  refusing one, and that a job's first hint and all of Monday's are for sale.
- That the help gives the pay that you really get.
- Par, against a model that tries every way to spend a budget, and the week and its payslip.
- What's drawn. Tests read the plan back glyph by glyph and compare it with the wiring, and check
  the lit spots, the echoes and the ruler at each distance, the overlay's colors at each gain and
  zoom, and that `[` and `]` stop at just the echoes that are drawn, on short and tall screens,
  following or not.
- That the screen gives nothing away. Tests play beside a decoy job, which has another fault and
  other unbought traces, and compare every glyph and color.
- That every page is whole at 80 by 22, that a smaller window shows the notice, and that the game
  comes back as it was, whatever was typed there.
- The rest of the advice, with every set of traces marked, and with hints bought or moved on three.
- That a seed's jobs stay the same, on 20 of them.
- The keys, that pressing one twice never skips a result, and that nothing panics. test/run.stet
  plays a whole week on the built program, buys a hint on Friday, and follows each job's last echo.

## The code

| In src/ | |
|-|-|
| floor, wiring, installer | the walls, the tree of cable, and laying one in the other |
| echo | the pulse and its echoes |
| paths, follow | the strongest paths behind an echo, and what they add up to |
| puzzle, par | setting a fair fault, and the cost of finding it |
| job, week | buying traces and hints, opening and pay |
| app, scope | the player's marks, pointer and knobs |
| view, plan_view, scope_view, follow_view, advice, pages, styles | the screen and the keys |
| proofs/ | the lemmas about distances, heights, reflections and paths |
