# Notes

## Rules that must always hold
1. Every echo that I see came along a real path through the wiring, in a whole number of steps.
2. A break reflects upward and a short reflects downward, at twice the fault's distance.
3. The cabinet and the sockets that have a record always tell the fault's spot from every other, by
   the moment at which a trace first changes. That change is at least 0.5 mV, of a 1 V pulse.
4. Repeating a test gives the same trace, and a seed always has the same buildings, faults, traces,
   prices and par.
5. I pay for a trace or its hint once at most, and only after saying yes.
6. I can always afford every trace, and I never end a job in debt.
7. I win by opening the fault's spot, and in no other way.
8. Until the job is over, I'm never shown the fault or a trace that I haven't bought, and the paths
   and their sum are the same wherever the fault is.
9. Nothing is bought, opened or marked while the window is too small to show it, and resizing never
   loses my game, or a question that's waiting.
10. I'm never told to doubt a mark that's on a hint I bought. Nor am I told to look for an earlier
    change on a trace whose hint I bought, or while a mark on a `*` socket may be why no wall fits.
11. Every path that I'm shown is real, has exactly that length and that height, and is at least as
    strong as each one that's left out. With the rest, the paths add up to the height that they
    explain, apart from rounding.
12. A hint always marks the very first change on its trace, however faint, and a job with a hint
    never earns three stars.
13. A change that the difference draws is never missing or all "same" in the overlay, at the same
    gain. Where two metres share a cell, neither one's change is drawn in the other day's color.

## Buildings and traces
- The floor shares one branching cable, so a fault anywhere takes out all of it. The plan shows it
  accurately from above, and one fault, in plain cable, is all that has changed since installation.
- A socket reflects half of a wave, and the cabinet and the tester none. Cable loses nothing.
- A pulse travels one metre in each time step. A trace has 256 steps, and leaves out the pulse
  itself. Even on a `*` socket, it's the true sum of its echoes.
- The cabinet always has a record, but its trace alone leaves two or more walls at the fault's
  distance. Later days have more sockets, more such walls and a deeper fault.
- I may rule out walls that no socket tells from each other, since the fault is never there. A
  building is kept even if that leaves one wall with nothing bought, as about 1 in 60 do, such as
  Monday's with seed 122. Par ignores the trick.

## A job
- The spot has to be right to the metre. The cabinet, sockets and junctions can't be opened, and
  trying is free.
- Opening a wall and quitting a job each wait for `y`. Ctrl-C quits at once. Nothing is saved.
- The question that offers a `*` socket says that it has no record, and that other echoes may hide
  the fault's.
- When the trace on the scope has a mark and no wall fits, the first of these gives the advice:
  - A `*` socket has a mark: doubt the mark on the lowest such socket.
  - I haven't bought this trace's hint: raise the gain and look for an earlier change.
  - Its mark is off its hint: `h` puts it back.
  - Otherwise, doubt the lowest-numbered mark that isn't on a hint I've bought. 0 is the cabinet's.
- Par is shown only after the job, when every trace is free to study. Par and "Traces cost" leave
  hints out.
- On the payslip, `q` quits at once and `n` does nothing. The next week's seed is one more, counting
  round at 100,000.
- On every page, the notice for a small window gives the size that's needed and the size that it
  has, and says that Ctrl-C quits. It wraps, and ends in … if it still doesn't fit. Even Ctrl-Z does
  nothing there.

## The scope
- The knobs stay as I set them when I change trace. Each job starts them afresh, with following off.
- In the overlay, if a change would show in the difference and both days' echoes run off the plot,
  the tip has the taller one's color. If neither is tall enough for a dot, the taller gets one, on
  its own side of the line and in its day's color, and `[` and `]` stop there. A tie goes to today.
- The legend shows "mixed" only at the widest zoom. In a shared cell that isn't mixed, a day's color
  outranks "same".
- If one metre's echoes point opposite ways and both reach into the cell that has the line, that
  metre gives the cell today's color, at every zoom.

## Hints
- Each job starts with no hint bought, and its first is always for sale. A hint costs the same even
  if my mark was right.
- A hint moves only the cursor and that trace's mark. If the cursor was already there, the path
  that's shown stays too.
- `h` puts back a hint that I've bought with no question, even when no more are for sale. When it
  refuses one, it says why and asks nothing. Once the job is over it does nothing at all.

## Following an echo
- A path leaves the tester and first returns at exactly the cursor's step. It turns back only at a
  junction, a socket or the fault. The same turns in another order are another path.
- Paths are counted up to 99, even those that cancel or are too faint to show as more than 0. Their
  sum is shown, and with more than five, so is the sum of the rest.
- Paths are ranked by their true heights, before any rounding. Equal ones always come in the same
  order.
- Moving the cursor, changing trace, `v`, finishing the job and turning following on all go back to
  the strongest. A key that leaves the cursor and the trace as they were doesn't, but `v` does even
  on a `*` socket.
- While the job is on, a `*` socket also gets today's height less the paths' sum, as "unexplained",
  and its advice to look at each `?` names `e`.
- Once the job is over the paths are today's, unless the scope plots the difference. Then they're
  the new ones, which turn at the fault, and the lost ones, which passed through it and have their
  signs reversed. A `*` socket never plots the difference.
- A list of turns that doesn't fit is cut after a whole turn, and ends in …
- A socket, `?`, `#` or `X` on the route is underlined. A junction on it keeps all of its arms.
- Following takes two rows from the plot. Every echo that was drawn still gets a dot, so `[` and `]`
  stop where they did.
