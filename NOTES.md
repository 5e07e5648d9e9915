# Notes

## Rules that must always hold
1. Every echo that I see came along a real path through the wiring, in a whole number of steps.
2. A break reflects upward and a short reflects downward, at twice the fault's distance.
3. The sockets that I can use always tell the fault's spot from every other spot.
4. Repeating a test gives the same trace, and I never pay for it twice.
5. I can always afford every trace, and I never end a job in debt.
6. I win by opening the fault's spot, and in no other way.
7. Until the job is over, I'm never shown the fault, or a trace that I haven't bought.
8. A seed always has the same buildings, faults, traces, prices and par.
9. Nothing is bought, opened or marked while the window is too small to show it, and resizing never
   loses my game.
10. I'm never told to look for an earlier change while a mark on a `*` socket may be why no wall fits.
11. Every path that I'm shown is real, has exactly that length and that height, and is at least as
    strong as each one that's left out.
12. The paths and the rest add up to the height that they explain, apart from rounding.
13. Until the job is over, the paths and their sum are the same wherever the fault is.
14. A hint always marks the very first change on its trace, however faint.
15. I pay for a trace's hint once at most, and only after saying yes.
16. A job with a hint never earns three stars.
17. I'm never told to doubt a mark that's on a hint I bought, or to look for an earlier change on
    that trace.
18. A change that the difference draws is never missing or all "same" in the overlay, at the same
    gain.
19. Where two metres share a cell, neither one's change is drawn in the other day's color.

## Other rules
- The fourth floor shares one branching cable, so a fault anywhere on it takes out the whole floor.
  The plan shows that floor from above.
- Sockets tell two spots apart by what a player can measure: the moment at which a trace first
  differs from installation day's. It isn't enough that the traces differ somewhere.
- The cabinet always has a trace from installation day, and so do enough of the other sockets to
  find the fault.
- A player may rule out walls that no socket tells from each other, since the fault is never there.
  A building is kept even if that leaves one wall with nothing bought, as about 1 in 60 do, such as
  Monday's with seed 122. Par ignores the trick.
- The trace of a `*` socket, which has no record, needn't be readable. It's the true sum of its
  echoes, and a $5 gamble. The question that offers one says that it has no record, and that other
  echoes may hide the fault's.
- When the trace on the scope has a mark and no wall fits, the first of these gives the advice:
  - A `*` socket has a mark: doubt the mark on the lowest such socket.
  - I haven't bought this trace's hint: raise the gain and look for an earlier change.
  - Its mark is off its hint: `h` puts it back.
  - Otherwise, doubt the lowest-numbered mark that isn't on a hint I've bought. 0 is the cabinet's.
- There's one fault, in plain cable. The cabinet, sockets and junctions can't be opened, and trying
  is free. The spot has to be right to the metre.
- The plan is accurate, and the fault is all that has changed since installation day.
- A socket reflects half of a wave, and the cabinet and the tester none. Cable loses nothing.
- A trace has 256 time steps, and leaves out the pulse itself.
- The fault's echo is at least 0.5 mV, of a 1 V pulse, on every socket that has an installation trace.
- In the overlay, if a change would show in the difference and both days' echoes run off the plot,
  the tip has the taller one's color. If neither is tall enough for a dot, the taller gets one, on
  its own side of the line and in its day's color, and `[` and `]` stop there. A tie goes to today.
- At the widest zoom, take the color that each of a cell's two metres would give it alone. If one is
  today's and the other installation day's, the cell is "mixed", which the legend shows only at that
  zoom. Otherwise a day's color outranks "same".
- If one metre's echoes point opposite ways and both reach into the cell that has the line, that
  metre gives the cell today's color, at every zoom.
- The cabinet's trace alone always leaves two or more walls at the fault's distance. Later days have
  more sockets, more such walls and a deeper fault.
- A repair after a wrong wall earns one star, and one that's over par or had a hint earns two. Par
  is shown only after the job, when every trace is free to study.
- Buying, opening and quitting a job each wait for `y`. Ctrl-C quits at once. Nothing is saved.
- On every page, the notice for a small window gives the size that's needed and the size that it
  has, and says that Ctrl-C quits. It wraps, and ends in … if it still doesn't fit. Even Ctrl-Z does
  nothing there, and a question that was waiting is still waiting afterwards.
- Enter on Friday's payslip starts a new week, whose seed is one more, counting round at 100,000.

## Hints
- A hint is for the trace on the scope, and each job starts with none bought. It replaces that
  trace's mark, and costs $50 even if the mark was right. Par and "Traces cost" leave hints out.
- A hint is refused if it, the earlier hints, all of the job's traces and one wrong wall would come
  to $400 or more, so a repair always pays something. A job's first hint is always for sale, and so
  are all of Monday's.
- It moves only the cursor and that mark. If the cursor was already there, the path that's shown
  stays too.
- Its mark is an ordinary one to `m`. `h` puts back a hint that I've bought, free and with no
  question, even when no more are for sale.
- On a `*` socket, or when my pay can't cover another hint, `h` says so and asks nothing. Once the
  job is over it does nothing, even on a trace whose hint I bought.

## Following an echo
- Following is free, and each job starts with it off. It explains the echo at the cursor, on the
  trace that's on the scope.
- A path leaves the tester and first returns at exactly the cursor's step. It turns back only at a
  junction, a socket or the fault. The same turns in another order are another path.
- Paths are counted up to 99, even those that cancel or are too faint to show as more than 0. The
  five strongest are shown one at a time, and with more than five, so is the sum of the rest.
- Paths are ranked by their true heights, before any rounding. Equal ones always come in the same
  order.
- Moving the cursor, changing trace, `v`, finishing the job and turning following on all go back to
  the strongest. A key that leaves the cursor and the trace as they were doesn't, but `v` does even
  on a `*` socket.
- While the job is on, the paths are the sound wiring's, in every view. A `*` socket also gets today's
  height less their sum, as "unexplained", and its advice to look at each `?` names `e`.
- Once the job is over they're today's, unless the scope plots the difference. Then they're the new
  ones, which turn at the fault, and the lost ones, which passed through it and have their signs
  reversed. A `*` socket never plots the difference.
- A list of turns that doesn't fit is cut after a whole turn, and ends in …
- A route is drawn in double lines, and a socket, `?`, `#` or `X` on it is underlined. A junction on
  it keeps all of its arms.
- Following takes two rows from the plot. Every echo that was drawn still gets a dot, so `[` and `]`
  stop where they did.
