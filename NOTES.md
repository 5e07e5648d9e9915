# Notes

## Open questions about the spec
- The spec doesn't say why one fault takes out a whole floor. Here the fourth floor shares one
  branching cable, so a fault anywhere on it does, and the plan shows that floor from above.
- It doesn't say what it takes to "distinguish" a location. Here it's what a player can measure: the
  moment at which a trace first differs from installation day's. That is stricter than asking only
  that the traces differ somewhere.
- It speaks of one trace from installation day. Here the cabinet always has one, and so do enough of
  the other sockets to find the fault.
- A fault is set only where it can be told apart, so a player may rule out walls that no socket tells
  from each other. In about 1 building in 60, such as Monday's with seed 122, that leaves one wall
  with nothing bought. Here such buildings are kept, and par ignores the trick. Should they be redrawn?
- It says that breaks reflect upward. On a `*` socket there's no record to subtract, and other echoes
  can outweigh the fault's. So today's trace points the other way there in 1 building in 8 on
  Wednesday, and 1 in 3 on Friday. In about 1 in 750 it shows nothing there at any gain. Here those
  traces are sold anyway, for $5. Should they have to be readable too?

## Rules that must always hold
1. Every echo that I see came along a real path through the wiring, in a whole number of steps.
2. A break reflects upward and a short reflects downward, at twice the fault's distance.
3. The sockets that I can use always tell the fault's spot from every other spot.
4. Repeating a test gives the same trace, and I never pay for it twice.
5. I can always afford every trace, and I never end a job in debt.
6. I win by opening the fault's spot, and in no other way.
7. Until the job is over, I'm never shown the fault, or a trace that I haven't bought.
8. A seed always has the same buildings, faults, traces, prices and par.

## Other rules
- There's one fault, in plain cable. The cabinet, sockets and junctions can't be opened, and trying
  is free. The spot has to be right to the metre.
- The plan is accurate, and the fault is all that has changed since installation day.
- A socket reflects half of a wave, and the cabinet and the tester none. Cable loses nothing.
- A trace has 256 time steps, and leaves out the pulse itself.
- The fault's echo is at least 0.5 mV, of a 1 V pulse, on every socket that has an installation trace.
- In the overlay, an echo whose change would show in the difference is never all "same". If both
  days' run off the plot, its tip has the taller one's color.
- The cabinet's trace alone always leaves two or more walls at the fault's distance. Later days have
  more sockets, more such walls and a deeper fault.
- A repair after a wrong wall earns one star, and one that's over par earns two. Par is shown only
  after the job, when every trace is free to study.
- Buying, opening and quitting a job each wait for `y`. Ctrl-C quits at once. Nothing is saved.
- After Friday's payslip comes a new week, whose seed is one more, counting round at 100,000.
