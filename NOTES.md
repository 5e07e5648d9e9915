# Notes

## Open questions about the spec
- The spec doesn't say why one fault takes out a whole floor. Here the fourth floor shares one
  branching cable, so a fault anywhere on it does, and the plan shows that floor from above.
- It doesn't say what it takes to "distinguish" a location. Here it's what a player can measure: the
  moment at which a trace first differs from installation day's. That is stricter than asking only
  that the traces differ somewhere.
- It speaks of one trace from installation day. Here the cabinet always has one, and so do enough of
  the other sockets to find the fault.

## Rules that must always hold
1. Every echo that I see came along a real path through the wiring, in a whole number of steps.
2. A break reflects upward and a short reflects downward, at twice the fault's distance.
3. The sockets that I can use always tell the fault's spot from every other spot.
4. Repeating a test gives the same trace, and I never pay for it twice.
5. I can always afford every trace, and I never end a job in debt.
6. I win by opening the fault's spot, and in no other way.
7. Nothing but the traces gives the fault away before the job is over.
