# Notes

## Open questions
- **May the main route use closed equipment?** SPEC.md only says that the step-free version avoids
  it. Here both routes do, since nobody can ride a closed escalator.
- **Which gates are "the right gates"?** Here they're the ones that are open, face the right way
  and, on a step-free route, aren't turnstiles.
- **May stairs, an escalator or an elevator cross the fare line?** Here they may. A ride passes the
  gates if it starts on one side and ends on the other, whatever floors lie between.

## Rules that must always hold
1. An elevator is at the same grid position on every floor that it serves, and nothing else stands
   in its shaft or shares a position.
2. A step-free route never uses stairs or escalators.
3. A transfer leaves the fare gates only when no permitted route stays inside them.
4. A route can be walked: it leads from my start to my goal with no gap, through nothing that's
   closed, and never the wrong way along an escalator or through a one-way gate.
5. I'm told that there's no route only when there is none.
6. The numbers on the map are the numbers of the written directions.
7. No passage is drawn through a place that it doesn't lead to.

## Other rules
