# Reviews

## 2027-01-08, at ecb36a6
Two bugs, neither of which gives a wrong direction or warning. I tried:
- About 500 random stations with round trips, as handouts and pages, against a separate search.
  Routes, retracing, the list's order and the pages' steps all agreed, and nothing panicked.
- 600 small stations of one hall and up to four platforms, for the signs on a transfer's line.
- Names with markup, control characters, right-to-left text, only symbols, or 20,000 letters.
- Links, pipes and folders in place of files, odd names in the folder, and three runs at once.
- All 552 directions in Central Junction (6 s on paper), a route of 129 steps, a hall with 24
  platforms, and 8 elevators that each serve 40 floors (under a minute).
- test/print.py on 136 more pages for each paper. I tried no other browser or font.

### Bugs
**1. The sign of the stairs that a route takes is hidden under an escalator's sign.**

    station Cross
    floor G
    inside Hall
    outside Street
    floor B1
    inside Platform 1
    inside Platform 2
    inside Platform 3
    inside Platform 4
    gate Street - Hall
    elevator Hall - Platform 1
    escalator Platform 2 -> Hall
    elevator Hall - Platform 2
    escalator Platform 3 -> Hall
    stairs Hall - Platform 3
    elevator Hall - Platform 3
    escalator Platform 4 -> Hall
    journey Platform 4 -> Platform 3

Step 2 is "Take the stairs down to Platform 3 (B1).", so its line should run through a sign for
stairs that can be seen. That's rule 9 in NOTES.md, and README.md lets only a sign that's off the
route be hidden.

The program paints step 1's escalator sign exactly over it, on the handout and with `--paper a4`
(both at 301, 269 on the page). The map shows no sign for stairs at all, and step 2 seems to go down
by an escalator, though every escalator here runs up. In 17 of the 600 small stations, two unlike
signs of one route were less than half a sign apart.

**2. Between stairs and an elevator over exactly three floors, the one that's listed first can
lose.**

    station Tie
    floor G
    outside Street
    inside Hall
    floor B1
    floor B2
    floor B3
    inside Platform
    elevator Lift: Hall - Platform
    gate Street - Hall
    stairs Long Stairs: Hall - Platform
    journey Street -> Platform

The main route should take Lift, since NOTES.md says "Over exactly three, the one that's listed
first wins." It says "Take Long Stairs down to Platform (B3)." With those two links swapped, it
takes Lift from Street, but Long Stairs from Hall. This is minor, as either route can be walked.

### For the owner to decide
README.md or NOTES.md allows each of these, but each could hurt a user.

1. **One escalator on the way out, and none of that route is retraced.** In Central Junction,
   `roundtrip Bus Terminal -> Platform 3` goes out by the stairs to South Hall, South Gates and E5.
   It comes back by E6, Transfer Stairs and Coast Gates, though only E5 is one-way. That's what the
   ticket set out to stop, and staff aren't told. Escalators usually come in one-way pairs, so this
   may be the common case. Should the rest of the route be retraced, or staff be told?
2. **A way back can cost a fare that a `journey` would spare.** Here the way back from Platform goes
   out, in and out again, past an open exit that leads straight to North. The one from South goes
   through the paid area, and not by Lane. Both have their warning, and as `journey` lines both take
   one step. NOTES.md asks only about the second. Should fewer gates come before retracing?

       station Gaps
       floor G
       outside North
       outside South
       inside Paid
       inside Platform
       gate North - Paid
       gate Paid - South
       gate South - Platform
       passage Lane: South -> North
       gate Exit Only: Platform -> North
       roundtrip North -> Platform
       roundtrip North -> South

3. **The sign for "Closed" can be wholly hidden, even in a station of six places.** In bug 1's file,
   name the stairs, close them, and ask for `Street -> Platform 1`. An escalator's sign covers
   theirs. The list of closures still names them. Should that sign always show?
4. **A failed run leaves old pages that lead to what's now closed.** Print Central Junction, close
   Lift 3, put a folder in place of the first journey's `.main-2.svg`, and print again. It exits
   with 3 and names that folder. The step-free page still says "Take Lift 3 up", and isn't named.
   Should a failed run say that the folder isn't fit to print?
5. **A station file is lost if it has a handout's name and is given by a link.** With the file at
   `out/hall-to-platform.svg` and a link to it called `station`, the run replaces it and exits with
   0. An earlier ticket accepted this limit. Is that still so?
