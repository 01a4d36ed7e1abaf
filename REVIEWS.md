# Reviews

## 2027-01-08, at ecb36a6
Two bugs, neither of which gives a wrong direction or warning. I tried:
- About 500 random stations with round trips, as handouts and pages, against a separate search.
  Routes, retracing, the list's order and the pages' steps all agreed, and nothing panicked.
- 600 small stations of one hall and up to four platforms, for the signs on a transfer's line.
- Names with markup, control characters, right-to-left text, only symbols, or 20,000 letters.
- Links, pipes and folders in place of files, odd names in the folder, and three runs at once.
- All 552 directions in Central Junction (6 s on paper), a route of 129 steps, a hall with 24
  platforms, and 8 elevators that each serve 40 floors (under a minute).
- test/print.py on 136 more pages for each paper. I tried no other browser or font.

### Bugs
**1. The sign of the stairs that a route takes is hidden under an escalator's sign.**

    station Cross
    floor G
    inside Hall
    outside Street
    floor B1
    inside Platform 1
    inside Platform 2
    inside Platform 3
    inside Platform 4
    gate Street - Hall
    elevator Hall - Platform 1
    escalator Platform 2 -> Hall
    elevator Hall - Platform 2
    escalator Platform 3 -> Hall
    stairs Hall - Platform 3
    elevator Hall - Platform 3
    escalator Platform 4 -> Hall
    journey Platform 4 -> Platform 3

Step 2 is "Take the stairs down to Platform 3 (B1).", so its line should run through a sign for
stairs that can be seen. That's rule 9 in NOTES.md, and README.md lets only a sign that's off the
route be hidden.

The program paints step 1's escalator sign exactly over it, on the handout and with `--paper a4`
(both at 301, 269 on the page). The map shows no sign for stairs at all, and step 2 seems to go down
by an escalator, though every escalator here runs up. In 17 of the 600 small stations, two unlike
signs of one route were less than half a sign apart.

**2. Between stairs and an elevator over exactly three floors, the one that's listed first can
lose.**

    station Tie
    floor G
    outside Street
    inside Hall
    floor B1
    floor B2
    floor B3
    inside Platform
    elevator Lift: Hall - Platform
    gate Street - Hall
    stairs Long Stairs: Hall - Platform
    journey Street -> Platform

The main route should take Lift, since NOTES.md says "Over exactly three, the one that's listed
first wins." It says "Take Long Stairs down to Platform (B3)." With those two links swapped, it
takes Lift from Street, but Long Stairs from Hall. This is minor, as either route can be walked.

### For the owner to decide
README.md or NOTES.md allows each of these, but each could hurt a user.

1. **One escalator on the way out, and none of that route is retraced.** In Central Junction,
   `roundtrip Bus Terminal -> Platform 3` goes out by the stairs to South Hall, South Gates and E5.
   It comes back by E6, Transfer Stairs and Coast Gates, though only E5 is one-way. That's what the
   ticket set out to stop, and staff aren't told. Escalators usually come in one-way pairs, so this
   may be the common case. Should the rest of the route be retraced, or staff be told?
2. **A way back can cost a fare that a `journey` would spare.** Here the way back from Platform goes
   out, in and out again, past an open exit that leads straight to North. The one from South goes
   through the paid area, and not by Lane. Both have their warning, and as `journey` lines both take
   one step. NOTES.md asks only about the second. Should fewer gates come before retracing?

       station Gaps
       floor G
       outside North
       outside South
       inside Paid
       inside Platform
       gate North - Paid
       gate Paid - South
       gate South - Platform
       passage Lane: South -> North
       gate Exit Only: Platform -> North
       roundtrip North -> Platform
       roundtrip North -> South

3. **The sign for "Closed" can be wholly hidden, even in a station of six places.** In bug 1's file,
   name the stairs, close them, and ask for `Street -> Platform 1`. An escalator's sign covers
   theirs. The list of closures still names them. Should that sign always show?
4. **A failed run leaves old pages that lead to what's now closed.** Print Central Junction, close
   Lift 3, put a folder in place of the first journey's `.main-2.svg`, and print again. It exits
   with 3 and names that folder. The step-free page still says "Take Lift 3 up", and isn't named.
   Should a failed run say that the folder isn't fit to print?
5. **A station file is lost if it has a handout's name and is given by a link.** With the file at
   `out/hall-to-platform.svg` and a link to it called `station`, the run replaces it and exits with
   0. An earlier ticket accepted this limit. Is that still so?

## 2027-01-08, at f8645d8
The code is the same as in the review above, so its findings stand. I looked at closures, banks of
equipment and failed saves, and found three more bugs. All are on the map, and none gives a wrong
direction or warning. I tried:
- 400 random stations with banks of gates and escalators and one or two closures, as handouts and
  letter pages, for where each sign, name and number ends up. I looked at samples in Chromium.
- Both examples with each of their 24 named links closed in turn, and 50 round trips each time. No
  place moved, and no page was shrunk.
- 40 stations of 24 to 180 places on letter paper. Pages were shrunk only from nine columns up.
- Banks of 30 gates and 30 elevators, a hall with 200 shops, and 400 closures (each under 15 s).
  Joining every pair of 30 places takes 157 s, but I don't take that for a real station.
- A save that runs out of room, and five runs killed while saving. No SVG was left half written.
- Station files that are cut short, doubled, piped in, or in UTF-16 or Latin-1, a handout given as
  one, odd names for the folder, and Hebrew, Cyrillic and invisible names. Nothing panicked.

### Bugs
**1. The sign for "Closed" marks something that's open, even on the passenger's own route.** In
examples/central-junction.station, change `closed E4` to `closed Coast Gates`, and add:

    journey Platform 8 (Coast Line southbound) -> Bus Terminal

Only the turnstile is closed, so the sign should be seen to belong to it. NOTES.md lets a sign move
aside, but not so that it says that something else is closed. The step-free route goes out through
Coast Wide Gate, and then by South Entrance.
- On the handout's step-free map, the sign stands on South Entrance, touching step 3's number. The
  name "Coast Gates" is left on the other side of the line.
- On the step-free page, on either paper, the sign stands on bare floor right under the name "Coast
  Wide Gate", and "Coast Gates" isn't on the map. That name's thin line does lead to the open gate,
  but a wheelchair user could well read that their one way out is closed.

The sign can also stand on the wrong flight. Here it's on the center line of E3, which is open, on
the handout's main map and on the main page (both at 214, 165). It should be on E2.

    station Bank
    floor G
    inside Hall
    floor B1
    inside Platform
    escalator E1: Hall -> Platform
    escalator E2: Hall -> Platform
    escalator E3: Hall -> Platform
    escalator E4: Platform -> Hall
    escalator E5: Platform -> Hall
    escalator E6: Platform -> Hall
    closed E2
    journey Hall -> Platform

In 12 of the 400 stations, a handout had that sign on an open flight and off the closed one. The
list of closures under the map is right in the cases above.

**2. A ride that stays inside the fare gates is drawn through a fare gate's sign.**

    station Twice
    floor G
    outside Arcade
    inside West Hall
    inside East Hall
    floor B1
    inside Platform
    inside Lobby
    turnstile West Hall - Arcade
    gate East Hall - Arcade
    stairs East Hall - Lobby
    gate West Hall - Arcade
    passage Lobby - Platform
    stairs Arcade - Platform
    elevator Lift: East Hall - Platform
    journey West Hall -> Platform

The step-free route crosses the fare line twice, so its line should pass a gate's sign twice.
README.md says "one gate or turnstile each time that it crosses the fare line". It passes one three
times, since step 3's dotted ride in Lift runs through the middle of step 1's gate. Lift seems to
have a gate, or to be reached straight from that one. It happened in 3 of the 400 stations.

**3. A handout breaks an ordinary word in two, with no hyphen.** This is minor.

    station S
    floor Administration
    outside Street
    inside Hall
    gate Street - Hall
    journey Street -> Hall

The floor's name should be whole, as it is with `--paper a4`. Both maps have "Administratio", and
"n" on the next line. Likewise "Zwischengeschoss" becomes "Zwischenges" and "choss".

### For the owner to decide
README.md or NOTES.md allows each of these, but each could hurt a user.

1. **Two stations that share a folder replace each other's handouts, and nobody is told.** Run two
   station files that both have `journey Street -> Hall` into one folder. The second replaces
   `street-to-hall.svg`, and exits with 0. Names such as Street and Platform 1 are common. Should a
   file's name have its station in it, or should staff be told?
2. **The wheelchair gate's name can be overprinted in a station of three places.** Here "Turnstile
   6" and "Gate 7" overlap, right under the gate that the step-free route takes. README.md allows
   that "in a crowded station". Should a handout keep its route's names clear, as a page does?

       station Four
       floor G
       outside Lobby 1
       inside Ticket Hall 2
       floor B1
       inside Platform 3
       turnstile Turnstile 4: Ticket Hall 2 - Lobby 1
       turnstile Turnstile 5: Ticket Hall 2 - Lobby 1
       turnstile Turnstile 6: Ticket Hall 2 - Lobby 1
       gate Gate 7: Ticket Hall 2 - Lobby 1
       escalator Escalator 8: Lobby 1 -> Platform 3
       stairs Stairs 9: Lobby 1 - Platform 3
       escalator Escalator 10: Platform 3 -> Lobby 1
       journey Ticket Hall 2 -> Lobby 1
