# Station Floors Pulled Apart

`floors` is a command that lets station staff make handouts for passengers who are lost between
platforms. You list a station's places and what joins them, with no coordinates. It arranges all the
floors together so that the elevators line up, and draws them as slanted plates, pulled apart. Each
journey gets one SVG file, with a numbered main route and a step-free route side by side, each on
its own map and in words.

## An example
Save this as `mill-road.station`, in the project's folder:

    station Mill Road

    # List floors from the top down. Each place is inside or outside the fare gates.
    floor G: Street
      outside Forecourt
      inside Hall
    floor B1: Trains
      inside Platform 1
      inside Platform 2

    turnstile Forecourt - Hall
    gate Wide Gate: Forecourt - Hall
    stairs Hall - Platform 1
    escalator Escalator 1: Hall -> Platform 2
    elevator Elevator A: Hall - Platform 1
    passage Platform 1 - Platform 2

    closed Escalator 1
    journey Forecourt -> Platform 2

Build the program, which is written to `tmp/main`. Then give it that file, and a folder to save in:

    stet build
    tmp/main mill-road.station tmp/handouts

It prints the name of each handout that it has saved there:

    forecourt-to-platform-2.svg

Open that file in a browser. Since the escalator is closed, the main route takes the turnstile and
the stairs. The step-free route reads:

    Start at Forecourt.
    1  Go in through Wide Gate to Hall.
    2  Take Elevator A down to Platform 1 (B1).
    3  Go to Platform 2.

The folder `examples` has two larger stations, Harbour Cross and Central Junction.

## The station file
Places are joined by links, of which there are six kinds.

| Link | Joins | Step-free |
|-|-|-|
| `passage` | two places on one floor | yes |
| `gate` | an inside and an outside place on one floor | yes |
| `turnstile` | the same, but is too narrow for a wheelchair | no |
| `stairs`, `escalator` | any two places | no |
| `elevator` | one place on each floor that it serves, as in `A - B - C` | yes |

`A - B` runs both ways, and `A -> B` one way. Any link may have a name before a colon, which
passengers see and which `closed` refers to. Any link between an inside and an outside place passes
the fare gates, even if you list no gate.

If an elevator crosses the fare line, its gate stands at the stop that's alone on its side, or at
the inside one if it has just two stops. One with two or more stops on each side is a mistake, even
if it's closed or no journey uses it. List a lobby and a gate at each of its landings on one side.

Each `journey` line asks for a handout, and a file has to ask for at least one. A route is the
easiest of those that pass the fare gates least often.

### There and back

    roundtrip Forecourt -> Platform 1

This is written like a `journey`, and gives two handouts: that journey's, and then one for the way
back. Each route of the way back retraces the same route of the way out, so that passengers return
by the stairs that they've just learned. In three cases, all of it is planned like any journey's
instead, with no extra line for staff:
- The way out has no such route.
- That route uses a one-way link, such as an escalator.
- Another route back passes the fare gates less often.

Each direction between two places gets one handout. The first line that asks for it decides its
routes and its place in the list.

## What a run tells you
Under a handout's name, it prints any warning that the handout gives passengers:

    tmp/main examples/harbour-cross.station tmp/harbour

    platform-1-to-platform-3.svg
      Step-free route: This transfer leaves the fare gates.
    market-street-to-platform-4.svg
    platform-2-to-ferry-pier.svg

A handout replaces any file that has its name. Nothing is deleted, so a dropped journey's handout
stays. The list therefore ends with each other `.svg` file, in any case, that's directly in the
folder, unless the run fails:

    Not from this run, so it may be out of date: arcade-to-platform-1.svg

The station file's name can't end in `.svg`, in any case and wherever it lies, since a handout might
replace it. That's a wrong command line, and nothing is saved.

| Exit code | Meaning |
|-|-|
| 0 | Everything was saved. |
| 1 | The station file has a mistake. |
| 2 | The command line is wrong, or the station file can't be read. |
| 3 | It can't save, or it has saved but can't list the folder. |
| 101 | Standard output is full. That keeps no handout from being saved. |
| 141 | Its output goes to a closed pipe. That keeps no handout from being saved either. |

## Printing
A handout suits a screen, but its text is tiny on paper. With `--paper a4` or `--paper letter`, each
route gets portrait pages instead:

    tmp/main --paper a4 mill-road.station tmp/pages

    forecourt-to-platform-2.main-1.svg
    forecourt-to-platform-2.step-free-1.svg

A page has up to eight steps on up to three floors, a map of just those floors, and the route's
warning. Open it in a browser and print it at 100%. It has margins of 10 mm. Directions and warnings
are at least 12 pt, other text is at least 8 pt, and places are at least 8 mm wide. A page that
can't hold all that is shrunk, and this follows its name:

      Small print: this page had to be shrunk.

Pages and handouts may share a folder, but each kind of run names the other's files as not its own.

## Signs
Each step's line runs through its own signs, which are in full view, and through no other step's. A
sign slides along its step's line to a spot that's clear of the other steps, their numbers and the
route's other signs. An elevator's gate slides only along its landing's corridor.

Each "Closed" sign is in full view, on the closed link, and off the route's line. Where that link
has no room for it, it stands nearby, with a thin line that ends in a dot on the link. Either way it
touches no place or other sign, and keeps clear of open links and their names.

Each of these two rules has a limit on a crowded map, which the next section gives.

## Limits

### Crowded maps
- Where two steps run together, a sign may have no clear spot. It then stays in full view on its own
  step's line, and the other step's line runs through it too.
- If open links, signs or names cover all of a closed link, the dot of its "Closed" sign is on one
  of those too, so go by the list of closures. Links aren't drawn further apart to avoid that.
- Corridors may cross or run together, a handout's labels may overlap, an open link's sign that's
  off the route may be hidden, and a flight or a shaft may hide part of a place behind it. A
  handout's map isn't made larger to avoid any of these.
- In a large bank of gates or escalators, it can be hard to tell which name belongs to which.

### Other limits
- On a handout, a word of up to 16 letters in a floor's name or caption stays whole, and clear of
  the plates. A longer one may be broken.
- A page has to be shrunk if its names are very long, or if its steps span more than about eight
  columns of the grid.
- Printing was only tried in Chromium. A font that's much wider than Helvetica or Arial could
  overrun the room that's left for it.
- The rule against `.svg` goes by the name alone. It doesn't protect a station file that has a
  handout's name, if you give it by a symbolic or hard link with another name.
- Harbour Cross takes half a second, a station of 200 places takes ten seconds, and one of 800 takes
  a minute.

## What's proved
`stet prove` proves these for any station. They're about what the program works out, and none is
about the finished picture. They don't say that the program finishes, or that it never panics.

**Reading the file.** These hold of a file that's accepted, once it's split into lines and words.
- Each place is on the side of the gates that its line gives.
- Each link is of its line's kind, is one-way exactly if it has a `->`, and is closed exactly if a
  `closed` line names it.
- No elevator has two or more stops on each side of the gates.

**Journeys.** These hold of what the lines were read as asking for.
- The list of handouts to make has each direction that's asked for just once, and no other.
- A direction is a way back exactly if the first line to ask for it asks for it as one.

**Routes.** These hold of the routes that are found, in the station as it was read. A transfer is a
journey between two inside places, and a permitted route is one that keeps the first two rules.
- A route leads from the journey's start to its goal with no gap, uses nothing that's closed, and
  never goes the wrong way along a one-way link.
- A step-free route uses no stairs, escalator or turnstile.
- A transfer leaves the fare gates only when no permitted route stays inside.
- A route passes the fare gates as seldom as any permitted route does, even on a way back.
- A way back retraces its way out, link for link, except in the three cases under "There and back".
  In those it has the route that a `journey` line would give it.
- A way out has the routes that a `journey` line would give it. If an earlier line asked for that
  direction as a way back, it stays a way back.

**Warnings and words.** These say which warning is chosen for a route, and which words for a step.
- The warning of no open route, or of no step-free one, is chosen exactly when there is none.
- The warning that a transfer leaves the fare gates is chosen exactly when it can be made, but only
  by leaving.
- The warning that a route passes inside the gates is chosen exactly when a journey between two
  outside places can be made, but only by going inside.
- The warning that a route passes the gates more than once is chosen exactly when a journey between
  an inside and an outside place can be made, but not by passing them just once.
- A direction for stairs, an escalator or an elevator says "up" to a higher floor, "down" to a lower
  one, and neither on the level.
- Every direction that crosses the fare line says "in" or "out", whichever is true.

**Pages.** These hold of what each page is given to draw.
- The steps of a route's pages are, in order, exactly the steps of the route that was found, with
  the same numbers. A route that doesn't exist gets one page, with no steps.
- Any other page is given one to eight steps on at most three floors, and as many as it can take.
- A route's pages share one warning, which keeps the rules above.
- The sizes that are set for a full-size page are at least 12 pt for directions, 8 pt for notes and
  8 mm for a place's width. On a shrunk page, the size for directions is under 12 pt.

**The arrangement.** These hold of the whole station's plan, before it's drawn or cropped.
- An elevator has one grid position on every floor from its top stop to its bottom one. No place or
  other elevator has that position on any of those floors, and no two places on a floor share one.
- An elevator has a landing for each stop, and all are at the same spot on their plates, in one
  upright line. Each plate lies wholly above the next.
- Seen from above, the center line that's planned for a corridor keeps a margin from every place and
  shaft on the floor that it's planned for, other than its own two ends.

**Files.** These hold of the names that a run uses.
- The journeys of one run get different file names.
- A run removes no file. It saves only in the folder, and only under its handouts' names or names of
  their pages, which all end in `.svg`.
- It saves nothing if it finds that the station file's name, as you give it, ends in `.svg`.
- No name or warning is printed until the saving is over, so a closed pipe can't cut that short.
- No name that was just saved is among the old files that are found.

## What's only tested
`stet test --scripts` tries these, mostly on randomly drawn stations.

**Reading the file.**
- A station reads back as it was written, with any case, spacing, line ends and order of lines. That
  covers splitting it into lines and words, which floor a place is on, and which places a link or a
  journey joins and in what order.
- A link is refused exactly when it can't be built. Other mistakes are tested on fixed files.

**Journeys, routes and words.**
- Each line is read as asking for the right directions. Their handouts are listed in the right
  order, and each one gets saved.
- A planned route is the easiest of those with the fewest gates, against a search of every one.
- Each direction's whole sentence agrees with a separate phrasebook.
- Each warning has the right wording, and the right lines are printed for staff.

**Finished handouts.** The tests read the SVG back.
- The line under each heading is that route, and follows corridors and the right kind of equipment.
- Each number stands at the place that its direction names, and each place is beside its name.
- The directions, shafts, signs, closures and warnings are the right ones.
- An elevator's gate is at the same landing on every map, and it's the right one.
- Floors' names and captions are clear of other labels. Their words of up to 16 letters are whole,
  and clear of the plates.
- Other tidiness is only tested on Harbour Cross.

**Corridors and signs.**
- A corridor is planned for the right floor and ends, and lies wholly on its plate.
- Once it's slanted, no part of its painted width touches a place that it doesn't lead to. That's
  tried in drawn stations of up to 80 places, in banks of up to 40 passages, and in one handout of
  200 places.
- A line runs through the signs of what its route uses and no others, including one gate or
  turnstile each time that it crosses the fare line.
- "Closed" signs and each step's signs keep the rules under "Signs", on handouts and on pages.

**Finished pages.** The tests read these back too.
- They list the handout's steps with their signs, under the right heading. Each step is drawn whole
  and named, every page has the warning, and the line passes the right signs.
- However a map is cropped, places, shafts and gates stay where the whole map has them.
- A page either draws each thing at its size or is reported as shrunk, and never both. No page of
  Harbour Cross or Central Junction is shrunk.
- No name on a page overlaps another or the route's line.
- A page prints on one sheet and within its margins. test/print.py measures this in Chromium, and is
  skipped without it.

**Files.**
- No two pages share a name.
- Each SVG file in the folder is either saved or named as not from this run, and never both, even on
  a disk that ignores case.
- The ending `.svg` is recognized in any case.
- A name is joined rightly to the folder's path, and a symbolic or hard link with a handout's name
  can't lead a save to another file.
- A crash or a second run never leaves a handout or a page half written.
