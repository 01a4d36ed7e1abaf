# Station Floors Pulled Apart

`floors` makes handouts for passengers who are lost between platforms. You list a station's places
and what joins them, with no coordinates. It arranges all the floors together so that the elevators
line up, and draws them as slanted plates, pulled apart. Each journey gets one SVG, with a numbered
main route and a step-free route side by side, each on its own map and in words.

    stet build
    tmp/main examples/harbour-cross.station tmp/handouts

When it has saved them, it prints each file's name, and anything that staff should know:

    platform-1-to-platform-3.svg
      Step-free route: This transfer leaves the fare gates.
    market-street-to-platform-4.svg
    platform-2-to-ferry-pier.svg

It deletes nothing, so a dropped journey's handout stays. The list ends with each other `.svg` file,
in any case, that's directly in the folder:

    Not from this run, so it may be out of date: arcade-to-platform-1.svg

It exits with 1 for a mistake in the station file, 2 for a wrong command line or an unreadable file,
and 3 if it can't save, or has saved but can't list the folder. A run that fails names no old files.
It exits with 141 if its output goes to a closed pipe, and 101 if standard output is full. Neither
keeps a handout from being saved.

On a handout, a word of up to 16 letters in a floor's name or caption stays whole, and clear of the
plates. A longer one may be broken.

The example takes half a second, 200 places ten seconds, and 800 a minute.

## Signs
Each "Closed" sign is in full view, on the closed link, and off the route's line. Where that link
has no room for it, it stands nearby, with a thin line that ends in a dot on the link. Either way it
touches no place or other sign, and keeps clear of open links and their names. If open links, signs
or names cover all of the closed link, the dot is on one of those too, so go by the list of
closures.

Each step's line runs through its own signs, which are in full view, and through no other step's. A
sign slides along its step's line to a spot that's clear of the other steps, their numbers and the
route's other signs. An elevator's gate slides only along its landing's corridor.

That has one limit. Where two steps run together, so that a sign has no such spot, it stays in full
view on its own step's line, and the other step's line runs through it too.

## Printing
A handout suits a screen, but its text is tiny on paper. With `--paper a4` or `--paper letter`, each
route gets portrait pages instead:

    tmp/main --paper a4 examples/central-junction.station tmp/pages

    platform-3-to-platform-7-coast-line-northbound.main-1.svg
    platform-3-to-platform-7-coast-line-northbound.main-2.svg
    platform-3-to-platform-7-coast-line-northbound.step-free-1.svg
    platform-3-to-platform-7-coast-line-northbound.step-free-2.svg
      Step-free route: This transfer leaves the fare gates.
    ...

A page has up to eight steps on up to three floors, a map of just those floors, and the route's
warning. Open it in a browser and print it at 100%. It has margins of 10 mm. Directions and warnings
are at least 12 pt, other text 8 pt, and places 8 mm wide. A page that can't hold all that, because
its names are very long or its steps span more than about eight columns of the grid, is shrunk, and
this follows its name:

      Small print: this page had to be shrunk.

Pages and handouts may share a folder, but each kind of run names the other's files as not its own.

## The station file
Its name can't end in `.svg`, in any case and wherever it lies, since a handout might replace it.
That's a wrong command line, and nothing is saved. The rule goes by the name alone, so it doesn't
protect a station file that has a handout's name if you give it by a link with another name.

    station Mill Road

    # List floors from the top down. Each place is inside or outside the fare gates.
    floor G: Street
      outside Forecourt
      inside Hall
    floor B1: Trains
      inside Platform 1
      inside Platform 2

    turnstile Forecourt - Hall
    gate Wide Gate: Forecourt - Hall
    stairs Hall - Platform 1
    escalator Escalator 1: Hall -> Platform 2
    elevator Elevator A: Hall - Platform 1
    passage Platform 1 - Platform 2

    closed Escalator 1
    journey Forecourt -> Platform 2

| Link | Joins | Step-free |
|-|-|-|
| `passage` | two places on one floor | yes |
| `gate` | an inside and an outside place on one floor | yes |
| `turnstile` | the same, but is too narrow for a wheelchair | no |
| `stairs`, `escalator` | any two places | no |
| `elevator` | one place on each floor that it serves, as in `A - B - C` | yes |

`A - B` runs both ways, and `A -> B` one way. Any link may have a name before a colon, which
passengers see and which `closed` refers to. Any link between an inside and an outside place passes
the fare gates, even if you list no gate.

If an elevator crosses the fare line, its gate stands at the stop that's alone on its side, or at
the inside one if it has just two stops. One with two or more stops on each side is a mistake, even
if it's closed or no journey uses it. List a lobby and a gate at each of its landings on one side.

### There and back

    roundtrip Forecourt -> Platform 1

This is written like a `journey`, and gives two handouts: that journey's, and then one for the way
back. Each route of the way back retraces the same route of the way out, so that passengers return
by the stairs that they've just learned. It's planned like any journey's instead if:
- the way out has no such route,
- that route uses a one-way link, such as an escalator, or
- another route back passes the fare gates less often.

Each direction between two places gets one handout. The first line that asks for it decides its
routes and its place in the list.

## What's proved
These hold for any station. The proofs don't say that the program finishes, or that it never panics.

**Reading the file.** If a file is accepted, each place is on the side of the gates that its line
gives, each link is of its line's kind and is one-way exactly if it has a `->`, and a link is closed
exactly if a `closed` line names it. No elevator has two or more stops on each side of the gates.
Splitting the file into lines and words is only tested. So are which floor a place is on, and which
places a link or a journey joins and in what order.

**Journeys.** The list of handouts to make has each direction that's asked for just once, and no
other. A direction is a way back exactly if the first line to ask for it asks for it as one. Reading
what a line asks for, the list's order, and that each handout on it gets saved are only tested.

**Routes.** These rules are about the routes that are found, in the station as it was read. That a
handout or a page shows the right one, under the right heading, is only tested. A transfer is a
journey between two inside places, and a permitted route is one that keeps the first two rules.
- A route leads from the journey's start to its goal with no gap, uses nothing that's closed, and
  never goes the wrong way along a one-way link.
- A step-free route uses no stairs, escalator or turnstile.
- A transfer leaves the fare gates only when no permitted route stays inside.
- A route passes the fare gates as seldom as any permitted route does, even on a way back.
- A way back retraces its way out, link for link, except in the three cases under "There and back".
  In those it has the route that a `journey` line would give it.
- A way out has the routes that a `journey` line would give it. If an earlier line asked for that
  direction as a way back, it stays a way back.

**Warnings and words.** Which warning a route gets is proved. The warning's wording, and putting any
of these on the page or printing them for staff, are only tested.
- "There is no open route" and "There is no step-free route" are given exactly when there is none.
- "This transfer leaves the fare gates" is given exactly when it can be made, but only by leaving.
- "This route passes inside the fare gates" is given exactly when a journey between two outside
  places can be made, but only by going inside.
- "This route passes the fare gates more than once" is given exactly when a journey between an
  inside and an outside place can be made, but not by passing them just once.
- A direction for stairs, an escalator or an elevator says "up" to a higher floor, "down" to a lower
  one, and neither on the level. Every direction that crosses the fare line says "in" or "out",
  whichever is true.

**Pages.** Drawing them, and printing the lines for staff, is only tested.
- The steps that are given to a route's pages are, in order, exactly the steps of the route that was
  found, with the same numbers. A route that doesn't exist gets one page, with no steps.
- Each page is given one to eight steps on at most three floors, and as many as it can take.
- A route's pages share one warning, which keeps the rules above.
- The sizes that are set for a full-size page are at least 12 pt for directions, 8 pt for notes and
  8 mm for a place's width. On a shrunk page, the size for directions is under 12 pt. That each
  thing is drawn at its size is only tested.

**The arrangement.** Drawing it, and cropping it for a page, are only tested.
- An elevator has one grid position on every floor from its top stop to its bottom one. No place or
  other elevator has that position on any of those floors, and no two places on a floor share one.
- An elevator has a landing for each stop, and all are at the same spot on their plates, in one
  upright line. Each plate lies wholly above the next.
- Seen from above, the center line that's planned for a corridor keeps a margin from every place and
  shaft on its floor, other than its own two ends. That it's planned for the right floor and ends,
  and that the margin is enough for the painted width once it's slanted, are only tested.

**Files.** The journeys of one run get different file names. That their pages' names differ too is
only tested. No name or warning is printed until the saving is over, so a closed pipe can't cut that
short. No name that was just saved is among the old files that are found. Finding all of those, and
printing them, is only tested.

A run removes no file. It saves only in the folder, and only under its handouts' names or names of
their pages, which all end in `.svg`. Any file that already has such a name is replaced. It saves
nothing if the station file's name, as you give it, ends in `.svg`. Recognizing that ending in any
case is only tested. So is joining a name to the folder's path, and that a link with a handout's
name can't lead a save to another file.

## What's only tested
Most of these are tried on randomly drawn stations.
- That a station reads back as it was written, with any case, spacing, line ends and order of lines,
  and that a link is refused exactly when it can't be built. Other mistakes are tested on fixed
  files.
- That a planned route is the easiest of those with the fewest gates, against a search of every one.
- Each direction's whole sentence, against a separate phrasebook.
- The finished SVG, which is read back. The line under each heading is that route, and follows
  corridors and the right kind of equipment. Each number stands at the place that its direction
  names, and each place is beside its name. Shafts, signs, closures and warnings are the right ones.
- That a line runs through the signs of what its route uses and no others, including one gate or
  turnstile each time that it crosses the fare line.
- That "Closed" signs and each step's signs keep the rules under "Signs", on handouts and pages.
- That an elevator's gate is at the same landing on every map, and that it's the right one.
- That corridors lie wholly on their plates, and floors' names and captions clear of other labels.
  On a handout, their words of up to 16 letters are whole and clear of the plates.
- That no part of a corridor's width touches a place that it doesn't lead to, in drawn stations of
  up to 80 places, in banks of up to 40 passages, and in one handout of 200 places.
- That each SVG file in the folder is either saved or named as not from this run, and never both,
  even on a disk that ignores case.
- That a crash or a second run never leaves a handout or a page half written.
- Finished pages, which are read back. They list the handout's steps with their signs, each step is
  drawn whole and named, every page has the warning, and the line passes the right signs. Places,
  shafts and gates stay where the whole map has them.
- That a page either keeps to the sizes or is reported, and never both, and that no name on it
  overlaps another or the route's line. No page of either example is shrunk.
- That a page prints on one sheet and within its margins. test/print.py measures this in Chromium,
  and is skipped without it. Other browsers weren't tried, and a font that's much wider than
  Helvetica or Arial could overrun the room that's left for it.

Other tidiness is only tested on the example. In a crowded station, corridors may cross or run
together, a handout's labels may overlap, an open link's sign that's off the route may be hidden,
and a flight or a shaft may hide part of a place behind it. In a large bank of gates or escalators,
it can be hard to tell which name belongs to which.
