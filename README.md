# Station Floors Pulled Apart

`floors` makes handouts for passengers who are lost between platforms. You list a station's places
and what joins them, with no coordinates. It arranges all the floors together so that the elevators
line up, and draws them as slanted plates, pulled apart. Each journey gets one SVG, with a numbered
main route and a step-free route side by side, each on its own map and in words.

    stet build
    tmp/main examples/harbour-cross.station tmp/handouts

It prints each file's name, and anything that staff should know:

    platform-1-to-platform-3.svg
      Step-free route: This transfer leaves the fare gates.
    market-street-to-platform-4.svg
    platform-2-to-ferry-pier.svg

It exits with 1 for a mistake in the station file, 2 for a wrong command line or an unreadable file,
and 3 if it can't save. The example takes half a second, 200 places ten seconds, and 800 a minute.

## The station file

    station Mill Road

    # List floors from the top down. Each place is inside or outside the fare gates.
    floor G: Street
      outside Forecourt
      inside Hall
    floor B1: Trains
      inside Platform 1
      inside Platform 2

    turnstile Forecourt - Hall
    gate Wide Gate: Forecourt - Hall
    stairs Hall - Platform 1
    escalator Escalator 1: Hall -> Platform 2
    elevator Elevator A: Hall - Platform 1
    passage Platform 1 - Platform 2

    closed Escalator 1
    journey Forecourt -> Platform 2

| Link | Joins | Step-free |
|-|-|-|
| `passage` | two places on one floor | yes |
| `gate` | an inside and an outside place on one floor | yes |
| `turnstile` | the same, but is too narrow for a wheelchair | no |
| `stairs`, `escalator` | any two places | no |
| `elevator` | one place on each floor that it serves, as in `A - B - C` | yes |

`A - B` runs both ways, and `A -> B` one way. Any link may have a name before a colon, which
passengers see and which `closed` refers to. Any link between an inside and an outside place passes
the fare gates, even if you list no gate.

## What's proved
For any station, once its file has been read:
- A route leads from the journey's start to its goal with no gap, uses nothing that's closed, and
  never goes the wrong way along a one-way link.
- A step-free route uses no stairs, escalator or turnstile.
- No permitted route passes the fare gates less often than the one that's chosen. A transfer leaves
  them only when no permitted route stays inside.
- The search reports no route only when there is none.
- No two pieces on the grid share a position on any floor. One position is drawn in one upright line
  on all floors, and each plate lies wholly above the next.
- The journeys of one run get different file names.

The proofs don't say that the program finishes, or that it never panics.

## What's only tested
- Reading the station file, and reporting its mistakes.
- That the easiest of the routes with the fewest gates is chosen, against a search of every route.
- That each elevator is one piece on the grid, so that its landings and shaft line up in the picture.
- That the handout shows the routes that were found, with the same numbers on the map and in the
  directions, and the right warnings.
- That no corridor is drawn through a place that it doesn't lead to.
- That a crash or a second run never leaves a handout half written.

Tidiness is only tested on the example. In a crowded station, corridors may cross and labels may
overlap.
