# Notes

## Rules that must always hold
1. An elevator is at the same grid position on every floor that it serves, and nothing else stands
   in its shaft or shares a position.
2. A step-free route never uses stairs, escalators or turnstiles.
3. Every route, even on a way back, passes the fare gates as seldom as any permitted route does. So
   a transfer leaves them only when no permitted route stays inside.
4. Both of my routes can be walked: each leads from my start to my goal with no gap, through nothing
   that's closed, and never the wrong way along an escalator or through a one-way gate.
5. What I'm told is true. I'm told that there's no route only when there is none, I'm warned that my
   transfer leaves the fare gates exactly when it does, and "up", "down", "in" and "out" are right.
6. The numbers on the map are the numbers of the written directions.
7. No passage is drawn through a place that it doesn't lead to, even by the edge of its width. This
   is about corridors, and not flights or shafts.
8. My line on the map runs through the signs of what I use, and through no other sign. Each step's
   line runs through its own signs, which I can see, and through no other step's, within README.md's
   limit.
9. I can see each "Closed" sign, and it marks only what's closed, within README.md's limit.
10. An elevator's fare gate is at the same landing on every map of a station.
11. A route's pages, read in order, give exactly the steps of its ordinary handout, each once, with
    the same number. Each step is drawn whole on the page that lists it, and every page has the
    route's warning.
12. Every page either keeps to the printed sizes or is reported as small print, and never both.
13. My way out has exactly the routes that a `journey` line would give it.
14. No direction between two places gets two handouts, and none that I asked for is missing.
15. After a run that succeeds, every SVG file in the folder was either just saved or is named as not
    from this run, and never both.
16. A run changes or removes no file of mine but those that have its handouts' or pages' names.

## Other rules

### The station file
- Names match whatever their case. No two places may share one, even on different floors, and nor
  may two links or two floors.
- A place's name can't have `:`, ` - ` or ` -> ` in it. `#` starts a comment only at a line's start.
- A line ends at any of Unicode's line breaks, including a lone CR.
- A journey goes one way, even if it's written with `-`, between two different places.
- After a mistake in the station file, just that one is reported, and nothing is saved.

### Routes
- A ride passes the gates if it starts on one side and ends on the other, whatever floors lie
  between.
- In choosing the easiest route, all passages count as equally long. Escalators beat stairs and
  elevators, and an elevator beats one flight of stairs over more than three floors. Over exactly
  three, either may win.
- A journey with no route, or no step-free one, still gets its handout, which says so. The exit code
  is 0.

### Maps
- The map shows connections, and not true distances or compass directions.
- The same file gives the same handouts. Changing closures or journeys moves no place or shaft.
- A direction's number stands on the map at the place that it reaches. A route is dotted where it
  passes under a plate.
- An open link's sign that's in the way of a route's line moves aside on that map, along its own
  link if there's room nearby.
- On a handout, a link's name follows a step's sign or a "Closed" sign that has moved, if there's
  clear room beside it.
- A map grows if a "Closed" sign has to stand beyond its plates.

### Files
- A handout is named after its places, with `_2`, `_3` and so on if an earlier journey has that
  name. If a folder or a symbolic link has the name, the run fails.
- Files that aren't from this run are named in order of code point, and the exit code stays 0. A
  line break, control character, direction mark or invalid byte in a name is printed as U+FFFD.
- A symbolic link in the folder is named like a file, wherever it leads. Folders are never named.

### Pages
- A way back is split into pages from its own start.
- Where a page ends depends only on its steps and floors. When one is shrunk, all of it shrinks
  together, and its margins stay.
- A map is cropped so that it can be drawn larger. A corridor that leads out of the crop runs to the
  plate's edge, and has its "Closed" sign if any length of it shows. Flights and shafts show only
  between two plates of the page.
- An elevator's gate doesn't show on a page that lacks its landing.
- A name that has to show, and has no room beside its place or link, stands further off with a thin
  line to it.
- A passage's direction has no sign, even if it crosses the fare line. Its map still has the gate.
- The key and the list of closures are the whole station's, on every page.
- Pages are saved one after another. A run that fails or is killed may leave a route with some new
  pages and some old ones, so run it again before printing.
