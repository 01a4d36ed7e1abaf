// Moves a sign off a route that doesn't use it, since there it would look like part of the route.
import ./footprints { sign_square }
import ./geometry { Point, Rect, Segment, comes_within }
import ./scene { Scene }
import ./sign { Sign, clear_distance, cost_of_move }

// Each sign moves in turn, and tries not to hide the `scenery` or those that moved before it.
pub fn arranged(scene: Scene, line: [Segment], strays: [Sign], scenery: [Rect]) -> List<Sign> {
  var signs = List<Sign>(), occupied = copy scenery
  for sign in strays {
    at = spot_clear_of(line, sign.at, scene.lines(sign.link), occupied)
    signs.push(Sign { ..sign, at })
    occupied.push(sign_square(at))
  }

  signs
}

// A sign goes this many pixels further to stay on its own link.
const cost_off_link = 50

// It searches a coarser and wider grid until there's a clear spot.
fn spot_clear_of(line: [Segment], home: Point, link: [Segment], occupied: [Rect]) -> Point {
  var spacing = 4
  loop {
    clear = spots_around(home, spacing).filter(spot => not comes_within(line, spot, clear_distance))
    best = clear.min_by(spot => {
      cost_of_move(home, spot, occupied)
        + if comes_within(link, spot, reach: 2) { 0 } else { cost_off_link }
    })

    if best is some(spot) { return spot }
    spacing *= 2
  }
}

fn spots_around(center: Point, spacing: Int) -> List<Point> {
  offsets = List.filled_by(33, at => (at - 16) * spacing)
  offsets.flat_map(down => offsets.map(right => center.moved(right, down)))
}
