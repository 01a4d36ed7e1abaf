// Keeps the signs that a route passes in view, each on just its own step's line.
import ./footprints { sign_square }
import ./geometry { Point, Rect, Segment, comes_within }
import ./routes { Leg }
import ./scene { Scene }
import ./sign { Sign, clear_distance, cost_of_move }
import ./symbols { symbol_size }
import ./trace { Trace }

// A sign stays where it is unless something is wrong there. Then it slides along its step's line to
// the nearest spot with the least wrong, and tries not to hide any of the `scenery`.
pub fn arranged(
  scene: Scene,
  trace: Trace,
  passed: [Sign],
  labels: [Rect],
  scenery: [Rect],
) -> List<Sign> {
  var signs = copy passed

  // Each move leaves less wrong with the map as a whole, so this ends.
  loop {
    var has_moved = false
    for index, home in passed {
      step = trace.legs.find_where(leg => leg.link == home.link) else panic("the route passes it")
      around = Surroundings {
        trace,
        labels,
        signs: (signs[..index] + signs[index + 1..]).map(sign => sign_square(sign.at)),
        lines: (trace.lines[..step] + trace.lines[step + 1..]).join([]),
      }

      flaws = around.flaws_at(signs[index].at)
      if flaws == no_flaws { continue }
      better = geometry.points_along(track(scene, trace.legs[step], home), spacing: 2)
        .filter(spot => around.flaws_at(spot) < flaws)
      signs[index].at = better.min_by(spot => {
        (around.flaws_at(spot), cost_of_move(home.at, spot, scenery))
      }) else continue

      has_moved = true
    }

    if not has_moved { return signs }
  }
}

// Where a sign may stand. An elevator's gate has to stay at its landing.
fn track(scene: Scene, leg: Leg, sign: Sign) -> List<Segment> {
  if scene.station.links[leg.link].kind is :elevator and sign.symbol is :gate {
    return scene.arms[leg.link]
      .filter(arm => arm.has_gate)
      .flat_map(arm => geometry.segments(arm.path))
  }

  geometry.segments(scene.path(leg))
}

// What one sign should keep off. The signs are the route's others, and the lines the other steps'.
type Surroundings { trace: read Trace, labels: [Rect], signs: List<Rect>, lines: List<Segment> }

// What's wrong with a spot. They're compared in this order, so any amount of one flaw is worse than
// any amount of those below it.
type Flaws {
  area_on_signs: Int = 0,
  depth_in_numbers: Int = 0,
  lines_through: Int = 0,
  area_on_labels: Int = 0,
  lines_close_by: Int = 0,
}

Flaws is Ordered

const no_flaws = Flaws {}

fn Surroundings.flaws_at(self, spot: Point) -> Flaws {
  square = sign_square(spot)
  Flaws {
    area_on_signs: @signs.sum(other => square.shared_area(other)),
    depth_in_numbers: @trace.depth_in_numbers(square),
    lines_through: @lines.count(part => comes_within([part], spot, reach: symbol_size / 2)),
    area_on_labels: @labels.sum(label => square.shared_area(label)),
    lines_close_by: @lines.count(part => comes_within([part], spot, clear_distance)),
  }
}

expect Flaws { lines_through: 1 } > Flaws { area_on_labels: 400, lines_close_by: 9 }
