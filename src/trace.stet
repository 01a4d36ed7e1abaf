// A route as it's painted on a map, which signs and names have to reckon with.
import ./geometry { Point, Rect, Segment }
import ./lettering { Medium }
import ./routes { Leg }
import ./scene { Scene }
import ./symbols

pub data Trace {
  legs: List<Leg>,
  lines: List<List<Segment>>,  // one for each leg
  numbers: List<Point>,        // and the start mark
  number_radius: Int,
  arrows: List<Point>,
}

pub fn Trace.new(
  scene: Scene,
  route: [Leg],
  medium: Medium = :screen,
  steps_before: Size = 0,
) -> Trace {
  Trace {
    legs: route,
    lines: route.map(leg => geometry.segments(scene.path(leg))),
    numbers: (route.first_items(1).map(leg => leg.from) + route.map(leg => leg.to)).map(
      id => scene.places[id]
    ),
    number_radius: symbols.badge_radius(medium, steps_before + route.size),
    arrows: route.map(leg => symbols.arrow_base(scene.path(leg), medium).0),
  }
}

pub fn Trace.line(self) -> List<Segment> { @lines.join([]) }

// How far an area reaches into the numbers' discs and their outlines.
pub fn Trace.depth_in_numbers(self, area: Rect) -> Int {
  @numbers.sum(center => {
    max(@number_radius + 1 - center.distance_to(area.nearest_to(center)), 0)
  })
}
