// Draws a station's plates, with one route on them.
import markup
import ./geometry { Point, Segment }
import ./lettering { Medium }
import ./routes { Leg }
import ./scene { Scene }
import ./sign { Signage }
import ./station { FloorId, Link, LinkId }
import ./symbols
import ./view { View, plate_thickness, shaft_width, tile_depth, tile_width }

const flight_width = 20
const tread_height = 8
const ink = "#1d2733"

// Plates are painted from the bottom up, so each veils the flights and shafts that pass under it.
// On a later page, `route` is what follows the first `steps_before` steps.
pub fn draw(
  scene: Scene,
  route: [Leg],
  signs: Signage,
  names: [Html] = [],
  steps_before: Size = 0,
  medium: Medium = :screen,
) -> Html {
  var layers = List<Html>()
  for floor in reverse 0..scene.station.floors.size {
    layers.push(plate(scene.view, floor))
    layers.push(floor_plan(scene, floor))
    for id, link in scene.station.links {
      (top, bottom) = scene.station.floor_span(link)
      if link.kind is :elevator {
        layers.push(shaft_above(scene, id, floor))
      } else if top < bottom and bottom == floor {
        layers.push(flight(link, scene.arms[id][0].end(), scene.arms[id][1].end()))
      }
    }

    for leg in route { layers.push(leg_on_floor(scene, leg, floor)) }
  }

  // The dots only show where a plate has veiled the solid line.
  for leg in route { layers.push(polyline("route-behind", scene.path(leg))) }
  for leg in route { layers.push(arrowhead(scene.path(leg), medium)) }
  for sign in signs.behind { layers.push(sign.symbol.draw(sign.at)) }

  // A leg's number stands at the place that it reaches.
  for index, leg in route {
    if index == 0 {
      layers.push(symbols.start_badge(scene.places[leg.from], medium))
    }

    layers.push(symbols.number_badge(scene.places[leg.to], steps_before + index + 1, medium))
  }

  layers.extend(names)
  for sign in signs.in_front {
    if sign.leader() is some(line) {
      layers.push(
        "{leader(line)}<circle class='tip' cx='{line.to.x}' cy='{line.to.y}' r='3' fill='{ink}'/>\n"
      )
    }
  }

  for sign in signs.in_front { layers.push(sign.symbol.draw(sign.at)) }

  "{layers}"
}

// A leg is painted whole with its lower floor, and its part on the upper plate is painted again.
fn leg_on_floor(scene: Scene, leg: Leg, floor: FloorId) -> Html {
  ends = [leg.from, leg.to].sorted_by(place => scene.station.floor_of(place))
  if scene.station.floor_of(ends[1]) == floor { return polyline("route", scene.path(leg)) }
  if scene.station.floor_of(ends[0]) != floor { return "" }
  polyline("route upper", scene.outward_path(leg.link, ends[0]))
}

fn arrowhead(path: [Point], medium: Medium) -> Html {
  (base, part) = symbols.arrow_base(path, medium)
  angle = F64(part.from.y - part.to.y).atan2(F64(part.from.x - part.to.x)).to_degrees()
  position = "translate({base.x} {base.y}) rotate({angle.to_fixed(0)})"
  "<path class='arrow' transform='{position}' d='M0 -9L17 0L0 9z'/>\n"
}

fn point_list(points: [Point]) -> Text { points.map(point => "{point.x},{point.y}").join(" ") }

fn polyline(style: Str, points: [Point]) -> Html {
  "<polyline class='{style}' points='{point_list(points)}'/>\n"
}

// A thin line that joins a name or a sign to what it's about.
pub fn leader(line: Segment) -> Html {
  points = point_list([line.from, line.to])
  "<polyline class='leader' points='{points}' stroke='{ink}' stroke-width='1.5'/>\n"
}

fn polygon(style: Str, points: [Point]) -> Html {
  "<polygon class='{style}' points='{point_list(points)}'/>\n"
}

fn plate(view: View, floor: FloorId) -> Html {
  (back_left, back_right) =
    (view.grid_corner(0, 0, floor), view.grid_corner(view.columns, 0, floor))
  front_left = view.grid_corner(0, view.rows, floor)
  front_right = view.grid_corner(view.columns, view.rows, floor)
  rim: List<Point> = [front_left, front_right, back_right]

  var parts: List<Html> = [
    polygon("plate-edge", rim + rim.reversed().map(point => point.moved(0, plate_thickness))),
    polygon("plate", rim + [back_left]),
  ]
  for column in 1..view.columns {
    parts.push(polyline("grid", [0, view.rows].map(row => view.grid_corner(column, row, floor))))
  }

  for row in 1..view.rows {
    parts.push(polyline("grid", [0, view.columns].map(end => view.grid_corner(end, row, floor))))
  }

  "{parts}"
}

fn zone(is_inside: Bool) -> Str {
  if is_inside { "inside" } else { "outside" }
}

pub fn tile(
  center: Point,
  is_inside: Bool,
  width: Int = tile_width,
  depth: Int = tile_depth,
) -> Html {
  polygon("tile {zone(is_inside)}", view.slanted_rectangle(center, width, depth))
}

fn floor_plan(scene: Scene, floor: FloorId) -> Html {
  var parts = List<Html>()
  for arms in scene.arms {
    corridors = arms.filter(arm => scene.station.floor_of(arm.stop) == floor)
    for arm in corridors {
      parts += scene.corridor(arm).map(path => polyline("kerb", path))
    }

    for arm in corridors {
      style = "corridor {zone(scene.station.is_inside(arm.stop))}"
      parts += scene.corridor(arm).map(path => polyline(style, path))
    }
  }

  for id, place in scene.station.places {
    if place.floor == floor and scene.shows_place(id) {
      parts.push(tile(scene.places[id], place.is_inside))
    }
  }

  "{parts}"
}

// The part of an elevator's shaft that stands on a floor, and reaches the next one up.
fn shaft_above(scene: Scene, id: LinkId, floor: FloorId) -> Html {
  link = scene.station.links[id]
  (top, bottom) = scene.station.floor_span(link)
  if not top <= floor <= bottom { return "" }

  style = if link.is_closed { "closed" } else { "shaft" }
  pitch = scene.view.floor_pitch()
  center = scene.arms[id][0].end().moved(0, (floor - top) * pitch)
  base = view.slanted_rectangle(center, shaft_width, shaft_width / 2)
  var parts: List<Html> = [polygon(style, base)]
  if floor > top {
    for wall in geometry.segments(base[1..]) {
      parts.push(polygon(style, [
        wall.from,
        wall.to,
        wall.to.moved(0, -pitch),
        wall.from.moved(0, -pitch),
      ]))
    }
  }

  "{parts}"
}

fn flight(link: Link, head: Point, foot: Point) -> Html {
  style = if link.is_closed { "closed" } else { link.kind.name }
  half = flight_width / 2
  outline = [head.moved(-half, 0), head.moved(half, 0), foot.moved(half, 0), foot.moved(-half, 0)]
  var treads = ""
  for drop in 0..foot.y - head.y by tread_height {
    middle = head.toward(foot, drop, foot.y - head.y)
    treads.add("M{middle.x - half} {middle.y}h{flight_width}")
  }

  "{polygon(style, outline)}<path class='{style}' d='{treads}'/>\n"
}
