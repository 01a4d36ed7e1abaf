// Which signs a map has, and where they stand.
import ./geometry { Point, Rect, Segment }
import ./routes { Leg }
import ./scene { Arm, Scene }
import ./station { LinkId }
import ./symbols { Symbol, symbol_for, symbol_size }
import ./view { plate_thickness, tile_depth, tile_width }

pub data Sign { link: LinkId, symbol: Symbol, at: Point }

// All the signs on one route's map, in the order to paint them. A sign on the line looks like part
// of the route, so any other makes way, and tries not to end up under one of the `labels`.
pub fn for_route(scene: Scene, route: [Leg], labels: [Rect]) -> List<Sign> {
  line = route.flat_map(leg => geometry.segments(scene.path(leg)))
  var passed = List<Sign>(), others = List<Sign>(), in_the_way = List<Sign>()
  for id in 0..scene.station.links.size {
    leg = route.first_where(each => each.link == id)  // The best route takes no link twice.
    used_part = leg.map(each => geometry.segments(scene.path(each))) else []
    for sign in signs(scene, id) {
      if comes_within(used_part, sign.at, reach: 1) {
        passed.push(sign)
      } else if comes_within(line, sign.at, reach: symbol_size / 2) {
        in_the_way.push(sign)
      } else {
        others.push(sign)
      }
    }
  }

  var occupied = (others + passed).map(sign => square_at(sign.at))
  occupied += scene.shown_places().map(id => Rect.around(scene.places[id], tile_width, tile_depth))
  occupied.extend(labels)
  for sign in in_the_way {
    at = spot_clear_of(line, sign.at, scene.lines(sign.link), occupied)
    others.push(Sign { ..sign, at })
    occupied.push(square_at(at))
  }

  others + passed
}

fn square_at(center: Point) -> Rect { Rect.around(center, symbol_size, symbol_size) }

fn comes_within(line: [Segment], point: Point, reach: Int) -> Bool {
  line.any(part => part.meets(Rect.around(point, 2 * reach, 2 * reach)))
}

// This leaves a visible gap between a sign and the route's painted width.
const clear_distance = symbol_size / 2 + 5

// The best spot is close to `home`, is still on the sign's own link, and hides nothing.
fn spot_clear_of(line: [Segment], home: Point, link: [Segment], occupied: [Rect]) -> Point {
  var spacing = 4
  loop {
    clear = spots_around(home, spacing).filter(spot => not comes_within(line, spot, clear_distance))
    best = clear.min_by(spot => {
      distance = Segment { from: home, to: spot }.length()
      hidden = occupied.sum(area => square_at(spot).shared_area(area))
      distance + hidden / 8 + if comes_within(link, spot, reach: 2) { 0 } else { 50 }
    })

    if best is some(spot) { return spot }
    spacing *= 2
  }
}

fn spots_around(center: Point, spacing: Int) -> List<Point> {
  offsets = List.filled_by(33, at => (at - 16) * spacing)
  offsets.flat_map(down => offsets.map(right => center.moved(right, down)))
}

// Where a link's signs stand on every map, unless they have to make way.
pub fn signs(scene: Scene, id: LinkId) -> List<Sign> {
  (link, arms) = (scene.station.links[id], scene.arms[id])
  gated = arms.filter(arm => arm.has_gate)
  symbol: Symbol = if link.is_closed {
    :closed
  } else {
    symbol_for(link.kind, not gated.is_empty()) else return []
  }

  if link.kind is :elevator {
    return arms.map(arm => Sign { link: id, symbol, at: arm.end() })
      + gated
        .filter(arm => scene.shows(middle_of(arm), arm.stop))
        .map(arm => Sign { link: id, symbol: :gate, at: middle_of(arm) })
  }

  (head, foot) = (arms[0].end(), arms[1].end())
  if head == foot {
    if not scene.shows(head, arms[0].stop) { return [] }

    // Steps across the fare line need two signs, which stand either side of it.
    if symbol is :stairs | :escalator and not gated.is_empty() {
      return [
        Sign { link: id, symbol, at: beside_end(arms[0]) },
        Sign { link: id, symbol: :gate, at: beside_end(arms[1]) },
      ]
    }

    return [Sign { link: id, symbol, at: head }]
  }

  // A flight's sign hangs in the gap under its upper plate, where it hides nothing.
  edge = scene.view.grid_corner(0, scene.view.rows, scene.station.floor_of(arms[0].stop)).y
  (drop, height) = (edge + (plate_thickness + scene.view.gap) / 2 - head.y, foot.y - head.y)
  [Sign { link: id, symbol, at: head.toward(foot, drop, height) }] + gated.map(_ => Sign {
    link: id,
    symbol: :gate,
    at: head.toward(foot, drop + symbol_size, height),
  })
}

// Half a sign short of an arm's end.
fn beside_end(arm: Arm) -> Point {
  (before, end, half) = (arm.path[arm.path.size - 2], arm.end(), symbol_size / 2)
  extent = max((end.x - before.x).abs(), (end.y - before.y).abs())
  if extent <= half { before } else { end.toward(before, half, extent) }
}

fn middle_of(arm: Arm) -> Point {
  half = arm.path.size / 2
  arm.path[half - 1].toward(arm.path[half], 1, 2)
}
