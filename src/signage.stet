// Which signs a map has, and where they stand.
import ./closed_signs
import ./geometry { Point, Rect, Segment }
import ./labels { Label }
import ./lettering { Medium }
import ./routes { Leg }
import ./scene { Arm, Scene }
import ./station { LinkId }
import ./step_signs
import ./symbols { Symbol, symbol_for, symbol_size }
import ./view { plate_thickness, tile_depth, tile_width }

// One that has a `tip` stands off its link, with a thin line to that point of it.
pub data Sign { link: LinkId, symbol: Symbol, at: Point, tip: Point? = none }

pub fn Sign.leader(self) -> Segment? {
  @tip.map(to => Segment { from: square_at(@at).nearest_to(to), to })
}

// A route as it's painted on a map, with a line for each leg.
pub data Trace {
  legs: List<Leg>,
  lines: List<List<Segment>>,
  numbers: List<Point>,  // and the start mark
  number_radius: Int,
  arrows: List<Point>,
}

pub fn Trace.new(
  scene: Scene,
  route: [Leg],
  medium: Medium = :screen,
  steps_before: Size = 0,
) -> Trace {
  Trace {
    legs: route,
    lines: route.map(leg => geometry.segments(scene.path(leg))),
    numbers: (route.first_items(1).map(leg => leg.from) + route.map(leg => leg.to)).map(
      id => scene.places[id]
    ),
    number_radius: symbols.badge_radius(medium, steps_before + route.size),
    arrows: route.map(leg => symbols.arrow_base(scene.path(leg), medium).0),
  }
}

// How far an area reaches into the numbers' discs and their outlines.
pub fn Trace.depth_in_numbers(self, area: Rect) -> Int {
  @numbers.sum(center => {
    max(@number_radius + 1 - center.distance_to(area.nearest_to(center)), 0)
  })
}

// All the signs on one route's map. Nothing may be painted over those that are `in_front`.
pub data Signage { behind: List<Sign>, in_front: List<Sign> }

pub fn Signage.all(self) -> List<Sign> { @behind + @in_front }

// A sign on the line looks like part of the route, so any other makes way. All that move try to
// keep off the `names`.
pub fn for_route(scene: Scene, trace: Trace, names: [Label] = []) -> Signage {
  line = trace.lines.join([])
  name_areas = names.map(name => name.area)
  var closed = List<Sign>(), passed = List<Sign>(), others = List<Sign>(), in_the_way = List<Sign>()
  for id in 0..scene.station.links.size {
    step = trace.legs.find_where(leg => leg.link == id)  // The best route takes no link twice.
    for sign in signs(scene, id) {
      if sign.symbol is :closed {
        closed.push(sign)
      } else if step is some(at) and comes_within(trace.lines[at], sign.at, reach: 1) {
        passed.push(sign)
      } else if comes_within(line, sign.at, reach: symbol_size / 2) {
        in_the_way.push(sign)
      } else {
        others.push(sign)
      }
    }
  }

  var occupied = (others + closed).map(sign => square_at(sign.at))
  occupied += scene.shown_places().map(id => Rect.around(scene.places[id], tile_width, tile_depth))
  passed = step_signs.arranged(scene, trace, passed, name_areas, scenery: occupied)
  occupied += passed.map(sign => square_at(sign.at))
  occupied += name_areas
  for sign in in_the_way {
    at = spot_clear_of(line, sign.at, scene.lines(sign.link), occupied)
    others.push(Sign { ..sign, at })
    occupied.push(square_at(at))
  }

  closed = closed_signs.arranged(scene, trace, closed, others + passed, names)
  Signage { behind: others, in_front: closed + passed }
}

pub fn square_at(center: Point) -> Rect { Rect.around(center, symbol_size, symbol_size) }

pub fn comes_within(line: [Segment], point: Point, reach: Int) -> Bool {
  line.any(part => part.meets(Rect.around(point, 2 * reach, 2 * reach)))
}

// This leaves a visible gap between a sign and the route's painted width.
pub const clear_distance = symbol_size / 2 + 5

// A sign should stay close to its `home`, and hide nothing.
pub fn cost_of_move(home: Point, spot: Point, occupied: [Rect]) -> Int {
  hidden = occupied.sum(area => square_at(spot).shared_area(area))
  home.distance_to(spot) + hidden / 8
}

// The best spot is still on the sign's own link.
fn spot_clear_of(line: [Segment], home: Point, link: [Segment], occupied: [Rect]) -> Point {
  var spacing = 4
  loop {
    clear = spots_around(home, spacing).filter(spot => not comes_within(line, spot, clear_distance))
    best = clear.min_by(spot => {
      cost_of_move(home, spot, occupied) + if comes_within(link, spot, reach: 2) { 0 } else { 50 }
    })

    if best is some(spot) { return spot }
    spacing *= 2
  }
}

fn spots_around(center: Point, spacing: Int) -> List<Point> {
  offsets = List.filled_by(33, at => (at - 16) * spacing)
  offsets.flat_map(down => offsets.map(right => center.moved(right, down)))
}

// Where a link's signs stand on every map, unless they have to make way.
pub fn signs(scene: Scene, id: LinkId) -> List<Sign> {
  (link, arms) = (scene.station.links[id], scene.arms[id])
  gated = arms.filter(arm => arm.has_gate)
  symbol: Symbol = if link.is_closed {
    :closed
  } else {
    symbol_for(link.kind, not gated.is_empty()) else return []
  }

  if link.kind is :elevator {
    return arms.map(arm => Sign { link: id, symbol, at: arm.end() })
      + gated
        .filter(arm => scene.shows(middle_of(arm), arm.stop))
        .map(arm => Sign { link: id, symbol: :gate, at: middle_of(arm) })
  }

  (head, foot) = (arms[0].end(), arms[1].end())
  if head == foot {
    is_shown = scene.shows(head, arms[0].stop)

    // A closed corridor is marked if any length of it is left in a page's crop.
    if link.is_closed {
      part = scene.corridors(id).first_where(each => each.from != each.to) else return []
      return [
        Sign {
          link: id,
          symbol,
          at: if is_shown { head } else { part.from.toward(part.to, 1, 2) },
        },
      ]
    }

    if not is_shown { return [] }

    // Steps across the fare line need two signs, which stand either side of it.
    if symbol is :stairs | :escalator and not gated.is_empty() {
      return [
        Sign { link: id, symbol, at: beside_end(arms[0]) },
        Sign { link: id, symbol: :gate, at: beside_end(arms[1]) },
      ]
    }

    return [Sign { link: id, symbol, at: head }]
  }

  // A flight's sign hangs in the gap under its upper plate, where it hides nothing.
  edge = scene.view.grid_corner(0, scene.view.rows, scene.station.floor_of(arms[0].stop)).y
  (drop, height) = (edge + (plate_thickness + scene.view.gap) / 2 - head.y, foot.y - head.y)
  [Sign { link: id, symbol, at: head.toward(foot, drop, height) }] + gated.map(_ => Sign {
    link: id,
    symbol: :gate,
    at: head.toward(foot, drop + symbol_size, height),
  })
}

// Half a sign short of an arm's end.
fn beside_end(arm: Arm) -> Point {
  (before, end, half) = (arm.path[arm.path.size - 2], arm.end(), symbol_size / 2)
  extent = max((end.x - before.x).abs(), (end.y - before.y).abs())
  if extent <= half { before } else { end.toward(before, half, extent) }
}

fn middle_of(arm: Arm) -> Point {
  half = arm.path.size / 2
  arm.path[half - 1].toward(arm.path[half], 1, 2)
}
