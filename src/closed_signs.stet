// Puts each "Closed" sign where it can be seen, and can be taken for nothing but its own link.
import ./footprints { sign_side_margin, sign_square, whole_tile }
import ./geometry { Point, Rect, Segment, comes_within }
import ./labels { Label, name_reach }
import ./scene { Scene }
import ./sign { Sign }
import ./station { LinkId }
import ./symbols { symbol_size }
import ./trace { Trace }
import ./view { plate_thickness, shaft_width }

// How far a sign's middle keeps from center lines. On its own link, it mustn't touch the route or
// cover an open link's middle. Off it, it mustn't touch even the edge of a flight.
const reach_on_link = symbol_size / 2 + 4
const reach_off_link = symbol_size / 2 + 10

// Each sign stands on its own link, as near to its usual spot as there's room. Any that has none
// stands nearby, with a thin line to the link. `others` are the rest of the map's signs.
pub fn arranged(
  scene: Scene,
  trace: Trace,
  closed: [Sign],
  others: [Sign],
  names: [Label],
) -> List<Sign> {
  if closed.is_empty() { return [] }

  var room = Room(scene, trace, others, names), signs = List<Sign>(), left_over = List<Sign>()
  for sign in closed {
    spots = spots_in_view(scene, sign, spacing: 2)
    if spots.first_where(at => room.fits(Sign { ..sign, at })) is some(at) {
      signs.push(room.add(Sign { ..sign, at }))
    } else {
      left_over.push(sign)
    }
  }

  for sign in left_over {
    signs.push(room.add(room.spot_beside(sign, spots_in_view(scene, sign, spacing: 4))))
  }

  signs
}

// The points of a sign's link, nearest first. Where a closed flight or shaft passes under a plate,
// it's too faint to be told from bare floor.
fn spots_in_view(scene: Scene, sign: Sign, spacing: Int) -> List<Point> {
  (top, bottom) = scene.station.floor_span(scene.station.links[sign.link])
  plates = List.filled_by(bottom - top, at => top + at)
  between_floors = geometry.points_along(scene.rise(sign.link), spacing).filter(spot => {
    top < bottom and not plates.any(floor => {
      scene.view.is_on_plate(spot, floor)
        or scene.view.is_on_plate(spot.moved(0, -plate_thickness), floor)
    })
  })

  spots = [sign.at] + geometry.points_along(scene.corridors(sign.link), spacing) + between_floors
  spots.sorted_by(spot => spot.distance_to(sign.at))
}

// What's on the map so far.
type Room {
  plates: Rect,
  route: List<Segment>,
  things: List<Rect>,  // places, numbers, arrowheads, open shafts, signs and names
  open_names: List<Rect>,
  open_links: List<Segment> = [],
  closed_links: List<Segment> = [],
  leaders: List<Segment> = [],
}

fn Room.new(scene: Scene, trace: Trace, signs: [Sign], names: [Label]) -> Room {
  number = 2 * trace.number_radius
  var room = Room {
    plates: scene.plates_area(),
    route: trace.line(),
    things: scene.shown_places().map(id => whole_tile(scene.places[id]))
      + trace.numbers.map(center => Rect.around(center, number, number))
      + (trace.arrows + signs.map(sign => sign.at)).map(sign_square)
      + names.map(name => name.area),
    open_names: names.filter(name => is_open(scene, name.link)).map(name => name.area),
  }

  for id, link in scene.station.links {
    if link.is_closed {
      room.closed_links += scene.lines(id)
      continue
    }

    room.open_links += scene.lines(id)
    if link.kind is :elevator {
      room.things += scene.rise(id).map(shaft => shaft.bounds().grown(shaft_width / 4))
    }
  }

  room
}

fn is_open(scene: Scene, link: LinkId?) -> Bool {
  link is some(id) and not scene.station.links[id].is_closed
}

// Whether this is the name of an open link, which would seem to be closed if it were so near a
// "Closed" sign.
pub fn misleads(scene: Scene, sign: Sign, name: Label) -> Bool {
  is_open(scene, name.link) and name.area.meets(name_zone(sign))
}

// Where a name would be taken for this sign's. A sign that's off its link could be any link's, so
// that reaches twice as far.
fn name_zone(sign: Sign) -> Rect {
  reach = if sign.tip is none { name_reach } else { 2 * name_reach }
  sign_square(sign.at).grown(sign_side_margin + reach)
}

fn Room.fits(self, sign: Sign) -> Bool {
  (area, zone) = (sign_square(sign.at).grown(2), name_zone(sign))
  reach = if sign.tip is none { reach_on_link } else { reach_off_link }
  not @things.any(thing => thing.meets(area))
    and not @open_names.any(name => name.meets(zone))
    and not comes_within(@route, sign.at, reach)
    and not comes_within(@open_links, sign.at, reach)
    and (sign.tip is none or not comes_within(@closed_links, sign.at, reach))
    and not @leaders.any(leader => leader.meets(area))
}

fn Room.add(edit self, sign: Sign) -> Sign {
  @things.push(sign_square(sign.at))
  if sign.leader() is some(leader) { @leaders.push(leader) }
  sign
}

// The costs below are in pixels of thin line. So a cost of 20 means that a line may be up to 20
// pixels longer to avoid it.

// How near the dot at the end of a thin line is to something else that it could seem to point at.
// The costs add up, as what's touching is also near. Being right on the wrong thing outweighs all
// the `Clutter` together, and the rest draw the dot toward a plain stretch of its link.
table Nearness | reach: Int | cost: Int {
  right_on     | 2          | 1000
  touching     | 5          | 80
  close        | 8          | 20
  near         | 12         | 10
}

// An open link counts, and so does any of the `things`.
fn Room.doubt_at(self, tip: Point) -> Int {
  Nearness.all.sum(nearness => {
    area = Rect.around(tip, 2 * nearness.reach, 2 * nearness.reach)
    is_near_link = comes_within(@open_links, tip, nearness.reach)
    is_near_thing = @things.any(thing => thing.meets(area))
    nearness.cost * [is_near_link, is_near_thing].count(is_so => is_so)
  })
}

// This many points of a link are tried as the end of a thin line.
const max_tips = 24

// It looks further and further from the link's plainest points, until no better spot can be left.
// Of two points that are equally plain, it leans toward the one that's nearer the sign's usual
// spot.
fn Room.spot_beside(self, sign: Sign, spots: [Point]) -> Sign {
  tips = spots
    .map(tip => (tip, @doubt_at(tip) + tip.distance_to(sign.at) / 4))
    .sorted_by(((_, cost)) => cost)
  sides = geometry.all_sides()

  var best = sign, best_cost = Int.max_value(), distance = reach_off_link + 4
  while tips[0].1 + distance < best_cost {
    for (tip, tip_cost) in tips.first_items(max_tips) {
      for side in sides {
        at = tip.moved(side.right * distance / 2, side.down * distance / 2)
        (choice, least_cost) = (Sign { ..sign, at, tip }, tip_cost + at.distance_to(tip))
        if least_cost >= best_cost or not @fits(choice) { continue }
        cost = least_cost + @clutter(choice)
        if cost < best_cost { (best, best_cost) = (choice, cost) }
      }
    }

    distance += distance / 5
  }

  best
}

// What can be wrong with a sign that's off its link, worst first. Each counts just once.
table Clutter       | cost: Int {
  crosses_thing     | 100  // The line spoils it, and may seem to end there.
  enlarges_map      | 60   // Everything is then shown smaller.
  crosses_leader    | 40   // The eye may follow the wrong line.
  crosses_route     | 20   // This and the next are wide, so a thin line across them is still plain.
  crosses_open_link | 20
}

fn Room.clutter(self, sign: Sign) -> Int {
  leader = sign.leader() else panic("it's off its link")
  Clutter.all.sum(clutter => {
    is_so = match clutter {
      :crosses_thing => @things.any(thing => leader.meets(thing))
      :enlarges_map => @plates.including(sign_square(sign.at)) != @plates
      :crosses_leader => @leaders.any(other => leader.crosses(other))
      :crosses_route => @route.any(part => leader.crosses(part))
      :crosses_open_link => @open_links.any(part => leader.crosses(part))
    }

    if is_so { clutter.cost } else { 0 }
  })
}
