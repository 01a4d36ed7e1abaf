// These read the signs back from finished maps, of handouts and of pages.
import ./finished_map { FinishedMap, Painted, runs_through }
import ./geometry { Point, Rect }
import ./handout { Template }
import ./lettering { Font }
import ./page_map
import ./paging
import ./phrasebook { signs_along }
import ./picture { Element }
import ./routes { Leg, Mode }
import ./samples { rough_scene }
import ./station { Link, LinkId }
import ./station_file
import ./view

// A finished map, with the scene and the steps that it shows, and the room that it's given.
type Shown { scene: Scene, route: List<Leg>, map: FinishedMap, room: Rect }

// It's between the heading and the warning or the first direction.
fn room_for_map(column: Element) -> Rect {
  (banner, origin) = (column.only("banner").children[0], column.only("map").position())
  next = column.children[2]
  Rect {
    left: banner.number("x"),
    top: banner.number("y") + banner.number("height"),
    right: banner.number("x") + banner.number("width"),
    bottom: if next.class() == "warning" {
      next.children[0].position().y
    } else {
      next.position().y - 14
    },
  }.moved(-origin.x, -origin.y)
}

// Both maps of its first handout, and each of that journey's pages with the least and most room.
fn maps_of(scene: Scene) -> List<Shown> {
  (station, journey) = (scene.station, scene.station.journeys[0])
  sheet = picture.open(Template(scene).handout(journey).svg)
  var all = List<Shown>()
  for mode in Mode.all {
    route = routes.find(station, journey, mode) else []
    column = sheet.only(mode.name)
    all.push(Shown { scene, route, map: FinishedMap.inside(column), room: room_for_map(column) })
    if route.is_empty() { continue }
    for steps in paging.booklet(station, journey, mode).pages {
      roomy = page_map.best_within(scene, steps, 980, 950)
      for page in [some(page_map.smallest(scene, steps)), roomy].filter_map(page => page) {
        map = FinishedMap { element: picture.open(page.draw(Point { x: 0, y: 0 }).text()) }
        all.push(Shown { scene: page.scene, route: page.trace.legs, map, room: page.area() })
      }
    }
  }

  all
}

// It's arranged as the command would arrange it.
fn maps_of_file(text: Str) -> List<Shown> { maps_of(Scene.arranged(station_file.parse(text))) }

fn expect_each_step_has_just_its_signs(maps: [Shown]) {
  for shown in maps {
    lines = shown.map.step_lines()
    for step, leg in shown.route {
      shown.map.expect_signs_on(lines[step], signs_along(shown.scene.station, leg))
    }

    passed = shown.map.signs_passed()
    for at, sign in passed {
      expect passed[..at].all(other => other.area.shared_area(sign.area) == 0)
    }
  }
}

const cross = """
  station Cross
  floor G
  inside Hall
  outside Street
  floor B1
  inside Platform 1
  inside Platform 2
  inside Platform 3
  inside Platform 4
  gate Street - Hall
  elevator Hall - Platform 1
  escalator Platform 2 -> Hall
  elevator Hall - Platform 2
  escalator Platform 3 -> Hall
  stairs Hall - Platform 3
  elevator Hall - Platform 3
  escalator Platform 4 -> Hall
  journey Platform 4 -> Platform 3
  """

test "the sign of the stairs that I take isn't hidden by the escalator's before them" {
  expect_each_step_has_just_its_signs(maps_of_file(cross))
}

test "a ride isn't drawn through the gate of an earlier step" {
  expect_each_step_has_just_its_signs(maps_of_file("""
    station Twice
    floor G
    outside Arcade
    inside West Hall
    inside East Hall
    floor B1
    inside Platform
    inside Lobby
    turnstile West Hall - Arcade
    gate East Hall - Arcade
    stairs East Hall - Lobby
    gate West Hall - Arcade
    passage Lobby - Platform
    stairs Arcade - Platform
    elevator Lift: East Hall - Platform
    journey West Hall -> Platform
    """))
}

// One has long routes that cross themselves, and the other has banks of links.
fn drawn_maps(seed: u32) -> List<Shown> {
  station =
    each(samples.winding_station(seed, max_steps: 10), samples.random_station(seed, max_places: 8))
  maps_of(rough_scene(station))
}

fn is_name(part: Element) -> Bool {
  Font.from_name(part.class()) is not none and not part.children.is_empty()
}

fn Shown.paints_on(self, part: Element, area: Rect) -> Bool {
  if is_name(part) { return @map.name_area(part).shared_area(area) > 0 }
  if part.symbol() is not none {
    return Rect.around(part.position(), 22, 22).shared_area(area) > 0
  }

  match part.class() {
    "badge" => {
      center = part.position()
      center.distance_to(area.nearest_to(center)) < part.number("r")
    }
    "arrow" => area.grown(6).has(part.position())
    else =>
      part.tag.name == "polyline" and runs_through(geometry.segments(part.points()), area.grown(-1))
  }
}

// Nothing is painted over it.
fn Shown.is_in_full_view(self, sign: Painted) -> Bool {
  layers = @map.element.children
  layer = layers.find_where(part => {
    part.symbol() == sign.symbol and part.position() == sign.area.center()
  }) else panic("it was read from this map")

  not layers[layer + 1..].any(part => @paints_on(part, sign.area))
}

fn is_centered_on(line: [Segment], sign: Painted) -> Bool {
  runs_through(line, Rect.around(sign.area.center(), 2, 2))
}

// Whether this step's sign could have stood clear of the other steps, the numbers and the route's
// other signs. An elevator's gate has to stay at its landing.
fn Shown.has_clear_spot(self, step: Size, sign: Painted) -> Bool {
  (lines, link) = (@map.step_lines(), @route[step].link)
  var stretch = lines[step]
  if sign.symbol is :gate and @scene.station.links[link].kind is :elevator {
    stretch =
      @scene.arms[link].filter(arm => arm.has_gate).flat_map(arm => geometry.segments(arm.path))
  }

  other_lines = (lines[..step] + lines[step + 1..]).join([])
  other_signs = @map.signs_passed().filter(other => other != sign)
  numbers = @map.parts(["badge"])
  stretch.any(part => List.filled_by(part.length(), at => at).any(along => {
    room = Rect.around(part.from.toward(part.to, along, part.length()), 28, 28)
    not runs_through(other_lines, room)
      and not other_signs.any(other => other.area.meets(room))
      and not numbers.any(number => @paints_on(number, room))
  }))
}

fn Shown.expect_right_step_signs(self) {
  lines = @map.step_lines()
  needed = @route.map(leg => signs_along(@scene.station, leg))
  passed = @map.signs_passed()
  expect passed.size == needed.sum(symbols => symbols.size)
  for step, line in lines {
    for symbol in needed[step] {
      expect passed.count(sign => sign.symbol == symbol and is_centered_on(line, sign))
        >= needed[step].count(other => other == symbol)
    }
  }

  for sign in passed {
    expect @is_in_full_view(sign)
    if lines.count(line => runs_through(line, sign.area)) == 1 { continue }

    // This is the limit that README.md gives.
    expect List.filled_by(lines.size, step => Size(step)).any(step => {
      needed[step].has(sign.symbol)
        and is_centered_on(lines[step], sign)
        and not @has_clear_spot(step, sign)
    })
  }
}

test "each step's signs are in full view on its line, and off the others' if there's room" (
  seed: u32,
) {
  for shown in drawn_maps(seed) { shown.expect_right_step_signs() }
}

// The thin line that starts at a sign's edge.
fn Shown.leader_of(self, sign: Painted) -> Segment? {
  @map.leaders().first_where(leader => sign.area.has(leader.from))
}

// What a passenger takes a sign to be about: the end of its thin line, or else its own middle.
fn Shown.marked_by(self, sign: Painted) -> Point { @leader_of(sign)?.to else sign.area.center() }

fn Shown.links_at(self, point: Point) -> List<Link> {
  List
    .filled_by(@scene.arms.size, id => LinkId(id))
    .filter(id => runs_through(@scene.lines(id), Rect.around(point, 4, 4)))
    .map(id => @scene.station.links[id])
}

fn expect_just_this_marked(maps: [Shown], name: Str) {
  for shown in maps {
    [sign] = shown.map.signs_with(:closed) else panic("one link is closed")
    expect shown.links_at(shown.marked_by(sign)).map(link => link.name else "") == [name]
    expect shown.marked_by(sign).distance_to(sign.area.center()) <= view.cell_depth
    shown.expect_right_closed_signs()
    for label in shown.map.parts(["equipment"]).filter(label => label.words() == name) {
      expect shown.map.name_area(label).meets(sign.area.grown(12))
    }
  }
}

test "the Closed sign marks Coast Gates, and not South Entrance or the wide gate" {
  set_time_limit(120s)
  journey = "journey Platform 8 (Coast Line southbound) -> Bus Terminal"
  maps = maps_of_file(
    samples.junction_file.utf8_lossy().replace("closed E4", "closed Coast Gates\n{journey}")
  )
  expect_just_this_marked(maps, "Coast Gates")
}

test "in a bank of six escalators, the Closed sign marks the closed one" {
  maps = maps_of_file("""
    station Bank
    floor G
    inside Hall
    floor B1
    inside Platform
    escalator E1: Hall -> Platform
    escalator E2: Hall -> Platform
    escalator E3: Hall -> Platform
    escalator E4: Platform -> Hall
    escalator E5: Platform -> Hall
    escalator E6: Platform -> Hall
    closed E2
    journey Hall -> Platform
    """)
  expect_just_this_marked(maps, "E2")
}

fn Shown.lines_of_links(self, is_closed: Bool) -> List<Segment> {
  List
    .filled_by(@scene.arms.size, id => LinkId(id))
    .filter(id => @scene.station.links[id].is_closed == is_closed)
    .flat_map(id => @scene.lines(id))
}

fn Shown.open_names(self) -> List<Rect> {
  open = @scene.station.links.filter(link => not link.is_closed).filter_map(link => link.name)
  @map.parts(["equipment"]).filter(name => open.has(name.words())).map(name => @map.name_area(name))
}

// Whether an area has a place, a number, a name or any sign but this one in it.
fn Shown.has_something_in(self, area: Rect, sign: Painted) -> Bool {
  tiles = @map.parts(["tile inside", "tile outside"]).map(tile => tile.points())
  tiles.any(corners => area.meets(Rect {
    left: corners[3].x,
    top: corners[0].y,
    right: corners[1].x,
    bottom: corners[2].y,
  }))
    or @map.signs().any(other => other != sign and other.area.meets(area))
    or @map.element.children.any(
      part => (is_name(part) or part.class() == "badge") and @paints_on(part, area)
    )
}

// Where a closed link could take this sign, or the end of its line, with nothing else near. What
// passes under a plate can hardly be seen, so this looks only at corridors and in the gaps.
fn Shown.has_room_on(self, link: LinkId, sign: Painted, size: Int) -> Bool {
  view = @scene.view
  between_floors = @scene.rise(link).filter(part => part.from != part.to)
  in_gaps = geometry.points_along(between_floors, spacing: 8).filter(spot => {
    view.plate_depth() + 12 < spot.y % view.floor_pitch() < view.floor_pitch() - 4
  })

  open = @lines_of_links(is_closed: false)
  (geometry.points_along(@scene.corridors(link), spacing: 8) + in_gaps).any(spot => {
    room = Rect.around(spot, size, size)
    not runs_through(open, room) and not @has_something_in(room, sign)
  })
}

// A sign's thin line ends in a dot, and a name's doesn't.
fn Shown.leaders_of_names(self) -> List<Segment> {
  dots = @map.parts(["tip"]).map(dot => dot.position())
  @map.leaders().filter(leader => not dots.has(leader.to))
}

// An elevator has a sign for each landing. A page's crop may leave out all of a corridor.
fn Shown.closed_signs_needed(self, id: LinkId) -> Int {
  link = @scene.station.links[id]
  if not link.is_closed or @scene.lines(id).all(part => part.from == part.to) { return 0 }
  if link.kind is :elevator { link.stops.size } else { 1 }
}

fn Shown.marks(self, sign: Painted, link: LinkId) -> Bool {
  runs_through(@scene.lines(link), Rect.around(@marked_by(sign), 2, 2))
}

fn Shown.expect_right_closed_signs(self) {
  signs = @map.signs_with(:closed)
  closed =
    List.filled_by(@scene.arms.size, id => LinkId(id)).filter(id => @closed_signs_needed(id) > 0)
  expect signs.size == closed.sum(id => @closed_signs_needed(id))
  for id in closed {
    expect signs.count(sign => @marks(sign, id)) >= @closed_signs_needed(id)
  }

  for sign in signs {
    expect @is_in_full_view(sign) and @room.including(sign.area) == @room
    expect not runs_through(
      @map.route_line() + @lines_of_links(is_closed: false),
      sign.area.grown(3),
    )
    expect not @has_something_in(sign.area.grown(1), sign)

    expect not runs_through(@leaders_of_names(), sign.area)

    leader = @leader_of(sign)
    expect not @open_names()
      .any(name => name.meets(sign.area.grown(if leader is none { 10 } else { 20 })))

    // It leaves its link only for want of room, and points at an open one only if it has to.
    marked = closed.filter(id => @marks(sign, id))
    expect not marked.is_empty()
    if leader is some(line) {
      expect marked.any(id => not @has_room_on(id, sign, size: 64))
      expect @links_at(line.to).all(link => link.is_closed)
        or marked.any(id => not @has_room_on(id, sign, size: 28))
    }
  }
}

test "each Closed sign is in full view, off the route, and marks just its own link" (seed: u32) {
  for shown in drawn_maps(seed) {
    shown.expect_right_closed_signs()
    leaders = shown.map.signs_with(:closed).filter_map(sign => shown.leader_of(sign))
    expect leaders.all(leader => leader.length() <= 2 * view.cell_width)
  }
}

test "each of many Closed signs in one bank is in full view, and marks its own link" {
  (kind, floor) = each(("stairs", "floor B1\n"), ("passage", ""))
  links =
    List.filled_by(30, at => "{kind} L{at}: A - B\n{if at == 9 { "" } else { "closed L{at}\n" }}")
  text = "station S\nfloor G\ninside A\n{floor}inside B\n{links.join("")}journey A -> B"
  for shown in maps_of_file(text) { shown.expect_right_closed_signs() }
}

test "a step's name follows its sign along the line" {
  text = cross.replace("stairs Hall", "stairs Stairs 3: Hall")
  for shown in maps_of_file(text).filter(shown => not shown.route.is_empty()) {
    [sign] = shown.map.signs_with(:stairs) else panic("there's one flight of stairs")
    name = shown.map.name_area(shown.map.element.only("equipment"))
    has_leader = shown.map.leaders().any(line => sign.area.grown(2).has(line.from))
    expect name.meets(sign.area.grown(12)) or has_leader
  }
}

test "a name that has moved doesn't keep a Closed sign off its link" {
  for shown in maps_of(rough_scene(samples.winding_station(5682, max_steps: 14))) {
    shown.expect_right_closed_signs()
  }
}

test "an open link's name has no thin line that leads to a Closed sign" {
  for shown in maps_of(rough_scene(samples.winding_station(7990, max_steps: 14))) {
    shown.expect_right_closed_signs()
  }
}
