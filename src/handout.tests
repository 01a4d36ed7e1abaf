import random
import unicode
import ./finished_map { FinishedMap, runs_through }
import ./geometry { Point }
import ./phrasebook { signs_along }
import ./picture { Element }
import ./routes { Leg, Route }
import ./samples { rough_scene }
import ./station { Floor, Link, Place }
import ./station_file
import ./symbols { Symbol }
import ./usual_signs

fn first_handout(station: Station) -> Handout {
  Template(rough_scene(station)).handout(station.journeys[0])
}

// What the <text> elements say, in order.
fn texts(svg: Str) -> List<Text> {
  svg.split_text("<text ")
    .list()[1..]
    .map(element => (element.cut('>').1 else "").cut('<').0)
    .map(text => text.replace("&gt;", ">"))
}

test "each route's numbers come once on its map, and once before its directions" (seed: u32) {
  station = samples.random_station(seed)
  (main, step_free) = first_handout(station).svg.cut_text("<g class='step_free'>")
  for mode in Mode.all {
    column = if mode is :main { main } else { step_free else "" }
    badges = column.split_text("<text class='number'").list()[1..]
    route = routes.find(station, station.journeys[0], mode) else []
    numbers = List.filled_by(route.size, index => index + 1)
    expect badges.filter_map(badge => texts("<text {badge}")[0].to_int()) == numbers + numbers

    page = texts(column).join(" ")
    expect page.contains("There is no") == route.is_empty()
    for index, leg in route {
      expect page.contains("{index + 1} {phrasebook.sentence(station, leg)}")
    }
  }
}

test "the example's transfer warns of the fare gates, and lists what's closed" {
  handout = first_handout(samples.example())
  expect handout.warnings == [(:step_free, :leaves_gates)]
  expect texts(handout.svg).first_items(3)
    == ["Harbour Cross", "Platform 1 to Platform 3", "Main route"]
  expect texts(handout.svg).has("Closed: Elevator D")
  expect handout.svg.count("This transfer leaves the fare gates.") == 1
}

test "a name can't add markup to a handout" {
  text =
    "station </title>\nfloor <f>\ninside <script>\ninside A&B\u{1}\njourney <script> -> A&B\u{1}"
  svg = first_handout(station_file.parse(text)).svg
  expect svg.count("</title>") == 1
  expect not ["<f>", "<script>", "A&B", "\u{1}"].any(raw => svg.contains(raw))
}

// What stands under one heading of a finished handout, and the route that belongs there.
type Half {
  scene: Scene,
  journey: Journey,
  mode: Mode,
  route: Route?,
  column: Element,
  map: FinishedMap,
}

// The last two are a way back's.
fn halves(seed: u32) -> List<Half> {
  var station = samples.random_station(seed, max_places: 10)
  station.journeys.push(samples.way_back(station.journeys[0]))
  halves_of(rough_scene(station))
}

fn halves_of(scene: Scene) -> List<Half> {
  (station, template) = (scene.station, Template(scene))
  var all = List<Half>()
  for journey in station.journeys {
    page = picture.open(template.handout(journey).svg)
    for (name, mode) in [("Main route", Mode.main), ("Step-free route", Mode.step_free)] {
      [column] = page.children.filter(
        part => part.parts(["banner"]).any(box => box.words() == name)
      ) else panic("one column should be headed {name}")
      all.push(Half {
        scene,
        journey,
        mode,
        route: routes.find(station, journey, mode),
        column,
        map: FinishedMap.inside(column),
      })
    }
  }

  all
}

fn Half.legs(self) -> Route { @route else [] }

fn Half.plate_area(self, floor: Int) -> Rect {
  corners = @map.plates()[floor]
  (xs, ys) = (corners.map(at => at.x).sorted(), corners.map(at => at.y).sorted())
  Rect { left: xs[0], top: ys[0], right: xs[3], bottom: ys[3] }
}

fn holds(area: Rect, point: Point) -> Bool { area.meets(Rect.around(point, 0, 0)) }

test "each map is under its own heading" (seed: u32) {
  for half in halves(seed) {
    banner = half.column.only("banner").children[0]
    (origin, plate) = (half.map.element.position(), half.plate_area(0))
    expect half.column.class() == half.mode.name
    expect banner.number("y") + banner.number("height") <= origin.y + plate.top
    expect banner.number("x") <= origin.x + plate.left
    expect origin.x + plate.right <= banner.number("x") + banner.number("width")
  }
}

// This is what lets the tests below take `scene.places` to be where a passenger finds each place.
test "each place's tile is beside its name, on its floor's plate and in its side's color" (
  seed: u32,
) {
  half = halves(seed)[1]
  (map, station) = (half.map, half.scene.station)
  for id, floor in station.floors {
    name = map.parts(["heading"]).first_where(label => label.words() == floor.name)
    expect name is some(label)
      and half.plate_area(id).top < label.children[0].position().y < half.plate_area(id).bottom
  }

  for id, place in station.places {
    center = half.scene.places[id]
    tiles = map.parts([if place.is_inside { "tile inside" } else { "tile outside" }])
    expect tiles.count(tile => tile.position() == center) == 1
    expect holds(half.plate_area(place.floor), center)

    labels = map.parts(["place"]).filter(label => label.words() == place.name)
    expect labels.size == 1 and map.name_area(labels[0]).meets(Rect.around(center, 110, 56))
  }
}

// Up to four words of up to 16 letters each, in narrow letters and the widest ones.
fn random_words(edit rng: random.Rng) -> Text {
  alphabets =
    ["aeinrst", "Ww", "Öße\u{301}", "Щжю", "東京駅"].map(all => unicode.graphemes(all).list())
  var words = List<Text>()
  for _ in 0..rng.between(1, 4) {
    letters = alphabets[rng.below(alphabets.size)]
    word = List.filled_by(min(rng.between(1, 24), 16), _ => letters[rng.below(letters.size)])
    words.push(if rng.chance(0.2) { "({word.join("")})," } else { word.join("") })
  }

  words.join(" ")
}

test "a floor's words of up to 16 letters are whole, and clear of both maps' plates" (seed: u32) {
  var station = samples.random_station(seed, max_places: 4), rng = random.stream(seed, 1)
  for edit floor in station.floors {
    floor = Floor { name: random_words(edit rng), caption: random_words(edit rng) }
  }

  for half in halves_of(rough_scene(station)).first_items(2) {
    shown = half.map.parts(["heading", "place"]).first_items(2 * station.floors.size)
    expect shown.map(label => label.words())
      == station.floors.flat_map(floor => [floor.name, floor.caption])

    column_left = half.column.only("banner").children[0].number("x") - half.map.element.position().x
    for area in shown.map(label => half.map.name_area(label)) {
      expect column_left <= area.left and area.right < half.plate_area(0).left
    }
  }
}

test "each number stands at the place that the direction with that number names" (seed: u32) {
  for half in halves(seed) {
    (station, legs) = (half.scene.station, half.legs())
    steps = List.filled_by(legs.size, index => "{index + 1}")
    visited = if legs.is_empty() { [] } else { [half.journey.from] + legs.map(leg => leg.to) }
    spots = visited.map(place => half.scene.places[place])
    on_map = half.map.parts(["number"])
    expect on_map.map(number => number.text) == steps
    expect on_map.map(number => number.position()) == spots.last_items(legs.size)
    expect half.map.parts(["badge"]).map(badge => badge.position()) == spots

    sentences = half.column.parts(["body"])
    start: List<Text> = ["Start at {station.places[half.journey.from].name}."]
    expect sentences.map(sentence => sentence.words())
      == if legs.is_empty() {
        []
      } else {
        start + legs.map(leg => phrasebook.sentence(station, leg))
      }

    bullets = half.column.parts(["number"])
    expect bullets.map(number => number.text) == steps
    for index, bullet in bullets {
      expect (bullet.position().y - sentences[index + 1].children[0].position().y).abs() < 12
    }
  }
}

test "the line under each heading is that route, and no other" (seed: u32) {
  for half in halves(seed) {
    paths = half.legs().map(leg => half.scene.path(leg))
    lines = half.map.parts(["route"]).map(line => line.points())
    expect lines.size == paths.size and paths.all(path => lines.has(path))
    expect half.map.step_paths() == paths
    for upper in half.map.parts(["route upper"]) {
      var line = upper.points()
      line.dedup()  // It may begin with the same point twice.
      expect paths.any(
        path => [path, path.reversed()].any(way => way.first_items(line.size) == line)
      )
    }

    arrows = half.map.parts(["arrow"])
    expect arrows.size == paths.size
    for index, arrow in arrows {
      expect geometry.segments(paths[index]).any(part => points_along(arrow, part))
    }
  }
}

fn points_along(arrow: Element, part: geometry.Segment) -> Bool {
  turn = F64(arrow.numbers("transform")[2]).to_radians()
  forward = F64(part.to.x - part.from.x) * turn.cos() + F64(part.to.y - part.from.y) * turn.sin()
  part.meets(Rect.around(arrow.position(), 2, 2)) and forward > 0.99 * F64(part.length())
}

// Whether the map shows a way between two points, of the kind that this leg takes.
fn Half.shows_way(self, leg: Leg, a: Point, b: Point) -> Bool {
  (map, station) = (@map, @scene.station)
  floor = @plate_area(station.floor_of(leg.from))
  if holds(floor, a) != holds(floor, b) {
    kind = station.links[leg.link].kind
    if kind is :elevator {
      landings = map.parts(["shaft"]).map(shaft => shaft.position())
      return a.x == b.x and landings.has(a) and landings.has(b)
    }

    return map.parts([kind.name]).any(flight => {
      [head_left, head_right, foot_right, foot_left] = flight.points() else return false
      ends = [head_left.toward(head_right, 1, 2), foot_left.toward(foot_right, 1, 2)]
      ends.has(a) and ends.has(b)
    })
  }

  corridors = map.parts(["kerb"]).flat_map(kerb => geometry.segments(kerb.points()))
  tiles = [leg.from, leg.to].map(
    place => Rect.around(@scene.places[place], view.tile_width, view.tile_depth)
  )
  corridors.any(part => [a, b].all(end => end == part.from or end == part.to))
    or tiles.any(tile => [a, b].all(end => holds(tile, end)))
}

test "a line follows corridors, and changes floors by the right kind of equipment" (seed: u32) {
  for half in halves(seed) {
    for index, points in half.map.step_paths() {
      leg = half.legs()[index]
      expect points.first() == half.scene.places[leg.from]
      expect points.last() == half.scene.places[leg.to]
      for part in geometry.segments(points) { expect half.shows_way(leg, part.from, part.to) }
    }
  }
}

fn Half.expected_warning(self) -> Text? {
  legs = @route else return "There is no {if @mode is :main { "open" } else { "step-free" }} route."
  var sides =
    ([@journey.from] + legs.map(leg => leg.to)).map(at => @scene.station.places[at].is_inside)
  sides.dedup()
  if sides.size <= 2 { return none }
  match (sides[0], sides[sides.size - 1]) {
    (true, true) => "This transfer leaves the fare gates."
    (false, false) => "This route passes inside the fare gates."
    else => "This route passes the fare gates more than once."
  }
}

test "each route has the warning that it needs, and no other" (seed: u32) {
  for half in halves(seed) {
    expected = [half.expected_warning()].filter_map(text => text)
    expect half.column.parts(["warning"]).map(notice => notice.words())
      == expected.map(text => "{text} Please ask our staff for help.")
  }
}

test "everything that's closed is listed, and nothing else" (seed: u32) {
  station = samples.random_station(seed)
  closed = station.links.filter(link => link.is_closed).map(link => link.name else "")
  notices = picture.open(first_handout(station).svg).parts(["closures"])
  expect notices.map(notice => notice.words())
    == if closed.is_empty() { [] } else { ["Closed: {closed.join(", ")}"] }
}

test "a step-free line doesn't run through the sign of stairs that it only crosses" {
  // With no swaps, these places stand in a square, and the links are its diagonals.
  square = "station S\nfloor G\ninside A\ninside B\ninside C\ninside D"
  station = station_file.parse("{square}\npassage A - D\nstairs B - C\njourney A -> D")
  step_free = halves_of(Scene.arranged(station, swaps_per_piece: 0))[1]
  expect step_free.map.signs_with(:stairs).size == 1
  expect step_free.map.signs_passed().all(sign => sign.symbol is not :stairs)
}

fn expect_right_signs_passed(all: [Half]) {
  for half in all {
    expected = half.legs().flat_map(leg => signs_along(half.scene.station, leg))
    half.map.expect_signs_on(half.map.route_line(), expected)
  }
}

test "a line runs through the signs of what its route uses, and no others" (seed: u32) {
  expect_right_signs_passed(halves(seed))
}

// Drawn stations seldom have an elevator with this many stops.
test "a ride's line passes just its own signs, whichever of the stops are inside" (
  is_mostly_inside: Bool,
  seed: u32,
) {
  var rng = random.new(seed)
  odd_one_out = rng.below(6)  // If it's 5, all the stops are on one side.
  sides = List.filled_by(5, floor => is_mostly_inside != (floor == odd_one_out))
  var station = Station {
    name: "Tower",
    floors: List.filled_by(5, floor => Floor { name: "F{floor}" }),
    places: List.filled_by(5, floor => Place { name: "P{floor}", floor, is_inside: sides[floor] }),
    links: [Link { kind: :elevator, stops: [0, 1, 2, 3, 4] }],
  }

  station.journeys = rng.sample(samples.all_journeys(station), 3)
  expect_right_signs_passed(halves_of(rough_scene(station)))
}

test "a sign that makes way for the line stays close to where it belongs" (seed: u32) {
  for half in halves(seed) {
    without_route = FinishedMap.without_names(half.scene, [])

    // Steps' signs and "Closed" signs slide as far as they have to, and signage.tests checks those.
    own = half.legs().flat_map(leg => {
      line = geometry.segments(half.scene.path(leg))
      usual_signs.of_link(half.scene, leg.link)
        .filter(sign => runs_through(line, Rect.around(sign.at, 2, 2)))
    })

    for symbol in Symbol.all {
      (homes, shown) = (without_route.signs_with(symbol), half.map.signs_with(symbol))
      expect shown.size == homes.size
      if symbol is :closed { continue }
      for home in homes {
        if own.any(sign => sign.symbol == symbol and sign.at == home.area.center()) { continue }
        expect shown.any(sign => sign.area.meets(home.area.grown(view.cell_depth)))
      }
    }
  }
}

test "a ride between two inside floors isn't drawn through fare gates" {
  station = station_file.parse("""
    station S
    floor 1
      inside Bridge
    floor G
      outside Street
    floor B1
      inside Hall
    floor B2
      inside Platform
    elevator Bridge - Street - Hall - Platform
    journey Hall -> Platform
    """)
  step_free = halves_of(rough_scene(station))[1]
  expect step_free.map.signs_passed().all(sign => sign.symbol is not :gate)
  expect step_free.map.signs_with(:gate).size == 1
}

// The floor of each gate sign on the map. One that's between two plates belongs to the nearer.
fn Half.floors_with_gates(self) -> List<Int> {
  plates = List.filled_by(@scene.station.floors.size, floor => @plate_area(floor).center().y)
  @map.signs_with(:gate)
    .filter_map(sign => plates.find_min_by(plate => (plate - sign.area.center().y).abs()))
    .sorted()
}

// It's at the stop that's alone on its side, or at the inside one of just two.
fn floor_of_gate(station: Station, elevator: Link) -> Int? {
  stops = elevator.stops.map(stop => station.places[stop])
  alone = stops.filter(stop => stops.count(other => other.is_inside == stop.is_inside) == 1)
  alone.first_where(stop => stops.size > 2 or stop.is_inside)?.floor
}

// Only elevators may cross this station's fare line.
fn expect_gates_at_their_landings(station: Station) {
  expected = station.links.filter_map(link => floor_of_gate(station, link)).sorted()
  shown = halves_of(rough_scene(station)).map(half => half.floors_with_gates())
  for floors in shown { expect floors == shown[0] }
  expect shown[0] == expected
}

test "if an elevator is accepted, its gate is at the same, right landing on every map" (seed: u32) {
  var rng = random.new(seed)
  var stops = List.filled_by(rng.between(2, 6), floor => "P{floor}")
  floors = stops.map(stop => "floor {stop}\n{["inside", "outside"][rng.below(2)]} {stop}")
  rng.shuffle(edit stops)
  text = "station Tower\n{floors.join("\n")}\nelevator {stops.join(" - ")}\njourney P0 -> P1"

  var station = station_file.parse(text) catch _ { return }
  station.journeys = rng.sample(samples.all_journeys(station), 4)
  expect_gates_at_their_landings(station)
}

test "an elevator's gate keeps its landing even where signs have to make way" (seed: u32) {
  station = samples.random_station(seed, max_places: 10)
  links = station.links.filter(link => {
    link.kind is :elevator or not station.has_gates_between(link.stops[0], link.stops[1])
  })

  expect_gates_at_their_landings(Station { ..station, links })
}
