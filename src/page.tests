// These read finished pages back.
import random
import ./finished_map { FinishedMap }
import ./geometry { Point }
import ./paging
import ./phrasebook
import ./picture { Element }
import ./routes { Leg, Mode }
import ./samples { rough_scene }
import ./station { Journey, Kind }
import ./station_file
import ./handout

type Printed { station: Station, steps: Stretch, is_shrunk: Bool, document: Element }

fn print(scene: Scene, journey: Journey, mode: Mode, paper: Paper) -> List<Printed> {
  booklet = paging.booklet(scene.station, journey, mode)
  List.filled_by(booklet.pages.size, index => {
    Page { svg, is_shrunk } = draw(scene, booklet, index, paper)
    Printed {
      station: scene.station,
      steps: booklet.pages[index],
      is_shrunk,
      document: picture.open(svg),
    }
  })
}

fn Printed.body(self) -> Element { @document.only("sheet").parts(["main", "step_free"])[0] }

fn Printed.foot(self) -> Element { @body().only("foot") }

fn words_of(parts: [Element]) -> List<Text> { parts.map(part => part.words()) }

table sign_beside(kind: Kind) -> Symbol? {
  :passage   => none
  :gate      => :gate
  :turnstile => :turnstile
  :stairs    => :stairs
  :escalator => :escalator
  :elevator  => :elevator
}

fn sign_in(direction: Element) -> Symbol? {
  direction.children.filter_map(child => child.symbol()).first()
}

test "pages list the handout's steps in order, with its numbers, and say how they join" (
  seed: u32,
) {
  station = samples.winding_station(seed, max_steps: 12)
  route = routes.find(station, station.journeys[0], :main) else panic("it has a route")
  pages = print(rough_scene(station), station.journeys[0], :main, :a4)
  var done = 0
  for at, page in pages {
    directions = page.foot().parts(["direction"])
    start = station.places[route[done].from].name
    expect directions[0].words()
      == if at == 0 { "Start at {start}." } else { "Continue from {start}." }
    for direction in directions[1..] {
      expect direction.words() == "{done + 1} {phrasebook.sentence(station, route[done])}"
      expect sign_in(direction) == sign_beside(station.links[route[done].link].kind)
      done += 1
    }

    expect words_of(page.foot().parts(["body"]))
      == if at + 1 < pages.size { ["Continued on page {at + 2}."] } else { [] }
  }

  expect done == route.size
}

test "every page has its headings, the handout's warning and the closures" (seed: u32, mode: Mode) {
  station = samples.winding_station(seed, max_steps: 10)
  (scene, journey) = (rough_scene(station), station.journeys[0])
  sheet = picture.open(handout.Template(scene).handout(journey).svg)
  column = sheet.only(mode.name)
  pages = print(scene, journey, mode, :letter)
  for at, page in pages {
    expect words_of(page.body().children.first_items(4)) == [
      station.name,
      sheet.only("title").words(),
      column.only("banner").words(),
      "Page {at + 1} of {pages.size}",
    ]
    expect words_of(page.body().parts(["warning"])) == words_of(column.parts(["warning"]))
    expect words_of(page.foot().parts(["closures"])) == words_of(sheet.parts(["closures"]))

    has_route = routes.find(station, journey, mode) is not none
    expect page.body().parts(["map"]).size == if has_route { 1 } else { 0 }
    expect page.foot().words().ends_with("Not to scale") == has_route
    expect has_route or pages.size == 1
  }
}

test "a name can't add markup to a page" {
  station = station_file.parse(
    "station </title>\nfloor <f>\ninside <b>\ninside A&B\npassage <i>: <b> - A&B\njourney <b> -> A&B"
  )
  svg = draw(rough_scene(station), paging.booklet(station, station.journeys[0], :main), 0, :a4).svg
  expect svg.count("</title>") == 1
  expect not ["<f>", "<b>", "<i>", "A&B"].any(raw => svg.contains(raw))
}

fn Printed.map(self) -> FinishedMap { FinishedMap.inside(@body()) }

fn is_on(plate: [Point], point: Point) -> Bool {
  (front_left, front_right, back) = (plate[0], plate[1], plate[3].y)
  lean = (plate[3].x - front_left.x) * (front_left.y - point.y) / (front_left.y - back)
  back < point.y < front_left.y and front_left.x < point.x - lean < front_right.x
}

// The plate that stands for a place's floor, going by the floors' names.
fn Printed.plate_of(self, place: Int) -> List<Point> {
  name = @station.floors[@station.places[place].floor].name
  @map().plates()[words_of(@map().parts(["heading"])).find(name) else panic("{name} isn't shown")]
}

test "each step is drawn whole, as on the handout, and numbered at its place" (seed: u32) {
  station = samples.winding_station(seed, max_steps: 12)
  scene = rough_scene(station)
  for page in print(scene, station.journeys[0], :main, :a4) {
    (map, legs) = (page.map(), page.steps.legs)
    (lines, badges, numbers) = (map.step_paths(), map.parts(["badge"]), map.parts(["number"]))
    expect [lines.size, numbers.size, badges.size - 1, map.parts(["route"]).size].all(
      count => count == legs.size
    )
    for at, leg in legs {
      (line, original) = (lines[at], scene.path(leg))
      expect line.map(point => point.x - line[0].x)
        == original.map(point => point.x - original[0].x)
      expect line.all(point => [leg.from, leg.to].any(end => is_on(page.plate_of(end), point)))
      expect line.first() == badges[at].position() and line.last() == numbers[at].position()
      expect numbers[at].text == "{page.steps.steps_before + at + 1}"
      expect is_on(page.plate_of(leg.to), numbers[at].position())
      tiles = map.parts([if station.is_inside(leg.to) { "tile inside" } else { "tile outside" }])
      expect tiles.any(tile => tile.position() == numbers[at].position())
      for end in [leg.from, leg.to] {
        expect words_of(map.parts(["place"])).has(station.places[end].name)
      }

      if station.links[leg.link].name is some(name) {
        expect words_of(map.parts(["equipment"])).has(name)
      }
    }
  }
}

// A ride passes no landing on a floor that the page doesn't show.
fn Printed.signs_expected(self, leg: Leg) -> List<Symbol> {
  var shown = copy @station
  floors = words_of(@map().parts(["heading"]))
  shown.links[leg.link].stops = @station.links[leg.link].stops.filter(stop => {
    floors.has(@station.floors[@station.floor_of(stop)].name)
  })

  phrasebook.signs_along(shown, leg)
}

test "a page's line runs through the signs of what its steps use, and no others" (seed: u32) {
  station =
    each(samples.winding_station(seed, max_steps: 10), samples.random_station(seed, max_places: 10))
  for page in print(rough_scene(station), station.journeys[0], :main, :a4) {
    if page.steps.legs.is_empty() { continue }
    map = page.map()
    map.expect_signs_on(map.route_line(), page.steps.legs.flat_map(leg => page.signs_expected(leg)))
  }
}

test "skipped floors are named between their two plates, however many there are" {
  count = each(1, 2, 60)
  between = List.filled_by(count, at => "Level {at}")
  floors = between.map(name => "floor {name}\n").join("")
  station = station_file.parse(
    "station S\nfloor Roof\nfloor G\ninside A\n{floors}floor Z\ninside B\nelevator A - B\njourney A -> B"
  )
  page = print(rough_scene(station), station.journeys[0], :main, :letter)[0]
  note = page.map().element.only("note")
  expect note.words() == "Not shown: {between.join(", ")}" and not page.is_shrunk
  for line in note.children {
    baseline = line.position().y
    expect page.map().plates()[0][0].y < baseline - note.number("font-size")
      and baseline < page.map().plates()[1][3].y
  }
}

// How many millimeters one of an element's own units is.
fn scale_of(element: Element) -> F64 {
  factor = (element.tag.get("transform") else "").cut_text("scale(").1 else return 1.0
  factor.cut(')').0.to_float() else panic("it's a number")
}

// The size of the smallest text in an element, in points.
fn smallest_text(element: Element, outer_scale: F64, inherited: Int = 0) -> F64 {
  (scale, size) =
    (outer_scale * scale_of(element), element.numbers("font-size").first() else inherited)
  var least = if element.tag.name == "text" {
    F64(size) * scale * 72.0 / 25.4
  } else {
    F64.infinity()
  }

  for child in element.children { least = min(least, smallest_text(child, scale, size)) }
  least
}

fn Printed.keeps_to_sizes(self) -> Bool {
  scale = scale_of(@document.only("sheet"))
  large = @foot().parts(["direction", "body"]) + @body().parts(["warning"])
  smallest_text(@document, 1.0) >= 8.0
    and large.all(part => smallest_text(part, scale) >= 12.0)
    and @body().parts(["map"]).all(map => {
      map.parts(["tile inside", "tile outside"]).all(tile => {
        F64(tile.points()[1].x - tile.points()[0].x) * scale_of(map) * scale >= 8.0
      })
    })
}

// Where its key, its closures or else its warning ends, in millimeters from the top of the sheet.
fn Printed.bottom(self) -> F64 {
  last = @foot().children.last()
  in_foot = last.map(part => if part.class() == "" {
    part.position().y + 12
  } else {
    part.children[0].number("y") + part.children[0].number("height")
  })

  10.0 + F64(@foot().position().y + (in_foot else 0)) * scale_of(@document.only("sheet"))
}

test "a page keeps to the sizes or is called shrunk, never both, and ends above the margin" (
  seed: u32,
  paper: Paper,
  mode: Mode,
) {
  var station = samples.winding_station(seed, max_steps: 8), rng = random.stream(seed, 1)
  words = [0, 5, 20, 150][rng.below(4)]
  for edit link in station.links {
    if edit link.name is some(name) { name.add(" Wide".repeat(rng.between(0, words))) }
  }

  for page in print(rough_scene(station), station.journeys[0], mode, paper) {
    expect page.keeps_to_sizes() != page.is_shrunk
    expect page.bottom() <= if paper is :a4 { 287.0 } else { 269.4 }
  }
}

test "a page with no map is shrunk if its words need it" {
  station = station_file.parse(
    "station {"Long ".repeat(2000)}\nfloor G\ninside A\ninside B\njourney A -> B"
  )
  page = print(rough_scene(station), station.journeys[0], :main, :a4)[0]
  expect page.is_shrunk and not page.keeps_to_sizes() and page.bottom() <= 287.0
  expect page.body().words().count("Long") == 2000
}

test "no page of either example is shrunk, on either paper" {
  set_time_limit(120s)
  station = each(samples.example(), samples.junction())
  scene = Scene.arranged(station)
  for journey in station.journeys {
    for mode in Mode.all {
      pages = print(scene, journey, mode, :a4) + print(scene, journey, mode, :letter)
      expect pages.all(page => page.keeps_to_sizes() and not page.is_shrunk)
    }
  }
}
