// These read finished pages back.
import ./layout
import ./paging
import ./phrasebook
import ./picture { Element }
import ./routes { Leg, Mode }
import ./samples
import ./station { Journey, Kind }
import ./station_file

type Printed { station: Station, steps: Stretch, is_shrunk: Bool, document: Element }

fn print(scene: Scene, journey: Journey, mode: Mode, paper: Paper) -> List<Printed> {
  booklet = paging.booklet(scene.station, journey, mode)
  List.filled_by(booklet.pages.size, index => {
    Page { svg, is_shrunk } = draw(scene, booklet, index, paper)
    Printed {
      station: scene.station,
      steps: booklet.pages[index],
      is_shrunk,
      document: picture.open(svg),
    }
  })
}

fn rough_scene(station: Station) -> Scene {
  Scene(station, layout.arrange(station, swaps_per_piece: 1))
}

fn Printed.body(self) -> Element { @document.only("sheet").parts(["main", "step_free"])[0] }

fn Printed.foot(self) -> Element { @body().only("foot") }

fn words_of(parts: [Element]) -> List<Text> { parts.map(part => part.words()) }

table sign_beside(kind: Kind) -> Symbol? {
  :passage   => none
  :gate      => :gate
  :turnstile => :turnstile
  :stairs    => :stairs
  :escalator => :escalator
  :elevator  => :elevator
}

fn sign_in(direction: Element) -> Symbol? {
  glyphs = direction.children.flat_map(child => child.parts(["glyph"]))
  Symbol.all.first_where(symbol => glyphs.any(glyph => glyph.tag.get("d") == symbol.strokes))
}

test "pages list the handout's steps in order, with its numbers, and say how they join" (
  seed: u32,
) {
  station = samples.winding_station(seed, max_steps: 12)
  route = routes.find(station, station.journeys[0], :main) else panic("it has a route")
  pages = print(rough_scene(station), station.journeys[0], :main, :a4)
  var done = 0
  for at, page in pages {
    directions = page.foot().parts(["direction"])
    start = station.places[route[done].from].name
    expect directions[0].words()
      == if at == 0 { "Start at {start}." } else { "Continue from {start}." }
    for direction in directions[1..] {
      expect direction.words() == "{done + 1} {phrasebook.sentence(station, route[done])}"
      expect sign_in(direction) == sign_beside(station.links[route[done].link].kind)
      done += 1
    }

    expect words_of(page.foot().parts(["body"]))
      == if at + 1 < pages.size { ["Continued on page {at + 2}."] } else { [] }
  }

  expect done == route.size
}

test "every page has its headings, the handout's warning and the closures" (seed: u32, mode: Mode) {
  station = samples.winding_station(seed, max_steps: 10)
  (scene, journey) = (rough_scene(station), station.journeys[0])
  sheet = picture.open(handout.Template(scene).handout(journey).svg)
  column = sheet.only(mode.name)
  pages = print(scene, journey, mode, :letter)
  for at, page in pages {
    expect words_of(page.body().children.first_items(4)) == [
      station.name,
      sheet.only("title").words(),
      column.only("banner").words(),
      "Page {at + 1} of {pages.size}",
    ]
    expect words_of(page.body().parts(["warning"])) == words_of(column.parts(["warning"]))
    expect words_of(page.foot().parts(["closures"])) == words_of(sheet.parts(["closures"]))

    has_route = routes.find(station, journey, mode) is not none
    expect page.body().parts(["map"]).size == if has_route { 1 } else { 0 }
    expect page.foot().words().ends_with("Not to scale") == has_route
    expect has_route or pages.size == 1
  }
}

test "a name can't add markup to a page" {
  station = station_file.parse(
    "station </title>\nfloor <f>\ninside <b>\ninside A&B\npassage <i>: <b> - A&B\njourney <b> -> A&B"
  )
  svg = draw(rough_scene(station), paging.booklet(station, station.journeys[0], :main), 0, :a4).svg
  expect svg.count("</title>") == 1
  expect not ["<f>", "<b>", "<i>", "A&B"].any(raw => svg.contains(raw))
}
