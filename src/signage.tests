// These read the signs back from finished maps, of handouts and of pages.
import ./handout { Template }
import ./layout
import ./page_map
import ./paging
import ./phrasebook { signs_along }
import ./picture { Element, sign_areas }
import ./routes { Mode }
import ./station { Station }
import ./station_file

// A finished map, with the scene and the steps that it shows.
type Shown { scene: Scene, route: List<Leg>, map: Element }

// Both maps of its first handout, and each of that journey's pages with the least and most room.
fn maps_of(station: Station, swaps_per_piece: Int) -> List<Shown> {
  (scene, journey) = (Scene(station, layout.arrange(station, swaps_per_piece)), station.journeys[0])
  sheet = picture.open(Template(scene).handout(journey).svg)
  var all = List<Shown>()
  for mode in Mode.all {
    route = routes.find(station, journey, mode) else []
    all.push(Shown { scene, route, map: sheet.only(mode.name).only("map") })
    if route.is_empty() { continue }
    for steps in paging.booklet(station, journey, mode).pages {
      roomy = page_map.best_within(scene, steps, 980, 950)
      for page in [some(page_map.smallest(scene, steps)), roomy].filter_map(page => page) {
        map = picture.open(page.draw(Point { x: 0, y: 0 }).text())
        all.push(Shown {
          scene: page.labelled.excerpt.scene,
          route: page.labelled.excerpt.route,
          map,
        })
      }
    }
  }

  all
}

// It's arranged as the command would arrange it.
fn maps_of_file(text: Str) -> List<Shown> { maps_of(station_file.parse(text), 1000) }

type Painted { symbol: Symbol, area: Rect }

fn Shown.signs(self) -> List<Painted> {
  Symbol.all.flat_map(symbol => sign_areas(@map, symbol).map(area => Painted { symbol, area }))
}

// One for each step.
fn Shown.lines(self) -> List<List<Segment>> {
  @map.parts(["route-behind"]).map(line => geometry.segments(line.points()))
}

fn runs_through(line: [Segment], area: Rect) -> Bool { line.any(part => part.meets(area)) }

fn Shown.signs_on(self, line: [Segment]) -> List<Painted> {
  @signs().filter(sign => runs_through(line, sign.area))
}

fn Shown.has_just_own_signs(self, step: Size) -> Bool {
  passed = @signs_on(@lines()[step]).map(sign => sign.symbol.name).sorted()
  passed == signs_along(@scene.station, @route[step]).map(symbol => symbol.name).sorted()
}

fn expect_each_step_has_just_its_signs(maps: [Shown]) {
  for shown in maps {
    for step in 0..shown.route.size { expect shown.has_just_own_signs(step) }
    passed = shown.signs_on(shown.lines().join([]))
    for at, sign in passed {
      expect passed[..at].all(other => other.area.shared_area(sign.area) == 0)
    }
  }
}

test "the sign of the stairs that I take isn't hidden by the escalator's before them" {
  expect_each_step_has_just_its_signs(maps_of_file("""
    station Cross
    floor G
    inside Hall
    outside Street
    floor B1
    inside Platform 1
    inside Platform 2
    inside Platform 3
    inside Platform 4
    gate Street - Hall
    elevator Hall - Platform 1
    escalator Platform 2 -> Hall
    elevator Hall - Platform 2
    escalator Platform 3 -> Hall
    stairs Hall - Platform 3
    elevator Hall - Platform 3
    escalator Platform 4 -> Hall
    journey Platform 4 -> Platform 3
    """))
}

test "a ride isn't drawn through the gate of an earlier step" {
  expect_each_step_has_just_its_signs(maps_of_file("""
    station Twice
    floor G
    outside Arcade
    inside West Hall
    inside East Hall
    floor B1
    inside Platform
    inside Lobby
    turnstile West Hall - Arcade
    gate East Hall - Arcade
    stairs East Hall - Lobby
    gate West Hall - Arcade
    passage Lobby - Platform
    stairs Arcade - Platform
    elevator Lift: East Hall - Platform
    journey West Hall -> Platform
    """))
}
