import ./finished_map { FinishedMap }
import ./routes
import ./samples { rough_scene }
import ./station_file
import ./usual_signs
import ./view { plate_gap }

type Case { whole: Scene, legs: List<Leg>, excerpt: Excerpt }

fn cases_of(station: Station, border: Size = 0) -> List<Case> {
  whole = rough_scene(station)
  paging.booklet(station, station.journeys[0], :main).pages.map(page => {
    Case { whole, legs: page.legs, excerpt: Excerpt(whole, page.legs, border, plate_gap + 9) }
  })
}

fn cases(seed: u32) -> List<Case> { cases_of(samples.winding_station(seed), border: seed % 2) }

// Where a point lies on its plate, measured from the page's start.
fn offset(scene: Scene, route: [Leg], point: Point, level_with: PlaceId) -> Point {
  pitch = scene.view.floor_pitch()
  start = scene.places[route[0].from]
  floors_down = scene.station.floor_of(level_with) - scene.station.floor_of(route[0].from)
  point.moved(-start.x, -start.y - floors_down * pitch)
}

// Each place and each arm, by its names, with where it lies.
fn inventory(scene: Scene, route: [Leg]) -> List<Text> {
  station = scene.station
  var items = List<Text>()
  for id, place in station.places {
    at = offset(scene, route, scene.places[id], id)
    items.push("{place.name} {station.floors[place.floor].name} {place.is_inside} {at}")
  }

  for id, link in station.links {
    for arm in scene.arms[id] {
      path = arm.path.map(point => offset(scene, route, point, arm.stop))
      stop = station.places[arm.stop].name
      items.push("{link.kind} {link.name else ""} {link.is_closed} {stop} {arm.has_gate} {path}")
    }
  }

  items
}

fn expect_nothing_moved(seed: u32) {
  for Case { whole, legs, excerpt } in cases(seed) {
    all = inventory(whole, legs)
    for item in inventory(excerpt.scene, excerpt.route) { expect all.has(item) }
  }
}

test "places, shafts, corridors and gates stay where the whole map has them" (seed: u32) {
  expect_nothing_moved(seed)
}

test "a corridor in front of the crop stays where the whole map has it" {
  expect_nothing_moved(7864400)
}

test "an excerpt has just its steps' floors, in order, and the others between them are skipped" (
  seed: u32,
) {
  for Case { whole, legs, excerpt } in cases(seed) {
    visited =
      legs.flat_map(leg => [leg.from, leg.to].map(end => whole.station.floor_of(end))).sorted()
    spanned = whole.station.floors[visited[0]..visited[visited.size - 1] + 1]
    shown = excerpt.scene.station.floors
    expect shown.size == Set.of(visited).size

    var in_order: List<Floor> = [shown[0]]
    for at, skipped in skipped_floors(whole.station, legs) { in_order += skipped + [shown[at + 1]] }
    expect in_order == spanned
  }
}

test "an elevator's gate doesn't move when only one stop on each side is shown" {
  [Case { excerpt, .. }] = cases_of(station_file.parse("""
    station S
    floor G
      outside Street
    floor B1
      inside Hall
    floor B2
      inside Platform
    elevator Street - Hall - Platform
    journey Street -> Platform
    """))
    else panic("one page")
  gates = usual_signs.of_link(excerpt.scene, 0).filter(sign => sign.symbol is :gate)
  expect gates.map(gate => gate.at.y < excerpt.scene.view.plate_depth()) == [true]
}

test "a crop leaves every step whole on the plates, and draws nothing off them" (seed: u32) {
  for Case { excerpt: Excerpt { scene, route }, .. } in cases(seed) {
    for leg in route {
      for end in [leg.from, leg.to] {
        expect scene.outward_path(leg.link, end).all(point => {
          [-7, 7].all(
            by => scene.shows(point.moved(by, 0), end) and scene.shows(point.moved(0, by), end)
          )
        })
      }
    }

    map = FinishedMap.without_names(scene, route)
    plates = List.filled_by(scene.station.floors.size, floor => FloorId(floor))
    for part in map.parts(["kerb", "tile inside", "tile outside"]) {
      expect plates.any(floor => part.points().all(point => scene.view.is_on_plate(point, floor)))
    }
  }
}

test "a corridor that leads out of the crop runs to the plate's edge" {
  // With no swaps, A and B are in the first column, and C is beside A.
  station = station_file.parse(
    "station S\nfloor G\ninside A\ninside B\ninside C\npassage A - B\npassage A - C\njourney A -> B"
  )
  whole = Scene.arranged(station, swaps_per_piece: 0)
  Excerpt { scene, route } = Excerpt(whole, [Leg { link: 0, from: 0, to: 1 }], 0, plate_gap)
  map = FinishedMap.without_names(scene, route)
  expect scene.view.columns == 1 and map.parts(["tile inside"]).size == 2
  expect map.parts(["kerb"])
    .any(kerb => kerb.points() == [scene.places[0], scene.places[0].moved(cell_width / 2, 0)])
}
