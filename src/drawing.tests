import ./finished_map { FinishedMap }
import ./picture
import ./samples { rough_scene }
import ./usual_signs

const no_signs = Signage { behind: [], in_front: [] }

test "each leg is traced, and numbered at the place that it reaches" (seed: u32) {
  station = samples.random_station(seed)
  scene = rough_scene(station)
  route = routes.find(station, station.journeys[0], :main) else []
  svg = draw(scene, route, no_signs).into_text()
  expect svg.count("class='plate'") == station.floors.size
  expect svg.count("class='tile ") == station.places.size
  expect svg.count("class='route'") == route.size and svg.count("class='number'") == route.size
  expect svg.count("class='arrow'") == route.size
  for index, leg in route {
    expect svg.contains(polyline("route", scene.path(leg)).text())
    expect svg.contains(symbols.number_badge(scene.places[leg.to], index + 1).text())
  }
}

fn drawn_station(seed: u32) -> (Scene, FinishedMap) {
  station = samples.random_station(seed, max_places: 12)
  scene = rough_scene(station)
  (scene, FinishedMap.without_names(scene, []))
}

// This carries what scene.tests finds of corridors and tiles over to the picture.
test "the corridors and tiles that are drawn are the scene's, and no others" (seed: u32) {
  (scene, map) = drawn_station(seed)
  corridors = scene.arms.join([]).map(arm => arm.path).filter(path => path.size > 1)
  tiles = scene.places.map(center => view.slanted_rectangle(center, tile_width, tile_depth))
  expect shapes(map, ["kerb"]) == in_order(corridors)
  expect shapes(map, ["corridor inside", "corridor outside"]) == in_order(corridors)
  expect shapes(map, ["tile inside", "tile outside"]) == in_order(tiles)
}

fn shapes(map: FinishedMap, classes: [Str]) -> List<Text> {
  in_order(map.parts(classes).map(shape => shape.points()))
}

fn in_order(paths: [List<Point>]) -> List<Text> { paths.map(path => "{path}").sorted() }

test "a shaft stands alone at one spot on each plate, from its top stop to its bottom one" (
  seed: u32,
) {
  (scene, map) = drawn_station(seed)
  plate_tops = map.plates().map(corners => corners[3].y)
  var standing = scene.places
  for id, link in scene.station.links {
    if link.kind is not :elevator { continue }
    floors = link.stops.map(stop => scene.station.places[stop].floor).sorted()
    outlines =
      map.parts([if link.is_closed { "closed" } else { "shaft" }]).map(part => part.points())
    for floor in floors[0]..=floors[floors.size - 1] {
      spot = scene.arms[id][0].end().moved(0, plate_tops[floor] - plate_tops[floors[0]])
      expect outlines.has(view.slanted_rectangle(spot, shaft_width, shaft_width / 2))
      expect not standing.has(spot)
      standing.push(spot)
    }
  }
}

test "a link is drawn as closed exactly when it is, and has its signs" (seed: u32) {
  (scene, map) = drawn_station(seed)
  for id, link in scene.station.links {
    shown = usual_signs.of_link(scene, id)
    expect shown.any(sign => sign.symbol is :closed) == link.is_closed

    // A "Closed" sign may have moved, and signage.tests checks where to.
    for sign in shown.filter(sign => sign.symbol is not :closed) {
      expect map.signs_with(sign.symbol).any(painted => painted.area.center() == sign.at)
    }
  }

  flights = scene.station.links.filter(link => {
    link.kind is :stairs | :escalator
      and scene.station.floor_of(link.stops[0]) != scene.station.floor_of(link.stops[1])
  })

  for kind in ["stairs", "escalator"] {
    expect map.parts([kind]).count(part => part.tag.name == "polygon")
      == flights.count(link => link.kind.name == kind and not link.is_closed)
  }
}

test "on a later page, the numbers go on from the page before, at a size for paper" {
  station = samples.example()
  scene = rough_scene(station)
  route = routes.find(station, station.journeys[0], :main) else []
  map = picture.open(
    "<svg>{draw(scene, route, no_signs, steps_before: 98, medium: :paper(28)).text()}</svg>"
  )
  expect map.parts(["number"]).map(number => number.text) == ["99", "100", "101"]
  expect map.parts(["number"]).all(number => number.number("font-size") == 28)
  expect map.parts(["badge"]).map(badge => badge.number("r")) == [21, 21, 28, 28]
}
