import ./samples

// A barely arranged station has many more obstacles than a finished one.
fn rough_scene(seed: u32) -> Scene {
  station = samples.random_station(seed, max_places: 10)
  Scene(station, layout.arrange(station, swaps_per_piece: 1))
}

test "an elevator's landings are in one upright line, a whole number of plates apart" (seed: u32) {
  scene = rough_scene(seed)
  pitch = scene.view.on_page(Point { x: 0, y: 0 }, 1).y
  for id, link in scene.station.links {
    if link.kind is not :elevator { continue }
    on_top_plate =
      scene.arms[id].map(arm => arm.end().moved(0, -pitch * scene.station.floor_of(arm.stop)))
    expect on_top_plate.size == link.stops.size
    expect on_top_plate.all(point => point == on_top_plate[0])
  }
}

fn is_on_tile(point: Point, center: Point) -> Bool {
  down = point.y - center.y
  down.abs() < tile_depth / 2 and (point.x - center.x + down * 3 / 4).abs() < tile_width / 2
}

test "no corridor runs over a place that it doesn't lead to" (seed: u32) {
  scene = rough_scene(seed)
  for id, link in scene.station.links {
    parts = scene.arms[id].flat_map(arm => geometry.segments(arm.path))
    points = parts.flat_map(part => List.filled_by(41, at => part.from.toward(part.to, at, 40)))
    for place, center in scene.places {
      expect link.stops.has(place) or not points.any(point => is_on_tile(point, center))
    }
  }
}

test "a leg's path joins its places, and is the same in both directions" (seed: u32) {
  scene = rough_scene(seed)
  for id, link in scene.station.links {
    (from, to) = (link.stops[0], link.stops[1])
    path = scene.path(Leg { link: id, from, to })
    expect path.first() == scene.places[from] and path.last() == scene.places[to]
    expect path.reversed() == scene.path(Leg { link: id, from: to, to: from })
  }
}
