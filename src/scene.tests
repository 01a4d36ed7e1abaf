import ./samples { rough_scene }
import ./station { Floor, Place }

test "an elevator's landings are in one upright line, a whole number of plates apart" (seed: u32) {
  scene = rough_scene(samples.random_station(seed, max_places: 10))
  pitch = scene.view.on_page(Point { x: 0, y: 0 }, 1).y
  for id, link in scene.station.links {
    if link.kind is not :elevator { continue }
    on_top_plate =
      scene.arms[id].map(arm => arm.end().moved(0, -pitch * scene.station.floor_of(arm.stop)))
    expect on_top_plate.size == link.stops.size
    expect on_top_plate.all(point => point == on_top_plate[0])
  }
}

const style: [u8] = embed "style.html"

// How wide a class of line is painted.
fn stroke_width(class: Str) -> F64 {
  rule = (style.utf8_lossy().cut_text(".{class} \{").1 else "").cut('}').0
  (rule.cut_text("stroke-width: ").1 else "").cut(';').0.to_float() else panic("no stroke width")
}

fn distance(point: Point, line: Segment) -> F64 {
  (dx, dy) = (F64(line.to.x - line.from.x), F64(line.to.y - line.from.y))
  (x, y) = (F64(point.x - line.from.x), F64(point.y - line.from.y))
  along = if line.from == line.to {
    0.0
  } else {
    ((x * dx + y * dy) / (dx * dx + dy * dy)).clamp(0.0, 1.0)
  }

  (x - along * dx).hypot(y - along * dy)
}

// Whether a line comes within `reach` of a polygon's outline, or crosses it.
fn comes_near(line: Segment, corners: [Point], reach: F64) -> Bool {
  geometry.segments(corners + [corners[0]]).any(edge => {
    line.crosses(edge)
      or distance(edge.from, line) < reach
      or distance(line.from, edge) < reach
      or distance(line.to, edge) < reach
  })
}

// The links and places whose paint touches on the page, though the link doesn't lead to the place.
// A corridor begins on a tile of its own, so it can't be on another without coming near its
// outline.
fn overlaps(scene: Scene) -> List<(LinkId, PlaceId)> {
  reach = (stroke_width("kerb") + stroke_width("tile")) / 2.0
  var found = List<(LinkId, PlaceId)>()
  for place, center in scene.places {
    tile = view.slanted_rectangle(center, tile_width, tile_depth)
    for id, link in scene.station.links {
      if link.stops.has(place) { continue }
      parts = scene.arms[id].flat_map(arm => geometry.segments(arm.path))
      if parts.any(part => comes_near(part, tile, reach)) { found.push((id, place)) }
    }
  }

  found
}

fn random_overlaps(seed: u32, max_places: Int, swaps_per_piece: Int) -> List<(LinkId, PlaceId)> {
  station = samples.random_station(seed, max_places)
  overlaps(Scene.arranged(station, swaps_per_piece))
}

test "no part of a corridor's width touches a place that it doesn't lead to" (seed: u32) {
  expect random_overlaps(seed, max_places: 10, swaps_per_piece: each(0, 1)) == []
}

test "in a large station, no corridor touches a place that it doesn't lead to" (seed: u32) {
  expect random_overlaps(seed, max_places: 80, swaps_per_piece: Int(seed % 2)) == []
}

// Here two corridors once clipped the corners of places, though their center lines were clear.
expect random_overlaps(1030, max_places: 10, swaps_per_piece: 0) == []

test "a leg's path joins its places, and is the same in both directions" (seed: u32) {
  scene = rough_scene(samples.random_station(seed, max_places: 10))
  for id, link in scene.station.links {
    (from, to) = (link.stops[0], link.stops[1])
    path = scene.path(Leg { link: id, from, to })
    expect path.first() == scene.places[from] and path.last() == scene.places[to]
    expect path.reversed() == scene.path(Leg { link: id, from: to, to: from })
  }
}

// With no swaps, the places fill their floor's cells in order, with no space between them.
fn packed_floor(place_count: Int, links: [Link]) -> Scene {
  places = List.filled_by(place_count, id => Place { name: "P{id}", floor: 0, is_inside: true })
  station = Station { name: "S", floors: [Floor { name: "G" }], places, links: copy links }
  Scene.arranged(station, swaps_per_piece: 0)
}

test "on a packed floor, a bank of passages between any two places keeps clear of the rest" {
  lanes = each(1, 2, 3, 5, 12, 40)
  for from in 0..16 {
    for to in 0..from {
      passage = Link { kind: :passage, stops: [from, to] }
      scene = packed_floor(16, List.filled(lanes, passage))
      expect overlaps(scene) == []
      expect overhangs(scene) == []
    }
  }
}

test "a detour round a place in the front row stays on the plate" {
  scene = packed_floor(9, List.filled(2, Link { kind: :passage, stops: [2, 8] }))
  front_edge = scene.view.grid_corner(0, scene.view.rows, 0).y
  expect scene.arms.join([]).all(arm => arm.path.all(point => point.y < front_edge))
}

// The links whose paint reaches the edge of a plate. A corridor begins on a tile, so it can't leave
// its plate without doing that.
fn overhangs(scene: Scene) -> List<LinkId> {
  (columns, rows) = (scene.view.columns, scene.view.rows)
  corners: List<(Int, Int)> = [(0, 0), (columns, 0), (columns, rows), (0, rows)]
  reach = stroke_width("kerb") / 2.0
  var found = List<LinkId>()
  for id, arms in scene.arms {
    for arm in arms {
      floor = scene.station.floor_of(arm.stop)
      plate = corners.map(((column, row)) => scene.view.grid_corner(column, row, floor))
      if geometry.segments(arm.path).any(part => comes_near(part, plate, reach)) { found.push(id) }
    }
  }

  found
}

test "the whole width of every corridor lies on its plate" (seed: u32) {
  station = samples.random_station(seed, max_places: each(10, 40))
  expect overhangs(Scene.arranged(station, swaps_per_piece: each(0, 1))) == []
}
