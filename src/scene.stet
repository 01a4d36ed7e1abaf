// Where each place and link of an arranged station lies on the page.
import ./geometry { Point, Rect, Segment }
import ./grid { Cell, Piece }
import ./layout { Layout, usual_swaps_per_piece }
import ./routes { Leg }
import ./station { FloorId, Link, LinkId, PlaceId, Station }
import ./view { View, cell_depth, cell_width, center_on_plan, tile_depth, tile_width }

// A link has an arm for each stop, which runs along that stop's floor. The arms of a level link
// meet at its symbol. Other arms end where the flight or the shaft leaves the floor.
pub data Arm { stop: PlaceId, path: List<Point>, has_gate: Bool = false } where not path.is_empty()

pub fn Arm.end(self) -> Point { @path[@path.size - 1] }

pub data Scene {
  station: Station,
  view: View,
  places: List<Point>,
  arms: List<List<Arm>>,  // for each link, from the top floor down
}

pub fn Scene.new(station: Station, layout: Layout) -> Scene {
  // An elevator has a landing for each stop, and all are at the same spot on their plates.
  claim result.arms.size == station.links.size
  claim every id, link in station.links {
    if link.kind is :elevator { are_landings(station, result.view, link, result.arms[id]) }
  }

  plan = Plan.new(station, layout)
  places = List.filled_by(station.places.size, id => plan.on_page(plan.center(id), id))
  arms = List.filled_by(station.links.size, id => plan.arms_on_page(id))
  Scene { station, view: plan.view, places, arms }
}

pub fn Scene.arranged(station: Station, swaps_per_piece: Int = usual_swaps_per_piece) -> Scene {
  Scene(station, layout.arrange(station, swaps_per_piece))
}

spec fn are_landings(station: Station, view: View, elevator: Link, arms: [Arm]) -> Bool {
  (every stop in elevator.stops {
    any arm in arms { arm.stop == stop }
  })
    and every a in arms {
      every b in arms {
        end_on_plate(station, view, a) == end_on_plate(station, view, b)
      }
    }
}

// Where an arm would end if its plate were the top one.
spec fn end_on_plate(station: Station, view: View, arm: Arm) -> (Int, Int) {
  floor = station.places.get(arm.stop)?.floor else 0
  (arm.end().x, arm.end().y - floor * (view.rows * cell_depth + view.gap))
}

// From the middle of one place to the middle of the next.
pub fn Scene.path(self, leg: Leg) -> List<Point> {
  var path = @outward_path(leg.link, leg.from) + @outward_path(leg.link, leg.to).reversed()
  path.dedup()
  path
}

// From the middle of a place to the end of its arm.
pub fn Scene.outward_path(self, link: LinkId, stop: PlaceId) -> List<Point> {
  arm = @arms[link].first_where(each => each.stop == stop)
    else panic("a leg joins its link's stops")
  [@places[stop]] + arm.path
}

// A cropped scene has places and corridors that lie off its plates, and those aren't drawn.
pub fn Scene.shows(self, point: Point, level_with: PlaceId) -> Bool {
  @view.is_on_plate(point, @station.floor_of(level_with))
}

pub fn Scene.shows_place(self, place: PlaceId) -> Bool { @shows(@places[place], place) }

pub fn Scene.shown_places(self) -> List<PlaceId> {
  List.filled_by(@places.size, id => PlaceId(id)).filter(id => @shows_place(id))
}

pub fn Scene.plates_area(self) -> Rect {
  Rect {
    left: 0,
    top: 0,
    right: @view.grid_corner(@view.columns, 0, 0).x,
    bottom: @view.grid_corner(0, @view.rows, @station.floors.size - 1).y,
  }
}

pub fn Scene.corridor(self, arm: Arm) -> List<List<Point>> {
  @view.parts_on_plate(arm.path, @station.floor_of(arm.stop))
}

// The center lines of a link's corridors.
pub fn Scene.corridors(self, link: LinkId) -> List<Segment> {
  @arms[link].flat_map(arm => @corridor(arm)).flat_map(path => geometry.segments(path))
}

// The center line of its flight or shaft. For a level link, that's just a point.
pub fn Scene.rise(self, link: LinkId) -> List<Segment> {
  geometry.segments(@arms[link].map(arm => arm.end()))
}

pub fn Scene.lines(self, link: LinkId) -> List<Segment> { @corridors(link) + @rise(link) }

// The station as seen from above. Its plates cover just the cells that are used, from `origin` on.
type Plan { station: read Station, layout: read Layout, origin: Cell, view: View }

fn Plan.new(station: Station, layout: Layout) -> Plan {
  columns = layout.grid.pieces.map(piece => piece.cell.column).sorted()
  rows = layout.grid.pieces.map(piece => piece.cell.row).sorted()
  view = View {
    columns: columns[columns.size - 1] - columns[0] + 1,
    rows: rows[rows.size - 1] - rows[0] + 1,
  }

  plan = Plan { station, layout, origin: Cell { column: columns[0], row: rows[0] }, view }
  Plan { ..plan, view: plan.view_with_detours() }
}

// A detour may pass in front of the front row or right of the last column, and needs floor there.
fn Plan.view_with_detours(self) -> View {
  var columns = @view.columns, rows = @view.rows
  for id in 0..@station.links.size {
    for point in @arms(id).flat_map(arm => arm.path) {
      columns = max(columns, (point.x + margin_across).ceil_div(cell_width) - @origin.column)
      rows = max(rows, (point.y + margin_deep).ceil_div(cell_depth) - @origin.row)
    }
  }

  View { columns, rows }
}

fn Plan.center(self, place: PlaceId) -> Point { center_on_plan(@layout.place_cell(place)) }

fn Plan.on_page(self, point: Point, level_with: PlaceId) -> Point {
  on_plate = point.moved(-@origin.column * cell_width, -@origin.row * cell_depth)
  @view.on_page(on_plate, @station.floor_of(level_with))
}

fn Plan.arms_on_page(self, id: LinkId) -> List<Arm> {
  claim if @station.links[id].kind is :elevator {
    are_landings(@station, @view, @station.links[id], result)
  }

  @arms(id)
    .map(arm => Arm {
      stop: arm.stop,
      path: arm.path.map(point => @on_page(point, arm.stop)),
      has_gate: @station.has_gate_at(@station.links[id], arm.stop),
    })
    .sorted_by(arm => @station.floor_of(arm.stop))
}

fn Plan.arms(self, id: LinkId) -> List<Arm> {
  claim if @station.links[id].kind is :elevator {
    result.map(arm => arm.stop) == @station.links[id].stops
      and every arm in result { arm.end() == center_on_plan(@layout.shaft_cell(id)) }
  }

  link = @station.links[id]
  if link.kind is :elevator {
    shaft = @layout.shaft_cell(id)
    return link.stops.map(stop => Arm {
      stop,
      path: @corridor(@station.floor_of(stop), @layout.place_cell(stop), shaft, Lane {}),
    })
  }

  lane = Lane.of(@station.links, id)
  (top, bottom) = @station.floor_span(link)
  if top != bottom {
    return link.stops.map(stop => Arm {
      stop,
      path: [@center(stop).moved(lane.offset(tile_width), 0)],
    })
  }

  ends = link.stops.sorted()
  path = @corridor(top, @layout.place_cell(ends[0]), @layout.place_cell(ends[1]), lane)
  half = path.size / 2
  middle = lane.symbol_position(path[half - 1], path[half])
  [
    Arm { stop: ends[0], path: path[..half] + [middle] },
    Arm { stop: ends[1], path: path[half..].reversed() + [middle] },
  ]
}

// Links between the same two places lie side by side.
type Lane { index: Int = 0, count: Int = 1 }

fn Lane.of(links: [Link], id: LinkId) -> Lane {
  Lane {
    index: links[..id].count(other => is_beside(other, links[id])),
    count: links.count(other => is_beside(other, links[id])),
  }
}

fn is_beside(other: Link, link: Link) -> Bool {
  other.kind is not :elevator and other.stops.all(stop => link.stops.has(stop))
}

fn Lane.offset(self, room: Int) -> Int { (2 * @index + 1 - @count) * room / (2 * @count) }

// Lanes that run across the page are too close for their symbols, so those are staggered.
fn Lane.symbol_position(self, from: Point, to: Point) -> Point {
  if from.y == to.y { from.toward(to, @index + 2, @count + 3) } else { from.toward(to, 1, 2) }
}

// How far a corridor's center line keeps from a tile. That's half of its painted width, with the
// tile's outline and some rounding. The slant narrows a gap to the side, so that one is wider.
pub const margin_across = 12
pub const margin_deep = 9

fn clearance(cell: Cell) -> Rect {
  Rect.around(center_on_plan(cell), tile_width + 2 * margin_across, tile_depth + 2 * margin_deep)
}

// However many lanes there are, the outermost has to fit in a gutter.
const max_shift_across = (cell_width - tile_width) / 2 - margin_across - 1
const max_shift_deep = (cell_depth - tile_depth) / 2 - margin_deep - 1

// A corridor is straight unless a place or a shaft is in its way.
fn Plan.corridor(self, floor: FloorId, start: Cell, goal: Cell, lane: Lane) -> List<Point> {
  claim if lane.index == 0 and lane.count == 1 { result.last() == center_on_plan(goal) }

  // It keeps clear of every other place and shaft on its floor.
  claim every piece in @layout.grid.pieces {
    if piece.top <= floor <= piece.bottom and piece.cell != start and piece.cell != goal {
      if clearance(piece.cell) returns area { keeps_out_of(area, result) }
    }
  }

  (from, to) = (center_on_plan(start), center_on_plan(goal))
  (right, down) = if from.y == to.y {
    (0, lane.offset(tile_depth).clamp(-max_shift_deep, max_shift_deep))
  } else {
    (lane.offset(tile_width).clamp(-max_shift_across, max_shift_across), 0)
  }

  straight = Segment { from: from.moved(right, down), to: to.moved(right, down) }
  is_blocked = @layout.grid.pieces.any(piece => {
    piece.touches_floors(floor, floor)
      and piece.cell != start
      and piece.cell != goal
      and straight.meets(clearance(piece.cell))
  })

  if not is_blocked { return [straight.from, straight.to] }
  along_gutters(start, goal, right, down)
}

spec fn keeps_out_of(area: Rect, path: [Point]) -> Bool {
  every at in 1..path.size { Segment { from: path[at - 1], to: path[at] }.misses(area) }
}

// Goes between the middles of two cells by the edges of cells, where nothing ever stands. The whole
// way is shifted by `right` and `down`.
fn along_gutters(start: Cell, goal: Cell, right: Int, down: Int) -> List<Point> {
  proved require right.abs() <= max_shift_across and down.abs() <= max_shift_deep
  claim every cell: Cell {
    if cell != start and cell != goal {
      if clearance(cell) returns area { keeps_out_of(area, result) }
    }
  }

  (from, to) = (center_on_plan(start).moved(right, down), center_on_plan(goal).moved(right, down))
  (first, last) = (corner_toward(from, to), corner_toward(to, from))
  if first == last { return [from, first, to] }
  if first.x == last.x or first.y == last.y { return [from, first, last, to] }
  [from, first, Point { x: last.x, y: first.y }, last, to]
}

fn corner_toward(center: Point, goal: Point) -> Point {
  center.moved(
    if goal.x < center.x { -cell_width / 2 } else { cell_width / 2 },
    if goal.y < center.y { -cell_depth / 2 } else { cell_depth / 2 },
  )
}
