// The slanted view. A point is either on a floor's plan, as seen from above, or on the page.
import ./geometry { Point, Rect }
import ./grid { Cell }
import ./station { FloorId }

pub const cell_width = 168
pub const cell_depth = 80

// A place is drawn as a tile in the middle of its cell, which leaves a gutter around it.
pub const tile_width = 76
pub const tile_depth = 32

pub const shaft_width = 26

pub const plate_thickness = 7
pub const plate_gap = 52

// The room between two plates. A page may need more than usual, to name the floors that it skips.
pub type Gap = Int where it >= plate_gap

pub data View { columns: Size, rows: Size, gap: Gap = plate_gap }

pub fn center_on_plan(cell: Cell) -> Point {
  Point { x: cell.column * cell_width + cell_width / 2, y: cell.row * cell_depth + cell_depth / 2 }
}

pub fn View.plate_depth(self) -> Int { @rows * cell_depth }

// How far each plate is drawn below the one above it.
pub fn View.floor_pitch(self) -> Int { @plate_depth() + @gap }

// How far to the right something is drawn for being this much further back.
pub fn lean(depth: Int) -> Int { depth * 3 / 4 }

// This rounds the same way in front of a plate as on it, so that cropping a plate moves nothing.
fn View.lean_at(self, y: Int) -> Int { ((@plate_depth() - y) * 3).floor_div(4) }

pub fn View.on_page(self, on_plan: Point, floor: FloorId) -> Point {
  on_plan.moved(@lean_at(on_plan.y), floor * @floor_pitch())
}

pub fn View.on_plan(self, on_page: Point, floor: FloorId) -> Point {
  claim @on_page(result, floor) == on_page

  y = on_page.y - floor * @floor_pitch()
  Point { x: on_page.x - @lean_at(y), y }
}

fn View.plan_area(self) -> Rect {
  Rect { left: 0, top: 0, right: @columns * cell_width, bottom: @plate_depth() }
}

// A cropped view leaves some of a floor off its plate.
pub fn View.is_on_plate(self, on_page: Point, floor: FloorId) -> Bool {
  @plan_area().has(@on_plan(on_page, floor))
}

pub fn View.parts_on_plate(self, path: [Point], floor: FloorId) -> List<List<Point>> {
  var parts = List<List<Point>>()
  for segment in geometry.segments(path.map(point => @on_plan(point, floor))) {
    kept = segment.cut_to(@plan_area()) else continue
    (from, to) = (@on_page(kept.from, floor), @on_page(kept.to, floor))
    if parts.last()?.last() != from { parts.push([from]) }
    parts[parts.size - 1].push(to)
  }

  parts
}

pub fn View.grid_corner(self, column: Int, row: Int, floor: FloorId) -> Point {
  @on_page(Point { x: column * cell_width, y: row * cell_depth }, floor)
}

// A rectangle that lies on a plate, clockwise from its back left corner.
pub fn slanted_rectangle(on_page: Point, width: Int, depth: Int) -> List<Point> {
  [(-1, -1), (1, -1), (1, 1), (-1, 1)].map(((right, down)) => {
    on_page.moved(right * width / 2 - lean(down * depth / 2), down * depth / 2)
  })
}

// One grid position on any two floors is joined by an upright line.
pub proof fn shafts_are_upright(view: View, point: Point, upper: FloorId, lower: FloorId) {
  claim view.on_page(point, upper).x == view.on_page(point, lower).x
}

// All of a plate is drawn above all of any lower one.
pub proof fn plates_are_apart(view: View, a: Point, b: Point, upper: FloorId, lower: FloorId) {
  require upper < lower, a.y <= view.plate_depth(), b.y >= 0
  claim view.on_page(a, upper).y < view.on_page(b, lower).y
}

test "the back of a plate leans to the right" {
  view = View { columns: 2, rows: 1 }
  expect view.on_page(Point { x: 0, y: 0 }, 0) == Point { x: 60, y: 0 }
  expect view.on_page(Point { x: 0, y: 80 }, 1) == Point { x: 0, y: 212 }
}
