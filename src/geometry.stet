// Shapes in whole pixels, with y growing downward.

pub data Point { x: Int, y: Int }

pub fn Point.moved(self, right: Int, down: Int) -> Point { Point { x: @x + right, y: @y + down } }

// The point that's `part` out of `whole` of the way to `goal`.
pub fn Point.toward(self, goal: Point, part: Int, whole: Int) -> Point {
  @moved((goal.x - @x) * part / whole, (goal.y - @y) * part / whole)
}

pub fn Point.distance_to(self, other: Point) -> Int { Segment { from: self, to: other }.length() }

// One of 16 ways to go from a point, to the edge of a square that reaches 2 from it.
pub data Side { right: Int, down: Int }

pub fn all_sides() -> List<Side> {
  square = List.filled_by(25, at => Side { right: at % 5 - 2, down: at / 5 - 2 })
  square.filter(side => side.right.abs() == 2 or side.down.abs() == 2)
}

pub data Rect { left: Int, top: Int, right: Int, bottom: Int }

pub fn Rect.around(center: Point, width: Int, height: Int) -> Rect {
  corner = center.moved(-width / 2, -height / 2)
  Rect { left: corner.x, top: corner.y, right: corner.x + width, bottom: corner.y + height }
}

pub fn Rect.meets(self, other: Rect) -> Bool {
  @top <= other.bottom and other.top <= @bottom and @left <= other.right and other.left <= @right
}

pub fn Rect.has(self, point: Point) -> Bool {
  @left <= point.x <= @right and @top <= point.y <= @bottom
}

pub fn Rect.width(self) -> Int { @right - @left }

pub fn Rect.height(self) -> Int { @bottom - @top }

pub fn Rect.center(self) -> Point { Point { x: (@left + @right) / 2, y: (@top + @bottom) / 2 } }

pub fn Rect.nearest_to(self, point: Point) -> Point {
  Point { x: point.x.clamp(@left, @right), y: point.y.clamp(@top, @bottom) }
}

pub fn Rect.moved(self, right: Int, down: Int) -> Rect {
  Rect { left: @left + right, top: @top + down, right: @right + right, bottom: @bottom + down }
}

pub fn Rect.grown(self, margin: Int) -> Rect {
  Rect {
    left: @left - margin,
    top: @top - margin,
    right: @right + margin,
    bottom: @bottom + margin,
  }
}

pub fn Rect.including(self, other: Rect) -> Rect {
  Rect {
    left: min(@left, other.left),
    top: min(@top, other.top),
    right: max(@right, other.right),
    bottom: max(@bottom, other.bottom),
  }
}

pub fn Rect.shared_area(self, other: Rect) -> Int {
  if not @meets(other) { return 0 }
  width = min(@right, other.right) - max(@left, other.left)
  width * (min(@bottom, other.bottom) - max(@top, other.top))
}

pub data Segment { from: Point, to: Point }

pub fn segments(path: [Point]) -> List<Segment> {
  require not path.is_empty()

  List.filled_by(path.size - 1, at => Segment { from: path[at], to: path[at + 1] })
}

pub fn Segment.length(self) -> Int {
  ((@to.x - @from.x).pow(2) + (@to.y - @from.y).pow(2)).isqrt()
}

// Both ends of each segment, and points between them that are about `spacing` apart.
pub fn points_along(line: [Segment], spacing: Int) -> List<Point> {
  line.flat_map(part => {
    count = max(part.length().ceil_div(spacing), 1)
    List.filled_by(count + 1, at => part.from.toward(part.to, at, count))
  })
}

// Whether a line comes this close to a point, both across and down.
pub fn comes_within(line: [Segment], point: Point, reach: Int) -> Bool {
  line.any(part => part.meets(Rect.around(point, 2 * reach, 2 * reach)))
}

// The part that lies in a rectangle, to the nearest pixel.
pub fn Segment.cut_to(self, rect: Rect) -> Segment? {
  var from = @from, to = @to
  for edge in 0..4 {
    (a, b) = (rect.insets(from)[edge], rect.insets(to)[edge])
    if a < 0 and b < 0 { return none }
    if a < 0 { from = from.toward(to, -a, b - a) }
    if b < 0 { to = to.toward(from, -b, a - b) }
  }

  Segment { from, to }
}

// How far inside each edge a point is.
fn Rect.insets(self, point: Point) -> [Int; 4] {
  [point.x - @left, @right - point.x, point.y - @top, @bottom - point.y]
}

pub fn Segment.bounds(self) -> Rect {
  Rect {
    left: min(@from.x, @to.x),
    top: min(@from.y, @to.y),
    right: max(@from.x, @to.x),
    bottom: max(@from.y, @to.y),
  }
}

// -1 or 1 for the two sides of the segment's line, and 0 on it.
fn Segment.side(self, x: Int, y: Int) -> Int {
  ((@to.x - @from.x) * (y - @from.y) - (@to.y - @from.y) * (x - @from.x)).sign()
}

fn Segment.separates_ends(self, other: Segment) -> Bool {
  @side(other.from.x, other.from.y) * @side(other.to.x, other.to.y) < 0
}

// Segments that only touch don't cross. It's inline for the arrangement's inner loop.
pub inline fn Segment.crosses(self, other: Segment) -> Bool {
  @bounds().meets(other.bounds()) and @separates_ends(other) and other.separates_ends(self)
}

pub fn Segment.meets(self, rect: Rect) -> Bool {
  claim result or @misses(rect) by { one_side_means_missed(self, rect) }

  if not @bounds().meets(rect) { return false }
  upper = @side(rect.left, rect.top) + @side(rect.right, rect.top)
  lower = @side(rect.left, rect.bottom) + @side(rect.right, rect.bottom)
  (upper + lower).abs() < 4
}

// No point of the segment is in the rectangle, even between whole pixels.
pub spec fn Segment.misses(self, rect: Rect) -> Bool {
  opaque
  every a: Size {
    every b: Size { not @has_point_in(rect, a, b) }
  }
}

// It's the point that divides the segment as `b` to `a`, with everything scaled by their sum.
spec fn Segment.has_point_in(self, rect: Rect, a: Int, b: Int) -> Bool {
  a + b > 0
    and (a + b) * rect.left <= a * @from.x + b * @to.x <= (a + b) * rect.right
    and (a + b) * rect.top <= a * @from.y + b * @to.y <= (a + b) * rect.bottom
}

// Both ends are beyond the same edge of the rectangle.
pub spec fn Segment.is_apart_from(self, rect: Rect) -> Bool {
  max(@from.x, @to.x) < rect.left
    or min(@from.x, @to.x) > rect.right
    or max(@from.y, @to.y) < rect.top
    or min(@from.y, @to.y) > rect.bottom
}

pub proof fn apart_means_missed(segment: Segment, rect: Rect) {
  about segment.misses(rect)
  claim if segment.is_apart_from(rect) { segment.misses(rect) }
}

spec fn Segment.turn_to(self, x: Int, y: Int) -> Int {
  (@to.x - @from.x) * (y - @from.y) - (@to.y - @from.y) * (x - @from.x)
}

spec fn Segment.has_on_one_side(self, rect: Rect) -> Bool {
  (a, b) = (@turn_to(rect.left, rect.top), @turn_to(rect.right, rect.top))
  (c, d) = (@turn_to(rect.left, rect.bottom), @turn_to(rect.right, rect.bottom))
  (a > 0 and b > 0 and c > 0 and d > 0) or (a < 0 and b < 0 and c < 0 and d < 0)
}

proof fn one_side_means_missed(segment: Segment, rect: Rect) {
  claim if segment.has_on_one_side(rect) { segment.misses(rect) }

  prove every a: Size {
    every b: Size {
      not (segment.has_on_one_side(rect) and segment.has_point_in(rect, a, b))
    }
  } by {
    corners_surround_point(segment, rect, a, b)
  }
}

// `turn_to` is 0 on the segment, and inside a rectangle it lies between its values at the corners.
proof fn corners_surround_point(segment: Segment, rect: Rect, a: Int, b: Int) {
  claim if segment.has_point_in(rect, a, b) { not segment.has_on_one_side(rect) }

  if segment.has_point_in(rect, a, b) {
    (from, to) = (segment.from, segment.to)
    (dx, dy) = (to.x - from.x, to.y - from.y)
    line_has_both_sides(
      dx,
      dy,
      rect.left - from.x,
      rect.right - from.x,
      rect.top - from.y,
      rect.bottom - from.y,
      b,
      a + b,
    )
  }
}

proof fn line_has_both_sides(
  dx: Int,
  dy: Int,
  left: Int,
  right: Int,
  top: Int,
  bottom: Int,
  part: Int,
  whole: Int,
) {
  require whole > 0,
    whole * left <= part * dx <= whole * right,
    whole * top <= part * dy <= whole * bottom
  claim min(dx * top, dx * bottom) <= max(dy * left, dy * right)
  claim max(dx * top, dx * bottom) >= min(dy * left, dy * right)
}
