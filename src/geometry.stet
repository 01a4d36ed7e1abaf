// Shapes in whole pixels, with y growing downward.

pub data Point { x: Int, y: Int }

pub fn Point.moved(self, right: Int, down: Int) -> Point { Point { x: @x + right, y: @y + down } }

// The point that's `part` out of `whole` of the way to `goal`.
pub fn Point.toward(self, goal: Point, part: Int, whole: Int) -> Point {
  @moved((goal.x - @x) * part / whole, (goal.y - @y) * part / whole)
}

pub data Rect { left: Int, top: Int, right: Int, bottom: Int }

pub fn Rect.around(center: Point, width: Int, height: Int) -> Rect {
  corner = center.moved(-width / 2, -height / 2)
  Rect { left: corner.x, top: corner.y, right: corner.x + width, bottom: corner.y + height }
}

pub fn Rect.meets(self, other: Rect) -> Bool {
  @top <= other.bottom and other.top <= @bottom and @left <= other.right and other.left <= @right
}

pub fn Rect.width(self) -> Int { @right - @left }

pub fn Rect.height(self) -> Int { @bottom - @top }

pub fn Rect.center(self) -> Point { Point { x: (@left + @right) / 2, y: (@top + @bottom) / 2 } }

pub fn Rect.grown(self, margin: Int) -> Rect {
  Rect {
    left: @left - margin,
    top: @top - margin,
    right: @right + margin,
    bottom: @bottom + margin,
  }
}

pub fn Rect.including(self, other: Rect) -> Rect {
  Rect {
    left: min(@left, other.left),
    top: min(@top, other.top),
    right: max(@right, other.right),
    bottom: max(@bottom, other.bottom),
  }
}

pub fn Rect.shared_area(self, other: Rect) -> Int {
  if not @meets(other) { return 0 }
  width = min(@right, other.right) - max(@left, other.left)
  width * (min(@bottom, other.bottom) - max(@top, other.top))
}

pub data Segment { from: Point, to: Point }

pub fn segments(path: [Point]) -> List<Segment> {
  require not path.is_empty()

  List.filled_by(path.size - 1, at => Segment { from: path[at], to: path[at + 1] })
}

pub fn Segment.length(self) -> Int {
  ((@to.x - @from.x).pow(2) + (@to.y - @from.y).pow(2)).isqrt()
}

fn Segment.bounds(self) -> Rect {
  Rect {
    left: min(@from.x, @to.x),
    top: min(@from.y, @to.y),
    right: max(@from.x, @to.x),
    bottom: max(@from.y, @to.y),
  }
}

// -1 or 1 for the two sides of the segment's line, and 0 on it.
fn Segment.side(self, x: Int, y: Int) -> Int {
  ((@to.x - @from.x) * (y - @from.y) - (@to.y - @from.y) * (x - @from.x)).sign()
}

fn Segment.separates_ends(self, other: Segment) -> Bool {
  @side(other.from.x, other.from.y) * @side(other.to.x, other.to.y) < 0
}

// Segments that only touch don't cross.
pub fn Segment.crosses(self, other: Segment) -> Bool {
  @bounds().meets(other.bounds()) and @separates_ends(other) and other.separates_ends(self)
}

pub fn Segment.meets(self, rect: Rect) -> Bool {
  if not @bounds().meets(rect) { return false }
  upper = @side(rect.left, rect.top) + @side(rect.right, rect.top)
  lower = @side(rect.left, rect.bottom) + @side(rect.right, rect.bottom)
  (upper + lower).abs() < 4
}
