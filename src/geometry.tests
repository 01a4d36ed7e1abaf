fn segment(x1: Int, y1: Int, x2: Int, y2: Int) -> Segment {
  Segment { from: Point { x: x1, y: y1 }, to: Point { x: x2, y: y2 } }
}

expect segment(0, 0, 4, 4).crosses(segment(0, 4, 4, 0))
expect not segment(0, 0, 4, 4).crosses(segment(4, 4, 8, 0))
expect not segment(0, 0, 4, 4).crosses(segment(3, 0, 4, 2))

const square = Rect.around(Point { x: 0, y: 0 }, 10, 10)

expect segment(-9, 0, 9, 1).meets(square)
expect segment(0, 10, 10, 0).meets(square)
expect not segment(0, 11, 11, 0).meets(square)
expect not segment(6, 0, 9, 0).meets(square)

test "a segment is cut to the part that's in a rectangle" {
  rect = Rect { left: 0, top: 0, right: 10, bottom: 10 }
  slope = Segment { from: Point { x: -10, y: 0 }, to: Point { x: 20, y: 15 } }
  expect slope.cut_to(rect) == Segment { from: Point { x: 0, y: 5 }, to: Point { x: 10, y: 10 } }
  expect slope.cut_to(rect.grown(20)) == slope
  expect slope.cut_to(Rect { ..rect, bottom: 4 }) is none
}
