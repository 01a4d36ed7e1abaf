// The one way that tests read a finished map, whether it's a handout's or a page's. All that it
// says of the route and the signs comes from the SVG, and none from the code that placed them.
import ./drawing
import ./geometry { Point, Rect, Segment }
import ./lettering { Block, Font, Medium }
import ./picture { Element }
import ./routes { Leg }
import ./scene { Scene }
import ./signage
import ./symbols { Symbol }
import ./trace { Trace }

pub data FinishedMap { element: Element }

// The one that's in a handout's column or a page's body.
pub fn FinishedMap.inside(parent: Element) -> FinishedMap {
  FinishedMap { element: parent.only("map") }
}

pub fn FinishedMap.without_names(scene: Scene, route: [Leg]) -> FinishedMap {
  signs = signage.for_route(scene, Trace(scene, route))
  FinishedMap { element: picture.open("<svg>{drawing.draw(scene, route, signs).text()}</svg>") }
}

pub fn FinishedMap.parts(self, classes: [Str]) -> List<Element> { @element.parts(classes) }

// The corners of each plate, from the top one down.
pub fn FinishedMap.plates(self) -> List<List<Point>> {
  @parts(["plate"]).map(plate => plate.points()).sorted_by(corners => corners[0].y)
}

// The dotted line of each step, which is always painted whole and in order.
pub fn FinishedMap.step_paths(self) -> List<List<Point>> {
  @parts(["route-behind"]).map(line => line.points())
}

pub fn FinishedMap.step_lines(self) -> List<List<Segment>> {
  @step_paths().map(path => geometry.segments(path))
}

pub fn FinishedMap.route_line(self) -> List<Segment> { @step_lines().join([]) }

// The thin lines of both signs and names.
pub fn FinishedMap.leaders(self) -> List<Segment> {
  @parts(["leader"]).flat_map(leader => geometry.segments(leader.points()))
}

// A sign, and the square that it covers.
pub data Painted { symbol: Symbol, area: Rect }

pub fn FinishedMap.signs(self) -> List<Painted> {
  @element.children.filter_map(part => part.symbol().map(symbol => {
    back = part.children[0]
    Painted {
      symbol,
      area: Rect.around(part.position(), back.number("width"), back.number("height")),
    }
  }))
}

pub fn FinishedMap.signs_with(self, symbol: Symbol) -> List<Painted> {
  @signs().filter(sign => sign.symbol == symbol)
}

pub fn runs_through(line: [Segment], area: Rect) -> Bool { line.any(part => part.meets(area)) }

pub fn FinishedMap.signs_on(self, line: [Segment]) -> List<Painted> {
  @signs().filter(sign => runs_through(line, sign.area))
}

pub fn FinishedMap.signs_passed(self) -> List<Painted> { @signs_on(@route_line()) }

// The line runs through just these signs, in any order.
pub fn FinishedMap.expect_signs_on(self, line: [Segment], expected: [Symbol]) {
  expect @signs_on(line).map(sign => sign.symbol.name).sorted()
    == expected.map(symbol => symbol.name).sorted()
}

// The room that a name's lines of text take up. Only a page's map is scaled.
pub fn FinishedMap.name_area(self, name: Element) -> Rect {
  is_page = (@element.tag.get("transform") else "").contains("scale")
  medium: Medium = if is_page { :paper(name.number("font-size")) } else { :screen }
  font = Font.from_name(name.class()) else panic("a name's class is its font")
  block = Block { font, lines: name.children.map(line => line.text), medium }
  first = name.children[0].position()
  left = first.x - match name.tag.get("text-anchor") else "" {
    "middle" => block.width() / 2
    "end" => block.width()
    else => 0
  }

  top = first.y - name.number("font-size") * 9 / 10
  Rect { left, top, right: left + block.width(), bottom: top + block.height() }
}
