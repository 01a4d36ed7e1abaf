// Reads an SVG back, so that other tests can look at what a passenger sees.
import html
import ./drawing
import ./geometry { Point, Rect }
import ./lettering { Block, Font, Medium }
import ./routes { Leg }
import ./scene { Scene }
import ./signage
import ./symbols { Symbol }
import ./trace { Trace }

pub data Element { tag: html.Tag, text: Text = "", children: List<Element> = [] }

pub fn open(svg: Str) -> Element {
  var unclosed: List<Element> = [Element { tag: html.Tag { name: "" } }]
  for token in html.tokens(svg) {
    if token is :start(tag) { unclosed.push(Element { tag }) }
    if token is :text(text) { unclosed[unclosed.size - 1].text.add(text) }
    if token is :end(_) or (token is :start(tag) and tag.is_self_closing) {
      element = unclosed.pop() else panic("more tags end than start")
      unclosed[unclosed.size - 1].children.push(element)
    }
  }

  [document] = unclosed else panic("a tag doesn't end")
  document.children[0]
}

// A map that has no names.
pub fn bare_map(scene: Scene, route: [Leg]) -> Element {
  signs = signage.for_route(scene, Trace(scene, route))
  open("<svg>{drawing.draw(scene, route, signs).text()}</svg>")
}

pub fn Element.class(self) -> Text { @tag.get("class") else "" }

// The children that have one of these classes, and no other.
pub fn Element.parts(self, classes: [Str]) -> List<Element> {
  @children.filter(child => classes.any(class => class == child.class()))
}

pub fn Element.only(self, class: Str) -> Element {
  [part] = @parts([class]) else panic("there should be one {class}")
  part
}

// Its lines of text, joined up again.
pub fn Element.words(self) -> Text {
  if @tag.name == "text" { return @text }
  @children.map(child => child.words()).filter(words => not words.is_empty()).join(" ")
}

// All the whole numbers in an attribute.
pub fn Element.numbers(self, attribute: Str) -> List<Int> {
  value = @tag.get(attribute) else ""
  value.split_in(separators).filter_map(part => part.to_int())
}

const separators = ascii_set(" ,()")

pub fn Element.number(self, attribute: Str) -> Int { @numbers(attribute)[0] }

pub fn Element.points(self) -> List<Point> {
  @numbers("points").chunks(2).map(pair => Point { x: pair[0], y: pair[1] })
}

// Where it stands, or for a polygon, its middle.
pub fn Element.position(self) -> Point {
  match @tag.name {
    "circle" => Point { x: @number("cx"), y: @number("cy") }
    "text" | "rect" => Point { x: @number("x"), y: @number("y") }
    "polygon" => {
      corners = @points()
      Point { x: corners.sum(at => at.x) / corners.size, y: corners.sum(at => at.y) / corners.size }
    }
    else => Point { x: @numbers("transform")[0], y: @numbers("transform")[1] }
  }
}

// The square that each sign with this symbol covers.
pub fn sign_areas(map: Element, symbol: Symbol) -> List<Rect> {
  map.children
    .filter(sign => sign.parts(["glyph"]).any(glyph => glyph.tag.get("d") == symbol.strokes))
    .map(sign => {
      back = sign.children[0]
      Rect.around(sign.position(), back.number("width"), back.number("height"))
    })
}

// The room that a label's lines of text take up.
pub fn label_area(label: Element, medium: Medium = :screen) -> Rect {
  font = Font.from_name(label.class()) else panic("a label's class is its font")
  block = Block { font, lines: label.children.map(line => line.text), medium }
  first = label.children[0].position()
  left = first.x - match label.tag.get("text-anchor") else "" {
    "middle" => block.width() / 2
    "end" => block.width()
    else => 0
  }

  top = first.y - label.number("font-size") * 9 / 10
  Rect { left, top, right: left + block.width(), bottom: top + block.height() }
}
