// Reads an SVG back, so that other tests can look at what a passenger sees.
import html
import ./geometry { Point }
import ./symbols { Symbol }

pub data Element { tag: html.Tag, text: Text = "", children: List<Element> = [] }

pub fn open(svg: Str) -> Element {
  var unclosed: List<Element> = [Element { tag: html.Tag { name: "" } }]
  for token in html.tokens(svg) {
    if token is :start(tag) { unclosed.push(Element { tag }) }
    if token is :text(text) { unclosed[unclosed.size - 1].text.add(text) }
    if token is :end(_) or (token is :start(tag) and tag.is_self_closing) {
      element = unclosed.pop() else panic("more tags end than start")
      unclosed[unclosed.size - 1].children.push(element)
    }
  }

  [document] = unclosed else panic("a tag doesn't end")
  document.children[0]
}

pub fn Element.class(self) -> Text { @tag.get("class") else "" }

// The children that have one of these classes, and no other.
pub fn Element.parts(self, classes: [Str]) -> List<Element> {
  @children.filter(child => classes.any(class => class == child.class()))
}

pub fn Element.only(self, class: Str) -> Element {
  [part] = @parts([class]) else panic("there should be one {class}")
  part
}

// Its lines of text, joined up again.
pub fn Element.words(self) -> Text {
  if @tag.name == "text" { return @text }
  @children.map(child => child.words()).filter(words => not words.is_empty()).join(" ")
}

// All the whole numbers in an attribute.
pub fn Element.numbers(self, attribute: Str) -> List<Int> {
  value = @tag.get(attribute) else ""
  value.split_in(separators).filter_map(part => part.to_int())
}

const separators = ascii_set(" ,()")

pub fn Element.number(self, attribute: Str) -> Int { @numbers(attribute)[0] }

pub fn Element.points(self) -> List<Point> {
  @numbers("points").chunks(2).map(pair => Point { x: pair[0], y: pair[1] })
}

// Where it stands, or for a polygon, its middle.
pub fn Element.position(self) -> Point {
  match @tag.name {
    "circle" => Point { x: @number("cx"), y: @number("cy") }
    "text" | "rect" => Point { x: @number("x"), y: @number("y") }
    "polygon" => {
      corners = @points()
      Point { x: corners.sum(at => at.x) / corners.size, y: corners.sum(at => at.y) / corners.size }
    }
    else => Point { x: @numbers("transform")[0], y: @numbers("transform")[1] }
  }
}

// It's none if this isn't a sign.
pub fn Element.symbol(self) -> Symbol? {
  glyph = try @children.first_where(child => child.class() == "glyph")
  Symbol.all.first_where(symbol => glyph.tag.get("d") == symbol.strokes)
}
