// Measures, wraps and draws text. The viewer supplies the font, so widths are generous estimates.
import markup
import unicode
import unicode/wrapping
import ./geometry { Point }

// Each has a class of the same name in style.html.
pub table Font | size: Int {
  title        | 46
  heading      | 28
  body         | 22
  place        | 16
  equipment    | 13
}

fn Font.line_height(self) -> Int { @size * 9 / 8 }

// In hundredths of the font's size.
fn char_width(c: Char) -> Int {
  match c {
    ' ' | 'i' | 'j' | 'l' | 'I' | '.' | ',' | '\'' => 28
    'f' | 'r' | 't' | '(' | ')' | '-' => 37
    'm' | 'w' | 'M' | 'W' | '@' | '%' => 94
    'a'..='z' | '0'..='9' => 59
    else => if unicode.char_width(c) == 2 { 105 } else { 74 * unicode.char_width(c) }
  }
}

fn Font.width_of(self, text: Str) -> Int {
  (text.char_list().sum(char_width) * @size).ceil_div(100)
}

pub data Block { font: Font, lines: List<Text> }

pub fn Block.new(text: Str, font: Font, max_width: Int) -> Block {
  rows = wrapping.at_spaces(text, F64(max_width), word => F64(font.width_of(word)))
  Block { font, lines: rows.flat_map(row => split_to_fit(row, font, max_width)) }
}

// For a very long word, or a script that has no spaces.
fn split_to_fit(row: Str, font: Font, max_width: Int) -> List<Text> {
  var lines = List<Text>(), line = ""
  for grapheme in unicode.graphemes(row) {
    if not line.is_empty() and font.width_of(line + grapheme) > max_width {
      lines.push(replace(edit line, ""))
    }

    line.add(grapheme)
  }

  if not line.is_empty() { lines.push(line) }
  lines
}

pub fn Block.width(self) -> Int { @lines.map(line => @font.width_of(line)).max() else 0 }

pub fn Block.height(self) -> Int { @lines.size * @font.line_height() }

pub type Anchor = start | middle | end

// `top` is the point on the block's top edge that the anchor names.
pub fn Block.draw(self, top: Point, anchor: Anchor = :start) -> Html {
  var lines = List<Html>()
  for index, line in @lines {
    baseline = top.y + index * @font.line_height() + @font.size * 9 / 10
    lines.push("<text x='{top.x}' y='{baseline}'>{line}</text>")
  }

  "<g class='{@font.name}' font-size='{@font.size}' text-anchor='{anchor.name}'>{lines}</g>\n"
}
