// Measures, wraps and draws text. The viewer supplies the font, so widths are generous estimates.
import markup
import unicode
import unicode/wrapping
import ./geometry { Point }

// Each is drawn with a class of the same name, which style.html may use.
pub table Font | size: Int {
  title        | 46
  heading      | 28
  body         | 22
  place        | 16
  note         | 15
  equipment    | 13
}

// In hundredths of the font's size.
fn char_width(c: Char) -> Int {
  match c {
    ' ' | 'i' | 'j' | 'l' | 'I' | '.' | ',' | '\'' => 28
    'f' | 'r' | 't' | '(' | ')' | '-' => 37
    'm' | 'w' | 'M' | 'W' | '@' | '%' => 94
    'a'..='z' | '0'..='9' => 59
    else => if unicode.char_width(c) == 2 { 105 } else { 74 * unicode.char_width(c) }
  }
}

// Nothing may stray into a printed page's margins, so these allow for bold type and wide letters.
fn printed_char_width(c: Char) -> Int {
  match c {
    ' '..='~' => (char_width(c) * 106).ceil_div(100)
    'Æ' | 'æ' | 'Œ' | 'œ' | 'Ŵ' | '¼'..='¾' | 'ω' | 'ф' | 'ш' | 'щ' | 'ы' | 'ю' => 100
    '\u{a0}'..='ž' | 'Ḁ'..='ỹ' | 'α'..='ψ' | 'а'..='я' => 79
    '\u{2e80}'..='\u{d7ff}' => char_width(c)  // Chinese, Japanese and Korean
    else => min(110 * unicode.char_width(c), 128)
  }
}

// On paper, a font is enlarged if it's too small to read.
pub type Medium = screen | paper(min_size: Int)

pub fn Medium.size_for(self, usual: Int) -> Int {
  if self is :paper(min_size) { max(usual, min_size) } else { usual }
}

pub data Block { font: Font, lines: List<Text>, medium: Medium = :screen }

pub fn Block.new(text: Str, font: Font, max_width: Int, medium: Medium = :screen) -> Block {
  empty = Block { font, lines: [], medium }
  rows = wrapping.at_spaces(text, F64(max_width), word => F64(empty.width_of(word)))
  Block { font, lines: rows.flat_map(row => empty.split_to_fit(row, max_width)), medium }
}

pub fn Block.size(self) -> Int { @medium.size_for(@font.size) }

fn Block.line_height(self) -> Int { @size() * 9 / 8 }

fn Block.hundredths(self, text: Str) -> Int {
  text.char_list().sum(c => if @medium is :screen { char_width(c) } else { printed_char_width(c) })
    * @size()
}

fn Block.width_of(self, text: Str) -> Int { @hundredths(text).ceil_div(100) }

// For a very long word, or a script that has no spaces.
fn Block.split_to_fit(self, row: Str, max_width: Int) -> List<Text> {
  var lines = List<Text>(), line = "", used = 0
  for grapheme in unicode.graphemes(row) {
    needed = @hundredths(grapheme)
    if not line.is_empty() and used + needed > 100 * max_width {
      lines.push(replace(edit line, ""))
      used = 0
    }

    line.add(grapheme)
    used += needed
  }

  if not line.is_empty() { lines.push(line) }
  lines
}

pub fn Block.width(self) -> Int { @lines.map(line => @width_of(line)).max() else 0 }

pub fn Block.height(self) -> Int { @lines.size * @line_height() }

pub type Anchor = start | middle | end

// `top` is the point on the block's top edge that the anchor names.
pub fn Block.draw(self, top: Point, anchor: Anchor = :start) -> Html {
  var lines = List<Html>()
  for index, line in @lines {
    baseline = top.y + index * @line_height() + @size() * 9 / 10
    lines.push("<text x='{top.x}' y='{baseline}'>{line}</text>")
  }

  "<g class='{@font.name}' font-size='{@size()}' text-anchor='{anchor.name}'>{lines}</g>\n"
}
