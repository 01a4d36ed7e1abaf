// Sheets of paper, and how large a page's pixels print on them. Lengths are in nanometers.
import markup
import ./lettering { Font }
import ./view { tile_width }

const mm = 1_000_000
const margin = 10 * mm

pub table Paper | width: Int  | height: Int {
  a4            | 210_000_000 | 297_000_000
  letter        | 215_900_000 | 279_400_000
}

// With pixels of this size, body text is just over 12 pt and a note is just over 8 pt. A place is
// just over 8 mm wide on a map that's drawn at `min_map_percent`.
const full_pixel = 193_000
pub const min_map_percent = 55

// What's inside a sheet's margins, measured in pixels.
pub type Frame { paper: Paper, pixel: Int }
  claim @pixel == full_pixel or @pixel <= full_pixel * 97 / 100

pub fn Frame.new(paper: Paper) -> Frame {
  claim not result.is_shrunk()

  Frame { paper, pixel: full_pixel }
}

// It holds more, as everything in it prints a little smaller.
pub fn Frame.shrunk(self) -> Frame { Frame { ..self, pixel: @pixel * 97 / 100 } }

pub fn Frame.is_shrunk(self) -> Bool {
  // Text and places keep to their sizes if it isn't, and directions and warnings don't if it is.
  claim result == not is_at_least_points(Font.body.size * @pixel, 12)
  claim result or is_at_least_points(Font.note.size * @pixel, 8)
  claim result or tile_width * min_map_percent * @pixel >= 100 * 8 * mm

  @pixel < full_pixel
}

// An inch is 72 points, and 25.4 mm.
spec fn is_at_least_points(length: Int, points: Int) -> Bool { 72 * length >= points * 25_400_000 }

pub fn Frame.width(self) -> Int { (@paper.width - 2 * margin) / @pixel }

pub fn Frame.height(self) -> Int { (@paper.height - 2 * margin) / @pixel }

fn in_mm(length: Int) -> F64 { F64(length) / F64(mm) }

// Without this, a browser would add margins of its own, and scale the page down to fit them.
table page_rule(paper: Paper) -> Html {
  :a4     => "<style>@page \{ size: A4 portrait; margin: 0; }</style>"
  :letter => "<style>@page \{ size: letter portrait; margin: 0; }</style>"
}

pub fn Frame.document(self, title: Str, content: Html) -> Text {
  (width, height, inset) = (in_mm(@paper.width), in_mm(@paper.height), in_mm(margin))
  svg: Html = """
    <svg xmlns='http://www.w3.org/2000/svg' width='{width}mm' height='{height}mm' viewBox='0 0 {width} {height}'>
    <title>{title}</title>
    {page_rule(@paper)}<rect width='{width}' height='{height}' fill='white'/>
    <g class='sheet' transform='translate({inset} {inset}) scale({in_mm(@pixel).to_fixed(6)})' text-rendering='geometricPrecision'>
    {content}</g></svg>
    """
  svg.xml() + "\n"
}

expect Frame(:a4).document("", "").contains("width='210mm' height='297mm' viewBox='0 0 210 297'")
expect Frame(:letter).document("", "").contains("width='215.9mm' height='279.4mm'")
expect Frame(:a4).shrunk().document("", "").contains("translate(10 10) scale(0.187210)")
