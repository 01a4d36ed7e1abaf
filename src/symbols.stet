// The small signs that maps, directions and the key share.
import markup
import ./geometry { Point, Segment }
import ./lettering { Medium }
import ./station { Kind }

pub const symbol_size = 22

pub table Symbol | meaning: Str         | color: Str | strokes: Str {
  elevator       | "Elevator"           | "#1b7f76"  | "M-4 -2l4 -5l4 5zM-4 2l4 5l4 -5z"
  escalator      | "Escalator"          | "#6a4fa0"  | "M-7 6h4l7 -9h3M-2 0v-3M-2 -7v0.1"
  stairs         | "Stairs"             | "#55616d"  | "M-7 6h3v-4h4v-4h4v-4h3"
  gate           | "Fare gate"          | "#1d2733"  | "M-7 -5v10M7 -5v10M-7 -1h4M7 -1h-4"
  turnstile      | "Turnstile (narrow)" | "#8a5a12"  | "M0 1v-7M0 1l6 4M0 1l-6 4"
  closed         | "Closed"             | "#d9480f"  | "M-5 -5l10 10M5 -5l-10 10"
}

// A passage across the fare line has gates, even if nobody named them.
pub table symbol_for(kind: Kind, has_gates: Bool) -> Symbol? {
  :passage          | false => none
  :passage or :gate | _     => :gate
  :turnstile        | _     => :turnstile
  :stairs           | _     => :stairs
  :escalator        | _     => :escalator
  :elevator         | _     => :elevator
}

pub fn Symbol.draw(self, at: Point) -> Html {
  back: Html =
    "<rect x='-11' y='-11' width='22' height='22' rx='4' fill='{@color}' stroke='white'/>"
  "<g transform='translate({at.x} {at.y})'>{back}<path class='glyph' d='{@strokes}'/></g>\n"
}

// On a screen, a long number is set smaller to fit its disc. On paper, the disc grows to fit it.
fn number_size(number: Int, medium: Medium) -> Int {
  medium.size_for(if number < 100 { 17 } else { 12 })
}

pub fn badge_radius(medium: Medium, number: Int = 1) -> Int {
  digits = max("{number}".size, 2)
  if medium is :screen { 14 } else { max(14, number_size(number, medium) * (digits + 1) / 4) }
}

// Where a path's arrowhead starts, and the part of the path that it's on, turned backward. It
// stands far enough back to clear the number at the path's end, and skips a short jog there.
pub fn arrow_base(path: [Point], medium: Medium) -> (Point, Segment) {
  setback = badge_radius(medium) + 17
  backward = geometry.segments(path.reversed())
  part = backward.first_where(each => each.length() >= setback)
    else panic("two places are at least a cell apart")
  (part.from.toward(part.to, setback, part.length()), part)
}

// These two take the color of the route that they're drawn in.
pub fn start_badge(at: Point, medium: Medium = :screen) -> Html {
  radius = badge_radius(medium)
  ring: Html = "<circle class='badge' cx='{at.x}' cy='{at.y}' r='{radius}'/>"
  "{ring}<circle cx='{at.x}' cy='{at.y}' r='{radius / 2}' fill='white'/>\n"
}

pub fn number_badge(at: Point, number: Int, medium: Medium = :screen) -> Html {
  disc: Html = "<circle class='badge' cx='{at.x}' cy='{at.y}' r='{badge_radius(medium, number)}'/>"
  size = number_size(number, medium)
  "{disc}<text class='number' x='{at.x}' y='{at.y}' dy='0.35em' font-size='{size}'>{number}</text>\n"
}

expect Symbol.stairs.draw(Point { x: 3, y: 4 }).text().starts_with("<g transform='translate(3 4)'>")
