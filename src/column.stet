// What a handout and a printed page are both built from.
import markup
import ./directions { Warning }
import ./drawing
import ./geometry { Point }
import ./lettering { Block, Font, Medium }
import ./routes { Mode }
import ./scene { Scene }
import ./station { Journey, PlaceId, Station }
import ./symbols { Symbol }
import ./usual_signs

pub const style: Html = embed "style.html"

pub table heading(mode: Mode) -> Str {
  :main      => "Main route"
  :step_free => "Step-free route"
}

pub fn title(station: Station, journey: Journey) -> Text {
  "{station.places[journey.from].name} to {station.places[journey.to].name}"
}

// What a browser calls the document.
pub fn full_title(station: Station, journey: Journey) -> Text {
  "{station.name}: {title(station, journey)}"
}

// The line above a route's first step.
pub fn start_line(station: Station, start: PlaceId) -> Text {
  "Start at {station.places[start].name}."
}

// Paper is short of room, so there the closures and the key are set smaller.
pub table Spacing | padding: Int | box_gap: Int | key_row: Int | small_font: Font {
  loose           | 14           | 24           | 36           | :body
  tight           | 7            | 8            | 26           | :note
}

// A part of the page that's filled from the top down.
pub data Column {
  left: Int,
  width: Int,
  bottom: Int,
  parts: List<Html> = [],
  medium: Medium = :screen,
}

pub fn Column.spacing(self) -> Spacing {
  if @medium is :screen { :loose } else { :tight }
}

pub fn Column.next_point(self) -> Point { Point { x: @left, y: @bottom } }

pub fn Column.add_text(edit self, block: Block, gap: Int, indent: Int = 0) {
  @parts.push(block.draw(@next_point().moved(indent, 0)))
  @bottom += block.height() + gap
}

pub fn Column.add_box(edit self, class: Str, block: Block) {
  padding = @spacing().padding
  height = block.height() + 2 * padding
  back: Html = "<rect x='{@left}' y='{@bottom}' width='{@width}' height='{height}' rx='8'/>"
  text = block.draw(@next_point().moved(padding, padding))
  @parts.push("<g class='{class}'>{back}{text}</g>\n")
  @bottom += height + @spacing().box_gap
}

fn Column.add_notice(edit self, class: Str, text: Str, font: Font) {
  @add_box(class, Block(text, font, @width - 2 * @spacing().padding, @medium))
}

pub fn Column.add_warning(edit self, warning: Warning) {
  @add_notice("warning", "{warning.text} Please ask our staff for help.", :body)
}

pub fn Column.add_closures(edit self, station: Station) {
  closed = station.links.filter(link => link.is_closed).filter_map(link => link.name)
  if not closed.is_empty() {
    @add_notice("closures", "Closed: {closed.join(", ")}", @spacing().small_font)
  }
}

pub fn Column.bullet_point(self) -> Point { @next_point().moved(16, 12) }

// The key explains just the symbols that this station's map has.
pub fn Column.add_key(edit self, scene: Scene) {
  origin = Point { x: 0, y: 0 }
  var entries: List<(Html, Text)> = [
    (drawing.tile(origin, is_inside: true, width: 24, depth: 16), "Inside the fare gates"),
    (drawing.tile(origin, is_inside: false, width: 24, depth: 16), "Outside"),
  ]
  signs = usual_signs.of_all_links(scene)
  for symbol in Symbol.all {
    if signs.any(sign => sign.symbol == symbol) {
      entries.push((symbol.draw(origin), symbol.meaning))
    }
  }

  entries.push(("", "Not to scale"))

  var used = 0
  for (picture, meaning) in entries {
    block = Block(meaning, @spacing().small_font, @width, @medium)
    width = block.width() + 54
    if used + width > @width {
      used = 0
      @bottom += @spacing().key_row
    }

    at = @bullet_point().moved(used, 0)
    @parts.push(
      "<g transform='translate({at.x} {at.y})'>{picture}{block.draw(origin.moved(24, -block.height() / 2))}</g>"
    )
    used += width
  }

  @bottom += 24
}
