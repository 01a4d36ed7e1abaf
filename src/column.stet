// What a handout and a printed page are both built from.
import markup
import ./directions { Warning }
import ./drawing
import ./geometry { Point }
import ./lettering { Block }
import ./scene { Scene }
import ./signage
import ./station { Station }
import ./symbols { Symbol }

// A part of the page that's filled from the top down.
pub data Column { left: Int, width: Int, bottom: Int, parts: List<Html> = [] }

pub fn Column.next_point(self) -> Point { Point { x: @left, y: @bottom } }

pub fn Column.add_text(edit self, block: Block, gap: Int, indent: Int = 0) {
  @parts.push(block.draw(@next_point().moved(indent, 0)))
  @bottom += block.height() + gap
}

const box_padding = 14

pub fn Column.add_box(edit self, class: Str, block: Block) {
  height = block.height() + 2 * box_padding
  back: Html = "<rect x='{@left}' y='{@bottom}' width='{@width}' height='{height}' rx='8'/>"
  text = block.draw(@next_point().moved(box_padding, box_padding))
  @parts.push("<g class='{class}'>{back}{text}</g>\n")
  @bottom += height + 24
}

fn Column.add_notice(edit self, class: Str, text: Str) {
  @add_box(class, Block(text, :body, @width - 2 * box_padding))
}

pub fn Column.add_warning(edit self, warning: Warning) {
  @add_notice("warning", "{warning.text} Please ask our staff for help.")
}

pub fn Column.add_closures(edit self, station: Station) {
  closed = station.links.filter(link => link.is_closed).filter_map(link => link.name)
  if not closed.is_empty() { @add_notice("closures", "Closed: {closed.join(", ")}") }
}

pub fn Column.bullet_point(self) -> Point { @next_point().moved(16, 12) }

// The key explains just the symbols that this station's map has.
pub fn Column.add_key(edit self, scene: Scene) {
  origin = Point { x: 0, y: 0 }
  var entries: List<(Html, Text)> = [
    (drawing.tile(origin, is_inside: true, width: 24, depth: 16), "Inside the fare gates"),
    (drawing.tile(origin, is_inside: false, width: 24, depth: 16), "Outside"),
  ]
  signs = List.filled_by(scene.arms.size, id => signage.signs(scene, id)).join([])
  for symbol in Symbol.all {
    if signs.any(sign => sign.symbol == symbol) {
      entries.push((symbol.draw(origin), symbol.meaning))
    }
  }

  entries.push(("", "Not to scale"))

  var used = 0
  for (picture, meaning) in entries {
    block = Block(meaning, :body, @width)
    width = block.width() + 54
    if used + width > @width {
      used = 0
      @bottom += 36
    }

    at = @bullet_point().moved(used, 0)
    @parts.push(
      "<g transform='translate({at.x} {at.y})'>{picture}{block.draw(origin.moved(24, -12))}</g>"
    )
    used += width
  }

  @bottom += 24
}
