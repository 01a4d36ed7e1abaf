// The sheet for one journey: its two routes side by side, each as a map and in words.
import markup
import ./directions { Advice, Warning, is_true_warning }
import ./drawing
import ./geometry { Point, Rect }
import ./labels { Label }
import ./lettering { Block }
import ./routes { Mode }
import ./scene { Scene }
import ./signage
import ./station { Journey, Station }
import ./symbols { Symbol }
import ./view { plate_thickness }

const style: Html = embed "style.html"
const margin = 48
const min_column_width = 640

// What all of a station's handouts share.
pub type Template { scene: Scene, labels: List<Label>, map_area: Rect }

pub fn Template.new(take scene: Scene) -> Template {
  var map_area = scene.plates_area()
  placed = labels.place_all(scene)
  for label in placed { map_area = map_area.including(label.area) }

  Template { scene, labels: placed, map_area: map_area.grown(plate_thickness) }
}

pub data Handout { svg: Text, warnings: List<(Mode, Warning)> }

pub table heading(mode: Mode) -> Str {
  :main      => "Main route"
  :step_free => "Step-free route"
}

pub fn Template.handout(self, journey: Journey) -> Handout {
  // Each warning that staff get is true, and none is left out.
  claim every (mode, given) in result.warnings {
    is_true_warning(@scene.station, journey, mode, given)
  }

  claim every mode: Mode {
    result.warnings.any(((each, _)) => each == mode)
      or is_true_warning(@scene.station, journey, mode, none)
  }

  station = @scene.station
  title = "{station.places[journey.from].name} to {station.places[journey.to].name}"
  column_width = max(@map_area.width(), min_column_width)
  var page = Column { left: margin, width: 2 * column_width + margin, bottom: margin }
  page.add_text(Block(station.name, :heading, page.width), gap: 6)
  page.add_text(Block(title, :title, page.width), gap: 24)

  var warnings = List<(Mode, Warning)>()
  top = page.bottom
  for index, mode in Mode.all {
    invariant every at: Mode {
      if Int(at) < index and not warnings.any(((each, _)) => each == at) {
        is_true_warning(station, journey, at, none)
      }
    }

    Advice { route, warning } = directions.advise(station, journey, mode)
    var column = Column {
      left: margin + index * (column_width + margin),
      width: column_width,
      bottom: top,
    }

    column.add_box("banner", Block(heading(mode), :heading, column_width))
    column.add_map(self, route else [])
    if warning is some(given) {
      column.add_notice("warning", "{given.text} Please ask our staff for help.")
      warnings.push((mode, given))
    }

    if route is some(legs) { column.add_directions(station, journey, legs) }
    page.parts.push("<g class='{mode.name}'>\n{column.parts}</g>\n")
    page.bottom = max(page.bottom, column.bottom + 16)
  }

  closed = station.links.filter(link => link.is_closed).filter_map(link => link.name)
  if not closed.is_empty() { page.add_notice("closures", "Closed: {closed.join(", ")}") }
  page.add_key(@scene)

  Handout { svg: page.document("{station.name}: {title}"), warnings }
}

// A part of the page that's filled from the top down.
type Column { left: Int, width: Int, bottom: Int, parts: List<Html> = [] }

fn Column.next_point(self) -> Point { Point { x: @left, y: @bottom } }

fn Column.add_text(edit self, block: Block, gap: Int, indent: Int = 0) {
  @parts.push(block.draw(@next_point().moved(indent, 0)))
  @bottom += block.height() + gap
}

const box_padding = 14

fn Column.add_box(edit self, class: Str, block: Block) {
  height = block.height() + 2 * box_padding
  back: Html = "<rect x='{@left}' y='{@bottom}' width='{@width}' height='{height}' rx='8'/>"
  text = block.draw(@next_point().moved(box_padding, box_padding))
  @parts.push("<g class='{class}'>{back}{text}</g>\n")
  @bottom += height + 24
}

fn Column.add_notice(edit self, class: Str, text: Str) {
  @add_box(class, Block(text, :body, @width - 2 * box_padding))
}

fn Column.add_map(edit self, template: Template, route: [routes.Leg]) {
  area = template.map_area
  origin = @next_point().moved((@width - area.width()) / 2 - area.left, -area.top)
  map = drawing.draw(template.scene, route, template.labels.map(label => label.area))
  names = template.labels.map(label => label.draw())
  @parts.push("<g class='map' transform='translate({origin.x} {origin.y})'>\n{map}{names}</g>\n")
  @bottom += area.height() + 32
}

fn Column.add_directions(edit self, station: Station, journey: Journey, route: [routes.Leg]) {
  start = "Start at {station.places[journey.from].name}."
  @add_direction(symbols.start_badge(@bullet_point()), start)
  for index, leg in route {
    @add_direction(
      symbols.number_badge(@bullet_point(), index + 1),
      directions.instruction(station, leg),
    )
  }
}

fn Column.bullet_point(self) -> Point { @next_point().moved(16, 12) }

fn Column.add_direction(edit self, badge: Html, text: Str) {
  indent = 44
  @parts.push(badge)
  @add_text(Block(text, :body, @width - indent), gap: 12, indent: indent)
}

// The key explains just the symbols that this station's map has.
fn Column.add_key(edit self, scene: Scene) {
  origin = Point { x: 0, y: 0 }
  var entries: List<(Html, Text)> = [
    (drawing.tile(origin, is_inside: true, width: 24, depth: 16), "Inside the fare gates"),
    (drawing.tile(origin, is_inside: false, width: 24, depth: 16), "Outside"),
  ]
  signs = List.filled_by(scene.arms.size, id => signage.signs(scene, id)).join([])
  for symbol in Symbol.all {
    if signs.any(sign => sign.symbol == symbol) {
      entries.push((symbol.draw(origin), symbol.meaning))
    }
  }

  entries.push(("", "Not to scale"))

  var used = 0
  for (picture, meaning) in entries {
    block = Block(meaning, :body, @width)
    width = block.width() + 54
    if used + width > @width {
      used = 0
      @bottom += 36
    }

    at = @bullet_point().moved(used, 0)
    @parts.push(
      "<g transform='translate({at.x} {at.y})'>{picture}{block.draw(origin.moved(24, -12))}</g>"
    )
    used += width
  }

  @bottom += 24
}

// It has no fixed size, so that it fits the window or the paper.
fn Column.document(self, title: Str) -> Text {
  (width, height) = (@width + 2 * margin, @bottom + margin)
  svg: Html = """
    <svg xmlns='http://www.w3.org/2000/svg' viewBox='0 0 {width} {height}'>
    <title>{title}</title>
    {style}<rect width='{width}' height='{height}' fill='white'/>
    {@parts}</svg>
    """
  svg.xml() + "\n"
}
