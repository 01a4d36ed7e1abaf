// The sheet for one journey: its two routes side by side, each as a map and in words.
import markup
import ./column { Column, full_title, heading, start_line, style, title }
import ./directions { Advice, Warning, is_true_warning }
import ./drawing
import ./footprints { sign_for_names }
import ./geometry { Rect }
import ./handout_labels
import ./labels { Label }
import ./lettering { Block }
import ./routes { Mode }
import ./scene { Scene }
import ./signage
import ./station { Journey, Station }
import ./symbols
import ./trace { Trace }
import ./view { plate_thickness }

const margin = 48
const min_column_width = 640

// What all of a station's handouts share.
pub type Template { scene: Scene, labels: List<Label>, map_area: Rect }

pub fn Template.new(take scene: Scene) -> Template {
  var map_area = scene.plates_area()
  placed = handout_labels.place_all(scene)
  for label in placed { map_area = map_area.including(label.area) }

  Template { scene, labels: placed, map_area: map_area.grown(plate_thickness) }
}

pub data Handout { svg: Text, warnings: List<(Mode, Warning)> }

pub fn Template.handout(self, journey: Journey) -> Handout {
  // Each warning that staff get is true, and none is left out.
  claim every (mode, given) in result.warnings {
    is_true_warning(@scene.station, journey, mode, given)
  }

  claim every mode: Mode {
    result.warnings.any(((each, _)) => each == mode)
      or is_true_warning(@scene.station, journey, mode, none)
  }

  station = @scene.station
  advice = Mode.all.map(mode => directions.advise(station, journey, mode))
  maps = advice.map(each => @route_map(each.route else []))
  map_area = maps[0].area.including(maps[1].area)
  column_width = max(map_area.width(), min_column_width)
  var page = Column { left: margin, width: 2 * column_width + margin, bottom: margin }
  page.add_text(Block(station.name, :heading, page.width), gap: 6)
  page.add_text(Block(title(station, journey), :title, page.width), gap: 24)

  var warnings = List<(Mode, Warning)>()
  top = page.bottom
  for index, mode in Mode.all {
    invariant every at: Mode {
      if Int(at) < index and not warnings.any(((each, _)) => each == at) {
        is_true_warning(station, journey, at, none)
      }
    }

    Advice { route, warning } = advice[index]
    var column = Column {
      left: margin + index * (column_width + margin),
      width: column_width,
      bottom: top,
    }

    column.add_box("banner", Block(heading(mode), :heading, column_width))
    add_map(edit column, maps[index].picture, map_area)
    if warning is some(given) {
      column.add_warning(given)
      warnings.push((mode, given))
    }

    if route is some(legs) { add_directions(edit column, station, journey, legs) }
    page.parts.push("<g class='{mode.name}'>\n{column.parts}</g>\n")
    page.bottom = max(page.bottom, column.bottom + 16)
  }

  page.add_closures(station)
  page.add_key(@scene)

  Handout { svg: document(page, full_title(station, journey)), warnings }
}

type RouteMap { picture: Html, area: Rect }

// A name that follows its sign may leave room where the sign belongs, so names and signs take
// turns. Nothing ensures that they settle, and each turn places every sign again, so they get just
// a few. The signs always go last, so stopping breaks none of their rules. It may leave a name
// behind.
const max_turns = 3

fn Template.route_map(self, route: [routes.Leg]) -> RouteMap {
  trace = Trace(@scene, route)
  var names = @labels, signs = signage.for_route(@scene, trace, names)
  for _ in 0..max_turns {
    moved = handout_labels.following(@scene, names, signs, trace)
    if moved == names { break }
    names = moved
    signs = signage.for_route(@scene, trace, names)
  }

  // A "Closed" sign, or a name that follows one, may have to stand beyond the plates.
  var area = @map_area
  for sign in signs.in_front { area = area.including(sign_for_names(sign.at)) }
  for name in names { area = area.including(name.area) }

  RouteMap { picture: drawing.draw(@scene, route, signs, names.map(name => name.draw())), area }
}

fn add_map(edit column: Column, map: Html, area: Rect) {
  origin = column.next_point().moved((column.width - area.width()) / 2 - area.left, -area.top)
  column.parts.push("<g class='map' transform='translate({origin.x} {origin.y})'>\n{map}</g>\n")
  column.bottom += area.height() + 32
}

fn add_directions(edit column: Column, station: Station, journey: Journey, route: [routes.Leg]) {
  start = start_line(station, journey.from)
  add_direction(edit column, symbols.start_badge(column.bullet_point()), start)
  for index, leg in route {
    add_direction(
      edit column,
      symbols.number_badge(column.bullet_point(), index + 1),
      directions.instruction(station, leg),
    )
  }
}

fn add_direction(edit column: Column, badge: Html, text: Str) {
  indent = 44
  column.parts.push(badge)
  column.add_text(Block(text, :body, column.width - indent), gap: 12, indent: indent)
}

// It has no fixed size, so that it fits the window or the paper.
fn document(column: Column, name: Str) -> Text {
  (width, height) = (column.width + 2 * margin, column.bottom + margin)
  svg: Html = """
    <svg xmlns='http://www.w3.org/2000/svg' viewBox='0 0 {width} {height}'>
    <title>{name}</title>
    {style}<rect width='{width}' height='{height}' fill='white'/>
    {column.parts}</svg>
    """
  svg.xml() + "\n"
}
