// One printed page of a route.
import markup
import ./column { Column, full_title, heading, start_line, style, title }
import ./directions
import ./lettering { Block, Font, Medium }
import ./page_map
import ./paging { Booklet, Stretch }
import ./paper { Frame, Paper }
import ./scene { Scene }
import ./station { Station }
import ./symbols { Symbol, symbol_for, symbol_size }

const medium: Medium = :paper(Font.note.size)

// A direction's number is as large as its words.
const bullet_medium: Medium = :paper(Font.body.size)

// This keeps outlines out of the margins.
const inset = 3
const gap_under_map = 10

pub data Page { svg: Text, is_shrunk: Bool }

// The text takes the room that it needs, and the map gets the rest. The whole page shrinks until
// that's enough for the smallest map.
pub fn draw(scene: Scene, booklet: Booklet, index: Size, paper: Paper) -> Page {
  steps = booklet.pages[index]
  smallest = if steps.legs.is_empty() { none } else { page_map.smallest(scene, steps) }
  var frame = Frame(paper)
  loop {
    var page = head(scene.station, booklet, index, frame)
    below = foot(scene, booklet, index, frame)
    room = frame.height() - page.bottom - gap_under_map - below.bottom - inset
    if room < (smallest?.height() else 0) or page.width < (smallest?.width() else 0) {
      frame = frame.shrunk()
      continue
    }

    if smallest is some(fallback) {
      map = page_map.best_within(scene, steps, page.width, room) else fallback
      page.parts.push(map.draw(page.next_point().moved((page.width - map.width()) / 2, 0)))
      page.bottom += map.height() + gap_under_map
    }

    page.parts.push("<g class='foot' transform='translate(0 {page.bottom})'>\n{below.parts}</g>\n")
    name = full_title(scene.station, booklet.journey)
    svg = frame.document(
      "{name}, {heading(booklet.mode)}, {folio(booklet, index)}",
      "{style}<g class='{booklet.mode.name}'>\n{page.parts}</g>\n",
    )
    return Page { svg, is_shrunk: frame.is_shrunk() }
  }
}

fn column_in(frame: Frame) -> Column {
  Column { left: inset, width: frame.width() - 2 * inset, bottom: inset, medium }
}

fn folio(booklet: Booklet, index: Size) -> Text { "Page {index + 1} of {booklet.pages.size}" }

fn head(station: Station, booklet: Booklet, index: Size, frame: Frame) -> Column {
  var column = column_in(frame)
  column.add_text(Block(station.name, :body, column.width, medium), gap: 2)
  column.add_text(Block(title(station, booklet.journey), :heading, column.width, medium), gap: 8)

  padding = column.spacing().padding
  corner = column.next_point().moved(column.width - padding, padding + 4)
  number = Block(folio(booklet, index), :body, column.width, medium).draw(corner, :end)
  column.add_box("banner", Block(heading(booklet.mode), :heading, column.width, medium))
  column.parts.push("<g class='banner folio'>{number}</g>\n")

  if booklet.warning is some(warning) { column.add_warning(warning) }
  column
}

fn foot(scene: Scene, booklet: Booklet, index: Size, frame: Frame) -> Column {
  var column = column_in(frame)
  steps = booklet.pages[index]
  if not steps.legs.is_empty() { add_directions(edit column, scene.station, steps) }
  if index + 1 < booklet.pages.size {
    column.add_text(Block("Continued on page {index + 2}.", :body, column.width, medium), gap: 8)
  }

  column.add_closures(scene.station)
  if not steps.legs.is_empty() { column.add_key(scene) }
  column
}

fn add_directions(edit column: Column, station: Station, steps: Stretch) {
  radius = symbols.badge_radius(bullet_medium, steps.steps_before + steps.legs.size)
  start = steps.legs[0].from
  opening = if steps.steps_before == 0 {
    start_line(station, start)
  } else {
    "Continue from {station.places[start].name}."
  }

  add_direction(edit column, radius, number: none, sign: none, text: opening)
  for index, leg in steps.legs {
    add_direction(
      edit column,
      radius,
      number: steps.steps_before + index + 1,
      sign: symbol_for(station.links[leg.link].kind, has_gates: false),
      text: directions.instruction(station, leg),
    )
  }

  column.bottom += 6
}

// One that has no number gets the start mark.
fn add_direction(edit column: Column, radius: Int, number: Int?, sign: Symbol?, text: Str) {
  bullet = column.next_point().moved(radius, radius)
  var parts: List<Html> = [
    number.map(each => symbols.number_badge(bullet, each, bullet_medium))
      else symbols.start_badge(bullet, bullet_medium),
  ]
  if sign is some(symbol) {
    parts.push(symbol.draw(bullet.moved(radius + 6 + symbol_size / 2, 0)))
  }

  (indent, drop) = (2 * radius + symbol_size + 14, radius - 12)
  block = Block(text, :body, column.width - indent, medium)
  parts.push(block.draw(column.next_point().moved(indent, drop)))
  column.parts.push("<g class='direction'>{parts}</g>\n")
  column.bottom += max(drop + block.height(), 2 * radius) + 2
}
