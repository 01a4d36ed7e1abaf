// Reads a station file, whose format is in README.md.
import unicode
import ./requests { Request, has_no_direction_twice, journeys_for }
import ./station { Floor, Kind, Link, LinkId, Place, PlaceId, Station }

// A mistake with no line is about the whole file.
pub data Mistake { line: Int?, message: Text }

type Line { number: Int, keyword: Text, rest: Text }

fn Line.mistake(self, message: Str) -> Mistake { Mistake { line: @number, message } }

// The maps are keyed by `unicode.name_key`, so that case doesn't matter.
type Reader {
  station: Station = Station { name: "" },
  place_ids: Map<Text, PlaceId> = Map(),
  link_ids: Map<Text, LinkId> = Map(),
}

pub fn parse(text: Str) -> Station {
  // Each place is on the side of the gates that its line gives.
  claim if succeeds { are_places(meaningful_lines(text), result.places) }

  // Each link is of its line's kind, and runs one way if it's written with an arrow.
  claim if succeeds {
    are_links(meaningful_lines(text).filter(is_link_line), result.links)
  }

  // A link is closed exactly when a `closed` line names it.
  claim if succeeds {
    are_closed_by(meaningful_lines(text).filter(is_closed_line), result.links)
  }

  // No link has two stops on each side of the fare line, which would leave its gates in doubt.
  claim if succeeds {
    every link in result.links { not has_two_stops_on_each_side(result.places, link.stops) }
  }

  // No direction between two places gets two handouts.
  claim if succeeds { has_no_direction_twice(result.journeys) }

  var reader = Reader {}
  var links = List<(Kind, Line)>(), closures = List<Line>(), journeys = List<Line>()

  // A line that refers to others waits until those have been read, so it can stand anywhere.
  lines = meaningful_lines(text)
  for done, line in lines {
    invariant are_places(lines[..done], reader.station.places)
    invariant links.map(((_, each)) => each) == lines[..done].filter(is_link_line)
    invariant every (kind, each) in links { kind.name == each.keyword }
    invariant closures == lines[..done].filter(is_closed_line)

    match line.keyword {
      "station" => reader.set_name(line)
      "floor" => reader.add_floor(line)
      "inside" => reader.add_place(line, is_inside: true)
      "outside" => reader.add_place(line, is_inside: false)
      "closed" => closures.push(line)
      "journey" | "roundtrip" => journeys.push(line)
      else => links.push((link_kind(line), line))
    }
  }

  for (kind, line) in links { reader.add_link(kind, line) }
  for line in closures { reader.close(line) }
  reader.station.journeys = journeys_for(journeys.map(line => reader.request(line)))

  if reader.station.name.is_empty() { fail missing_line("station NAME") }
  if reader.station.journeys.is_empty() { fail missing_line("journey PLACE -> PLACE") }
  reader.station
}

fn missing_line(form: Str) -> Mistake { Mistake { line: none, message: "add a line '{form}'" } }

// Whatever an editor may show as a new line. `Str.lines` knows only LF and CR LF.
fn ends_line(c: Char) -> Bool {
  c is '\n' | '\u{b}' | '\u{c}' | '\r' | '\u{85}' | '\u{2028}' | '\u{2029}'
}

fn meaningful_lines(text: Str) -> List<Line> {
  plain_text = text.trim_prefix("\u{feff}").replace("\r\n", "\n")
  var lines = List<Line>()
  for index, line in unicode.split_where(plain_text, ends_line) {
    words = unicode.words(line)
    keyword = words.first() else continue
    if keyword.starts_with("#") { continue }
    lines.push(Line {
      number: index + 1,
      keyword: keyword.lower_ascii(),
      rest: words[1..].join(" "),
    })
  }

  lines
}

fn link_kind(line: Line) -> Kind {
  kinds = Kind.all.map(kind => kind.name).join(", ")
  Kind.from_name(line.keyword) else fail line.mistake(
    "'{line.keyword}' isn't one of station, floor, inside, outside, {kinds}, closed, journey, "
      + "roundtrip"
  )
}

fn required_name(line: Line, text: Str) -> Text {
  if text.is_blank() { fail line.mistake("a name is missing") }
  text.trim()
}

fn is_joiner(word: Str) -> Bool { word == "-" or word == "->" }

fn Reader.set_name(edit self, line: Line) {
  if not @station.name.is_empty() { fail line.mistake("the station already has a name") }
  @station.name = required_name(line, line.rest)
}

fn Reader.add_floor(edit self, line: Line) {
  (before, caption) = line.rest.cut(':')
  name = required_name(line, before)
  key = unicode.name_key(name)
  if @station.floors.any(floor => unicode.name_key(floor.name) == key) {
    fail line.mistake("there's already a floor called '{name}'")
  }

  @station.floors.push(Floor { name, caption: (caption else "").trim() })
}

fn Reader.add_place(edit self, line: Line, is_inside: Bool) {
  name = required_name(line, line.rest)
  key = unicode.name_key(name)
  if @station.floors.is_empty() { fail line.mistake("a place needs a 'floor' line above it") }
  if @place_ids.has(key) { fail line.mistake("there's already a place called '{name}'") }
  if name.has(':') or name.words().any(is_joiner) {
    fail line.mistake("a place's name can't have ':', ' - ' or ' -> ' in it")
  }

  @place_ids[key] = @station.places.size
  @station.places.push(Place { name, floor: @station.floors.size - 1, is_inside })
}

// Reads places that are joined by - or ->.
fn Reader.stops(self, line: Line, text: Str) -> List<PlaceId> {
  var stops = List<PlaceId>()
  words = text.words().list()
  for part in words.split_where(is_joiner) {
    name = required_name(line, part.join(" "))
    place = @place_ids.get(unicode.name_key(name))
      else fail line.mistake("there's no place called '{name}'")
    if stops.has(place) { fail line.mistake("'{name}' is named twice") }
    stops.push(place)
  }

  if stops.size < 2 {
    fail line.mistake("name two places, with ' - ' or ' -> ' between them")
  }

  stops
}

fn Reader.add_link(edit self, kind: Kind, line: Line) {
  proved require @knows_links() and kind.name == line.keyword
  claim if succeeds {
    @knows_links()
      and @station.links.last() is some(link)
      and @station.links == old @station.links + [link]
      and is_link(line, link)
      and not link.is_closed
      and not has_two_stops_on_each_side(@station.places, link.stops)
  }

  (before, after) = line.rest.cut(':')
  places = after else before
  var link = Link { kind, stops: @stops(line, places), is_one_way: places.words().has("->") }
  if link_fault(@station, link) is some(fault) { fail line.mistake(fault) }

  if after is not none {
    name = required_name(line, before)
    key = unicode.name_key(name)
    if @link_ids.has(key) {
      fail line.mistake("something else is already called '{name}'")
    }

    @link_ids[key] = @station.links.size
    link.name = name
  }

  @station.links.push(link)
}

// Says why no such link could be built, if that's so.
fn link_fault(station: Station, link: Link) -> Text? {
  floor_count = Set.of(link.stops.map(stop => station.floor_of(stop))).size
  inside_count = link.stops.count(stop => station.is_inside(stop))
  outside_count = link.stops.size - inside_count
  match link.kind {
    :elevator if link.is_one_way => "an elevator runs both ways, so join its places with ' - '"
    :elevator if floor_count < link.stops.size => "an elevator stops at one place on each floor"
    :elevator if inside_count >= 2 and outside_count >= 2 =>
      "an elevator can't have two or more stops on each side of the fare gates, "
        + "so list a lobby and a gate at each landing on one side"
    :elevator => none
    _ if link.stops.size > 2 => "only an elevator can join more than two places"
    :stairs | :escalator => none
    _ if floor_count > 1 => "a {link.kind.name} can't lead to another floor"
    :gate | :turnstile if not station.has_gates_between(link.stops[0], link.stops[1]) =>
      "a {link.kind.name} joins an inside place to an outside one"
    :passage | :gate | :turnstile => none
  }
}

fn Reader.close(edit self, line: Line) {
  proved require @knows_links()
  claim if succeeds {
    @knows_links() and has_closed(line, old @station.links, @station.links)
  }

  name = required_name(line, line.rest)
  link = @link_ids.get(unicode.name_key(name))
    else fail line.mistake("there's no passage, gate or equipment called '{name}'")
  @station.links[link].is_closed = true
}

fn Reader.request(self, line: Line) -> Request {
  [from, to] = @stops(line, line.rest) else fail line.mistake("a journey has just two places")
  Request { from, to, is_round_trip: line.keyword == "roundtrip" }
}

// What the claims take a file's lines to mean.

spec fn is_place_line(line: Line) -> Bool { line.keyword == "inside" or line.keyword == "outside" }

spec fn is_closed_line(line: Line) -> Bool { line.keyword == "closed" }

spec fn is_link_line(line: Line) -> Bool {
  any kind: Kind { kind.name == line.keyword }
}

spec fn are_places(lines: [Line], places: [Place]) -> Bool {
  places.map(place => (place.name.bytes, place.is_inside))
    == lines.filter(is_place_line).map(line => (line.rest.trim(), line.keyword == "inside"))
}

spec fn are_links(lines: [Line], links: [Link]) -> Bool {
  lines.size == links.size and every at, link in links { is_link(lines[at], link) }
}

spec fn is_link(line: Line, link: Link) -> Bool {
  (before, after) = line.rest.cut(':')
  link.kind.name == line.keyword
    and link.is_one_way == (after else before).word_list().has("->")
    and if link.name is some(name) {
      after is not none and name == before.trim()
    } else {
      after is none
    }
}

spec fn has_two_stops_on_each_side(places: [Place], stops: [PlaceId]) -> Bool {
  stops.count(stop => places.get(stop)?.is_inside == true) >= 2
    and stops.count(stop => places.get(stop)?.is_inside == false) >= 2
}

// These two are optional only so that a proof needn't show that they return.
fn key_of(name: Str) -> Text? { unicode.name_key(name) }

fn line_key(line: Line) -> Text? { unicode.name_key(line.rest.trim()) }

spec fn names(line: Line, link_name: Text?) -> Bool {
  opaque
  link_name is some(name) and key_of(name) is some(key) and key == line_key(line)
}

spec fn are_closed_by(lines: [Line], links: [Link]) -> Bool {
  every link in links {
    link.is_closed == any line in lines { names(line, link.name) }
  }
}

// `link_ids` leads from each link's name to that link, and has nothing else.
spec fn Reader.knows_links(self) -> Bool {
  (every key, id in @link_ids {
    id < @station.links.size and @station.links[id].name is some(name) and key_of(name) == key
  })
    and every id, link in @station.links {
      if link.name is some(name) { key_of(name) is some(key) and @link_ids.get(key) == id }
    }
}

spec fn has_closed(line: Line, before: [Link], after: [Link]) -> Bool {
  after.size == before.size and every at, link in before {
    after[at] == Link { ..link, is_closed: link.is_closed or names(line, link.name) }
  }
}
