import random
import ./samples
import ./station { Journey }

const small = """
  station Mill Road
  floor G: Street level
    outside Street
    inside Hall
  floor B1
    inside Platform #1
    inside Platform #2
  journey Street -> Platform #1
  """

test "a file's floors, places and journeys are read" {
  station = parse(small)
  expect station.name == "Mill Road"
  expect station.floors == [Floor { name: "G", caption: "Street level" }, Floor { name: "B1" }]
  expect station.places.map(place => (place.floor, place.is_inside))
    == [(0, false), (0, true), (1, true), (1, true)]
  expect station.journeys == [Journey { from: 0, to: 2 }]
}

test "links and closures can stand above what they name" {
  station =
    parse("closed lift\nescalator Platform #2 -> Hall\nelevator Lift: Hall - Platform #1\n{small}")
  expect station.links == [
    Link { kind: :escalator, stops: [3, 1], is_one_way: true },
    Link { kind: :elevator, stops: [1, 2], name: "Lift", is_closed: true },
  ]
}

test "case, spacing, comments, a byte-order mark and a repeated journey change nothing" {
  expect parse("\u{feff}# A note\r\n\r\n{small}\r\nJourney\tSTREET  ->  platform #1 ")
    == parse(small)
}

test "a comment doesn't swallow the closure on the next line" {
  line_end = each("\r", "\u{2028}")
  station = parse("{small}\nelevator Lift: Hall - Platform #1\n# Today{line_end}closed Lift")
  expect station.links[0].is_closed
}

test "a mistake is reported with its line" {
  (line, message) = each(
    ("station Other", "the station already has a name"),
    ("floor g", "there's already a floor called 'g'"),
    ("floor : Roof", "a name is missing"),
    ("inside HALL", "there's already a place called 'HALL'"),
    ("inside North - South", "a place's name can't have ':', ' - ' or ' -> ' in it"),
    ("passage Hall - Cafe", "there's no place called 'Cafe'"),
    ("passage Hall", "name two places, with ' - ' or ' -> ' between them"),
    ("passage Hall - Street -", "a name is missing"),
    ("passage Hall - Hall", "'Hall' is named twice"),
    ("passage Hall - Platform #1", "a passage can't lead to another floor"),
    ("stairs Street - Hall - Platform #1", "only an elevator can join more than two places"),
    ("gate Platform #1 - Platform #2", "a gate joins an inside place to an outside one"),
    ("elevator Street - Hall", "an elevator stops at one place on each floor"),
    ("elevator Hall -> Platform #1", "an elevator runs both ways, so join its places with ' - '"),
    ("closed Lift", "there's no passage, gate or equipment called 'Lift'"),
    ("journey Street -> Hall -> Platform #1", "a journey has just two places"),
  )
  expect mistake_in("{small}\n{line}") == Mistake { line: 9, message }
}

test "a roundtrip line has a journey line's mistakes" {
  rest = each("", "Hall", "Hall ->", "Hall -> Cafe", "Hall - HALL", "Street -> Hall -> Platform #1")
  mistake = mistake_in("{small}\nroundtrip {rest}")
  expect mistake?.line == 9 and mistake == mistake_in("{small}\njourney {rest}")
}

test "a word that begins no line is reported with those that do" {
  message = "'round' isn't one of station, floor, inside, outside, passage, gate, turnstile, "
    + "stairs, escalator, elevator, closed, journey, roundtrip"
  expect mistake_in("{small}\nround trip Street -> Hall") == Mistake { line: 9, message }
}

test "a round trip counts as a file's one journey" {
  expect parse(small.replace("journey", "roundtrip")).journeys
    == [Journey { from: 0, to: 2 }, Journey { from: 2, to: 0, is_way_back: true }]
}

test "no name can be used twice, however its accents are typed" {
  line = each("floor NAME", "inside NAME", "gate NAME: Street - Hall")
  (first, second) = (line.replace("NAME", "Entr\u{e9}e"), line.replace("NAME", "Entre\u{301}e"))
  expect mistake_in("{small}\n{first}\n{second}")?.line == 10
}

fn mistake_in(text: Str) -> Mistake? {
  _ = parse(text) catch mistake { return mistake }
  none
}

expect mistake_in("") == missing_line("station NAME")
expect mistake_in("station A") == missing_line("journey PLACE -> PLACE")
expect parse("inside Hall") fails Mistake { line: 1, .. }
expect parse("{small}\nlift Hall - Platform #1") fails Mistake { line: 9, .. }
expect parse("{small}\ngate A: Street - Hall\ngate a: Street - Hall") fails Mistake { line: 10, .. }

const example: [u8] = embed "../examples/harbour-cross.station"

test "a damaged file is refused, or names only places that exist" (position: u16, byte: u8?) {
  var damaged = copy example
  at = Int(position) % damaged.size
  if byte is some(new_byte) { damaged[at] = new_byte } else { damaged.truncate(at) }

  station = parse(damaged.utf8_lossy()) catch _ { return }
  expect station.links.all(link => link.stops.all(stop => stop < station.places.size))
  expect station.places.all(place => place.floor < station.floors.size)
}

// Writes stations as README.md says to, taking every liberty that it and NOTES.md allow.
type Writer { station: read Station, rng: random.Rng }

fn Writer.any_case(edit self, text: Str) -> Text {
  match @rng.below(3) {
    0 => unicode.upper(text)
    1 => unicode.lower(text)
    else => text
  }
}

fn Writer.line(edit self, keyword: Str, rest: Str) -> Text {
  gap = [" ", "  ", "\t", "\u{a0}"][@rng.below(4)]
  "{gap.repeat(@rng.below(2))}{@any_case(keyword)} {rest}".replace(" ", gap)
}

fn Writer.joined(edit self, stops: [PlaceId], has_arrow: Bool) -> Text {
  names = stops.map(stop => @station.places[stop].name)
  @any_case(names.join(if has_arrow { " -> " } else { " - " }))
}

fn Writer.link_line(edit self, link: Link) -> Text {
  label = link.name.map(name => "{name}: ") else ""
  places = @joined(link.stops, link.is_one_way)
  @line(link.kind.name, label + places)
}

fn Writer.floor_lines(edit self) -> List<Text> {
  var lines = List<Text>()
  for id, floor in copy @station.floors {
    caption = if floor.caption.is_empty() { "" } else { ": {floor.caption}" }
    lines.push(@line("floor", floor.name + caption))
    for place in @station.places.filter(each => each.floor == id) {
      lines.push(@line(if place.is_inside { "inside" } else { "outside" }, place.name))
    }
  }

  lines
}

// Unicode's mandatory line breaks.
const all_line_ends: List<Text> = [
  "\n",
  "\r\n",
  "\r",
  "\u{b}",
  "\u{c}",
  "\u{85}",
  "\u{2028}",
  "\u{2029}",
]

// The lines of one group keep their order, and the groups are shuffled into each other.
fn Writer.file(edit self, line_ends: [Text]) -> Text {
  station = copy @station
  var links = List<Text>(), closures = List<Text>(), journeys = List<Text>()
  var others: List<Text> = ["", @line("station", station.name)]
  for link in station.links {
    links.push(@link_line(link))
    name = @any_case(link.name else continue)
    if link.is_closed {
      closures.push(@line("closed", name))
    } else {
      others.push("# closed {name}")
    }
  }

  for journey in station.journeys {
    places = @joined([journey.from, journey.to], has_arrow: @rng.chance(0.5))
    journeys.push(@line("journey", places))
  }

  @rng.shuffle(edit closures)
  var groups: List<List<Text>> = [@floor_lines(), links, closures, journeys, others]
  var text = ""
  while groups.any(group => not group.is_empty()) {
    edit group = groups[@rng.below(groups.size)]
    if group.is_empty() { continue }
    text.add(group.remove(0) + line_ends[@rng.below(line_ends.size)])
  }

  text
}

test "a station reads back as it was written" (seed: u32, style: u32) {
  station = samples.random_station(seed, max_places: 12)
  var writer = Writer { station, rng: random.new(style) }
  expect parse(writer.file(all_line_ends)) == station
}

test "each direction is listed once, where and as the first line asks for it" (seed: u32) {
  station = samples.random_station(seed, max_places: 4)
  var writer = Writer { station, rng: random.new(seed) }, rng = random.stream(seed, 1)
  var text = writer.file(["\n"]), asked = copy station.journeys
  choices = samples.all_journeys(station)
  for _ in 0..rng.between(1, 8) {
    (journey, is_round_trip) = (choices[rng.below(choices.size)], rng.chance(0.6))
    places = writer.joined([journey.from, journey.to], has_arrow: rng.chance(0.5))
    text.add(writer.line(if is_round_trip { "roundtrip" } else { "journey" }, places) + "\n")
    asked.push(journey)
    if is_round_trip { asked.push(samples.way_back(journey)) }
  }

  by_direction = asked.group_by(journey => (journey.from, journey.to))
  expect parse(text).journeys == by_direction.values().map(repeats => repeats[0])
}

test "a link is refused, at its own line, exactly when it can't be built" (seed: u32) {
  station = samples.random_station(seed)
  var writer = Writer { station, rng: random.new(seed) }, rng = random.stream(seed, 1)
  line_end = all_line_ends[rng.below(all_line_ends.size)]
  text = writer.file([line_end, "\r\n"])
  line_count = text.replace("\r\n", line_end).count(line_end)
  for _ in 0..8 {
    link = samples.random_link(edit rng, station)
    longer = text + writer.link_line(link)
    if samples.can_be_built(station, link) {
      expect parse(longer).links == station.links + [link]
    } else {
      expect mistake_in(longer)?.line == line_count + 1
    }
  }
}
