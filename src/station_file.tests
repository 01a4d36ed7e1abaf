const small = """
  station Mill Road
  floor G: Street level
    outside Street
    inside Hall
  floor B1
    inside Platform #1
    inside Platform #2
  journey Street -> Platform #1
  """

test "reads floors, places and journeys" {
  station = parse(small)
  expect station.name == "Mill Road"
  expect station.floors == [Floor { name: "G", caption: "Street level" }, Floor { name: "B1" }]
  expect station.places.map(place => (place.floor, place.is_inside))
    == [(0, false), (0, true), (1, true), (1, true)]
  expect station.journeys == [Journey { from: 0, to: 2 }]
}

test "links and closures can stand above what they name" {
  station =
    parse("closed lift\nescalator Platform #2 -> Hall\nelevator Lift: Hall - Platform #1\n{small}")
  expect station.links == [
    Link { kind: :escalator, stops: [3, 1], is_one_way: true },
    Link { kind: :elevator, stops: [1, 2], name: "Lift", is_closed: true },
  ]
}

test "case, spacing, comments, a byte-order mark and a repeated journey change nothing" {
  expect parse("\u{feff}# A note\r\n\r\n{small}\r\nJourney\tSTREET  ->  platform #1 ")
    == parse(small)
}

test "a mistake is reported with its line" {
  (line, message) = each(
    ("station Other", "the station already has a name"),
    ("floor g", "there's already a floor called 'g'"),
    ("floor : Roof", "a name is missing"),
    ("inside HALL", "there's already a place called 'HALL'"),
    ("inside North - South", "a place's name can't have ':', ' - ' or ' -> ' in it"),
    ("passage Hall - Cafe", "there's no place called 'Cafe'"),
    ("passage Hall", "name two places, with ' - ' or ' -> ' between them"),
    ("passage Hall - Street -", "a name is missing"),
    ("passage Hall - Hall", "'Hall' is named twice"),
    ("passage Hall - Platform #1", "a passage can't lead to another floor"),
    ("stairs Street - Hall - Platform #1", "only an elevator can join more than two places"),
    ("gate Platform #1 - Platform #2", "a gate joins an inside place to an outside one"),
    ("elevator Street - Hall", "an elevator stops at one place on each floor"),
    ("elevator Hall -> Platform #1", "an elevator runs both ways, so join its places with ' - '"),
    ("closed Lift", "there's no passage, gate or equipment called 'Lift'"),
    ("journey Street -> Hall -> Platform #1", "a journey has just two places"),
  )
  expect mistake_in("{small}\n{line}") == Mistake { line: 9, message }
}

fn mistake_in(text: Str) -> Mistake? {
  _ = parse(text) catch mistake { return mistake }
  none
}

expect mistake_in("") == missing_line("station NAME")
expect mistake_in("station A") == missing_line("journey PLACE -> PLACE")
expect parse("inside Hall") fails Mistake { line: 1, .. }
expect parse("{small}\nlift Hall - Platform #1") fails Mistake { line: 9, .. }
expect parse("{small}\ngate A: Street - Hall\ngate a: Street - Hall") fails Mistake { line: 10, .. }

const example: [u8] = embed "../examples/harbour-cross.station"

test "a damaged file is refused, or names only places that exist" (position: u16, byte: u8?) {
  var damaged = copy example
  at = Int(position) % damaged.size
  if byte is some(new_byte) { damaged[at] = new_byte } else { damaged.truncate(at) }

  station = parse(damaged.utf8_lossy()) catch _ { return }
  expect station.links.all(link => link.stops.all(stop => stop < station.places.size))
  expect station.places.all(place => place.floor < station.floors.size)
}
