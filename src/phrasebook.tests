// What a passenger should read, for the other tests. It shares no code with directions.stet.
import ./routes { Leg }
import ./station { Kind, Station }
import ./symbols { Symbol }

table pattern(kind: Kind, has_name: Bool) -> Str {
  :passage                           | false => "Go to GOAL"
  :passage                           | true  => "Follow NAME to GOAL"
  :gate                              | false => "Go SIDE through the fare gates to GOAL"
  :turnstile                         | false => "Go SIDE through the turnstile to GOAL"
  :gate or :turnstile                | true  => "Go SIDE through NAME to GOAL"
  :stairs                            | false => "Take the stairs SLOPE GOAL"
  :escalator                         | false => "Take the escalator SLOPE GOAL"
  :elevator                          | false => "Take the elevator SLOPE GOAL"
  :stairs or :escalator or :elevator | true  => "Take NAME SLOPE GOAL"
}

pub fn sentence(station: Station, leg: Leg) -> Text {
  (link, from, to) = (station.links[leg.link], station.places[leg.from], station.places[leg.to])
  var words: Text = pattern(link.kind, link.name is not none)
  if from.is_inside != to.is_inside and not words.contains("SIDE") {
    words.add(", going SIDE through the fare gates")
  }

  is_below = station.floors[from.floor + 1..].has(station.floors[to.floor])
  slope = if from.floor == to.floor { "to" } else if is_below { "down to" } else { "up to" }
  floor = if from.floor == to.floor { "" } else { " ({station.floors[to.floor].name})" }
  "{words}."
    .replace("SIDE", if to.is_inside { "in" } else { "out" })
    .replace("SLOPE", slope)
    .replace("NAME", link.name else "")
    .replace("GOAL", to.name + floor)
}

// The signs that a passenger should pass. A ride passes one at each landing on its way.
pub fn signs_along(station: Station, leg: Leg) -> List<Symbol> {
  link = station.links[leg.link]
  floors = [leg.from, leg.to].map(place => station.floor_of(place)).sorted()
  is_crossing = station.places[leg.from].is_inside != station.places[leg.to].is_inside
  gate: List<Symbol> = if is_crossing { [:gate] } else { [] }
  match link.kind {
    :passage | :gate => gate
    :turnstile => [:turnstile]
    :stairs => gate + [:stairs]
    :escalator => gate + [:escalator]
    :elevator => gate + List.filled(
      link.stops.count(stop => floors[0] <= station.floor_of(stop) <= floors[1]),
      Symbol.elevator,
    )
  }
}
