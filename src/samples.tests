// Stations for the other tests.
import random
import ./station { Journey, Kind, Station }
import ./station_file

pub const example_file: [u8] = embed "../examples/harbour-cross.station"

pub fn example() -> Station { station_file.parse(example_file.utf8_lossy()) }

// A station with any kind of link, between any places that a file may join. It's often in several
// parts, and may have empty floors and parallel links.
pub fn random_station(seed: u32, max_places: Int = 7) -> Station {
  var rng = random.new(seed)
  floor_count = rng.between(1, 4)
  place_count = rng.between(2, max_places)
  var text = "station Random\njourney p0 -> p{place_count - 1}\n"
  floors = List.filled_by(place_count, _ => rng.below(floor_count))
  for floor in 0..floor_count {
    text.add("floor F{floor}\n")
    for place in 0..place_count {
      side = if rng.chance(0.6) { "inside" } else { "outside" }
      if floors[place] == floor { text.add("{side} p{place}\n") }
    }
  }

  names = List.filled_by(place_count, place => "p{place}")
  for number in 0..4 * place_count {
    kind = Kind.all[rng.below(Kind.all.size)]
    stop_count = if kind is :elevator { rng.between(2, min(3, place_count)) } else { 2 }
    joiner = if rng.chance(0.2) { " -> " } else { " - " }
    var lines = "{kind.name} L{number}: {rng.sample(names, stop_count).join(joiner)}\n"
    if rng.chance(0.15) { lines.add("closed L{number}\n") }
    _ = station_file.parse(text + lines) catch _ { continue }
    text.add(lines)
  }

  station_file.parse(text)
}

pub fn all_journeys(station: Station) -> List<Journey> {
  var journeys = List<Journey>()
  for from in 0..station.places.size {
    for to in 0..station.places.size {
      if from != to { journeys.push(Journey { from, to }) }
    }
  }

  journeys
}
