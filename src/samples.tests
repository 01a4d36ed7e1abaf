// Stations for the other tests.
import random
import ./scene { Scene }
import ./station { Floor, Journey, Kind, Link, Place, PlaceId, Station }
import ./station_file

pub const example_file: [u8] = embed "../examples/harbour-cross.station"

pub fn example() -> Station { station_file.parse(example_file.utf8_lossy()) }

pub const junction_file: [u8] = embed "../examples/central-junction.station"

pub fn junction() -> Station { station_file.parse(junction_file.utf8_lossy()) }

// A barely arranged station is quick to make, and has many more obstacles than a finished one.
pub fn rough_scene(station: Station) -> Scene { Scene.arranged(station, swaps_per_piece: 1) }

// Some look like a keyword, a joiner or a comment, which a name is allowed to.
const words = ["Hall", "Platform #", "Café ", "Mid-way ", "A->B ", "Closed ", "Inside Gate "]

fn random_name(edit rng: random.Rng, number: Int) -> Text {
  "{words[rng.below(words.size)]}{number}"
}

// A station with any kind of link, between any places that a file may join. It's often in several
// parts, and may have empty floors and parallel links. The reader has no part in making it.
pub fn random_station(seed: u32, max_places: Int = 7) -> Station {
  var rng = random.new(seed)
  var station = Station { name: "Random Road" }
  for floor in 0..rng.between(1, 4) {
    station.floors.push(Floor {
      name: "F{floor}",
      caption: if rng.chance(0.5) { "" } else { "A: B" },
    })
  }

  floors = List.filled_by(rng.between(2, max_places), _ => rng.below(station.floors.size))
  for id, floor in floors.sorted() {
    station.places.push(Place {
      name: random_name(edit rng, id),
      floor,
      is_inside: rng.chance(0.6),
    })
  }

  for id in 0..4 * station.places.size {
    var link = random_link(edit rng, station)
    link.is_closed = rng.chance(0.15)
    if link.is_closed or rng.chance(0.6) { link.name = "{random_name(edit rng, id)} Link" }
    if can_be_built(station, link) { station.links.push(link) }
  }

  station.journeys = rng.sample(all_journeys(station), rng.between(1, 3))
  station
}

// A station whose one journey has to visit every place in turn, wandering among up to six floors.
// Its other links are closed, and its elevators may have stops that a ride doesn't use.
pub fn winding_station(seed: u32, max_steps: Int = 20) -> Station {
  var rng = random.new(seed), floor = 0
  floors = List.filled_by(rng.between(1, 6), id => Floor { name: "F{id}", caption: "Level {id}" })
  var station = Station { name: "Winding Way", floors }
  for id in 0..=rng.between(1, max_steps) {
    if rng.chance(0.4) { floor = rng.below(station.floors.size) }
    name = random_name(edit rng, id)
    station.places.push(Place { name, floor, is_inside: rng.chance(0.8) })
  }

  for id in 1..station.places.size {
    kinds = Kind.all.filter(kind => can_be_built(station, Link { kind, stops: [id - 1, id] }))
    var link = Link { kind: kinds[rng.below(kinds.size)], stops: [id - 1, id] }
    if rng.chance(0.6) { link.name = "{random_name(edit rng, id)} Way" }

    // This stop is a dead end, so it makes no shortcut.
    spare = station.places.size
    if link.kind is :elevator {
      level = rng.below(station.floors.size)
      station.places.push(Place { name: "Spare {id}", floor: level, is_inside: rng.chance(0.5) })
      longer = Link { ..link, stops: link.stops + [spare] }
      if can_be_built(station, longer) { link = longer }
    }

    station.links.push(link)
    station.journeys = [Journey { from: 0, to: id }]
  }

  for id in 0..station.places.size {
    link = Link { ..random_link(edit rng, station), name: "Shut {id}", is_closed: true }
    if can_be_built(station, link) { station.links.push(link) }
  }

  station
}

// It has no name, and may be one that can't be built.
pub fn random_link(edit rng: random.Rng, station: Station) -> Link {
  kind = Kind.all[rng.below(Kind.all.size)]
  stop_count = if kind is :elevator or rng.chance(0.05) { rng.between(2, 4) } else { 2 }
  stops = rng.sample(List.filled_by(station.places.size, id => PlaceId(id)), stop_count)
  Link { kind, stops, is_one_way: rng.chance(0.2) }
}

// This follows the table of links in README.md.
pub fn can_be_built(station: Station, link: Link) -> Bool {
  ends = link.stops.map(stop => station.places[stop])
  is_level_pair = ends.size == 2 and ends[0].floor == ends[1].floor
  match link.kind {
    :passage => is_level_pair
    :gate | :turnstile => is_level_pair and ends[0].is_inside != ends[1].is_inside
    :stairs | :escalator => ends.size == 2
    :elevator => not link.is_one_way
      and ends.all(end => ends.count(other => other.floor == end.floor) == 1)
      and [true, false].any(side => ends.count(end => end.is_inside == side) <= 1)
  }
}

pub fn all_journeys(station: Station) -> List<Journey> {
  var journeys = List<Journey>()
  for from in 0..station.places.size {
    for to in 0..station.places.size {
      if from != to { journeys.push(Journey { from, to }) }
    }
  }

  journeys
}

pub fn way_back(way_out: Journey) -> Journey {
  Journey { from: way_out.to, to: way_out.from, is_way_back: true }
}
