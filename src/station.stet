// A station as its staff describe it: what is joined to what, with no coordinates.

// Positions in a Station's lists. Floors are counted from the top.
pub type FloorId = Size
pub type PlaceId = Size
pub type LinkId = Size

pub data Floor { name: Text, caption: Text = "" }

pub data Place {
  name: Text,
  floor: FloorId,
  is_inside: Bool,  // of the fare gates
}

// A turnstile is a gate that's too narrow for a wheelchair.
pub type Kind = passage | gate | turnstile | stairs | escalator | elevator

// An elevator has a stop on each floor that it serves, and any other link has two stops.
pub data Link {
  kind: Kind,
  stops: List<PlaceId>,
  name: Text? = none,
  is_one_way: Bool = false,  // It can be entered only at its first stop.
  is_closed: Bool = false,
} where stops.size >= 2

pub data Journey {
  from: PlaceId,
  to: PlaceId,
  is_way_back: Bool = false,  // of a round trip, so it retraces the opposite journey
}

pub data Station {
  name: Text,
  floors: List<Floor> = [],
  places: List<Place> = [],
  links: List<Link> = [],
  journeys: List<Journey> = [],
}

pub fn Station.floor_of(self, place: PlaceId) -> FloorId { @places[place].floor }

pub fn Station.is_inside(self, place: PlaceId) -> Bool { @places[place].is_inside }

pub fn Station.has_gates_between(self, from: PlaceId, to: PlaceId) -> Bool {
  @is_inside(from) != @is_inside(to)
}

// A link's gate stands at the stop that's alone on its side of the fare line, or at the inside one
// if both are. The reader refuses a link that crosses the line and has no such stop.
pub fn Station.has_gate_at(self, link: Link, stop: PlaceId) -> Bool {
  inside = link.stops.count(each => @is_inside(each))
  outside = link.stops.size - inside
  @is_inside(stop) == (inside <= outside)
}

// The highest and the lowest floor that a link reaches.
pub fn Station.floor_span(self, link: Link) -> (FloorId, FloorId) {
  claim every stop in link.stops { result.0 <= @places[stop].floor <= result.1 }
  claim any stop in link.stops { @places[stop].floor == result.0 }
  claim any stop in link.stops { @places[stop].floor == result.1 }

  floors = link.stops.map(stop => @floor_of(stop)).sorted()
  (floors[0], floors[floors.size - 1])
}

// Whether a link stops at a floor, or passes it on the way between two stops.
pub spec fn Station.runs_through(self, link: Link, floor: Int) -> Bool {
  (any stop in link.stops { @places.get(stop) is some(place) and place.floor <= floor })
    and (any stop in link.stops { @places.get(stop) is some(place) and place.floor >= floor })
}
