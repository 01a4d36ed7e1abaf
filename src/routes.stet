// Finds the route of a journey: the one with the fewest fare gates, and of those the easiest.
// A way back retraces its way out instead, where it may.
import ./station { Journey, Kind, Link, LinkId, PlaceId, Station }

pub type Mode = main | step_free

// One use of a link. A ride in an elevator is one leg, however many floors it passes.
pub data Leg { link: LinkId, from: PlaceId, to: PlaceId }

pub type Route = List<Leg>

pub fn find(station: Station, journey: Journey, mode: Mode) -> Route? {
  require journey.from < station.places.size, journey.to < station.places.size

  // The route can be walked, and no other passes the gates less often.
  claim if result is some(route) { is_permitted(station, journey, mode, route) }
  claim every other: Route {
    if is_permitted(station, journey, mode, other) {
      result is some(route) and gate_count(station, route) <= gate_count(station, other)
    }
  }

  // A passenger in a wheelchair is never sent to stairs or an escalator.
  claim if mode is :step_free and result is some(route) {
    every leg in route { station.links[leg.link].kind is not :stairs | :escalator }
  }

  // A transfer leaves the fare gates only when no permitted route stays inside them.
  claim if is_paid_area(station, journey.from)
      and result is some(route)
      and not stays_inside(station, route) {
    every other: Route {
      if is_permitted(station, journey, mode, other) { not stays_inside(station, other) }
    }
  }

  // A way back retraces its way out whenever the rules above allow that. Any other route is
  // planned.
  claim if journey.is_way_back
      and plan(station, journey.to, journey.from, mode) is some(way_out)
      and may_retrace(station, journey, mode, way_out) {
    result is some(route) and retraces(route, way_out)
  } else {
    result == plan(station, journey.from, journey.to, mode)
  }

  planned = plan(station, journey.from, journey.to, mode)
  if not journey.is_way_back { return planned }

  way_out = plan(station, journey.to, journey.from, mode) else return planned
  if way_out.any(leg => station.links[leg.link].is_one_way) { return planned }

  retraced: Route =
    way_out.reversed().map(leg => Leg { link: leg.link, from: leg.to, to: leg.from })
  proof retracing_leads_back(station, retraced, way_out, journey.to, journey.from)

  // A one-way link may spare a fare in just this direction.
  if planned is some(route) and gates_passed(station, route) < gates_passed(station, retraced) {
    return planned
  }

  prove if is_paid_area(station, journey.from) and gate_count(station, retraced) <= 0 {
    stays_inside(station, retraced)
  } by {
    only_gates_lead_out(station, retraced, journey.from, journey.to)
  }

  retraced
}

pub fn gates_passed(station: Station, route: [Leg]) -> Int {
  claim result == gate_count(station, route)

  route.count(leg => station.has_gates_between(leg.from, leg.to))
}

fn plan(station: Station, from: PlaceId, to: PlaceId, mode: Mode) -> Route? {
  require from < station.places.size, to < station.places.size
  spec journey = Journey { from, to }

  // The route can be walked, and no other passes the gates less often.
  claim if result is some(route) { is_permitted(station, journey, mode, route) }
  claim every other: Route {
    if is_permitted(station, journey, mode, other) {
      result is some(route) and gate_count(station, route) <= gate_count(station, other)
    }
  }

  // So a transfer stays inside the gates if any route does.
  claim every other: Route {
    if is_paid_area(station, from)
        and is_permitted(station, journey, mode, other)
        and stays_inside(station, other) {
      result is some(route) and stays_inside(station, route)
    }
  }

  best = best_routes(station, usable_legs(station, mode), from)
  prove every other: Route {
    if is_permitted(station, journey, mode, other) { reaches(best, to, gate_count(station, other)) }
  } by {
    no_route_is_better(station, best, other, from, to)
  }

  found = try best[to]
  prove if is_paid_area(station, from) and found.gates <= 0 {
    stays_inside(station, found.legs)
  } by {
    only_gates_lead_out(station, found.legs, from, to)
  }

  found.legs
}

// The rules that the claims speak of. They share no code with the search.

pub spec fn is_permitted(station: Station, journey: Journey, mode: Mode, route: [Leg]) -> Bool {
  leads(route, journey.from, journey.to) and every leg in route { may_take(station, mode, leg) }
}

pub spec fn leads(route: [Leg], from: Int, to: Int) -> Bool {
  last = route.last() else return from == to
  last.to == to and leads(route[..route.size - 1], from, last.from)
}

spec fn may_take(station: Station, mode: Mode, leg: Leg) -> Bool {
  link = station.links.get(leg.link) else return false
  not link.is_closed
    and (mode is :main or link.kind is :passage | :gate | :elevator)
    and runs_along(leg, link)
}

spec fn runs_along(leg: Leg, link: Link) -> Bool {
  link.stops.has(leg.from)
    and link.stops.has(leg.to)
    and leg.from != leg.to
    and (not link.is_one_way or leg.from == link.stops[0])
}

pub spec fn is_paid_area(station: Station, place: Int) -> Bool {
  station.places.get(place) is some(found) and found.is_inside
}

pub spec fn stays_inside(station: Station, route: [Leg]) -> Bool {
  every leg in route {
    is_paid_area(station, leg.from) and is_paid_area(station, leg.to)
  }
}

spec fn gates_on(station: Station, leg: Leg) -> Int {
  if is_paid_area(station, leg.from) == is_paid_area(station, leg.to) { 0 } else { 1 }
}

pub spec fn gate_count(station: Station, route: [Leg]) -> Int {
  route.sum(leg => gates_on(station, leg))
}

// It has the same links in the opposite order, each from its other end.
spec fn retraces(route: [Leg], way_out: [Leg]) -> Bool {
  route.size == way_out.size and every at, leg in route {
    earlier = way_out[way_out.size - 1 - at]
    leg.link == earlier.link and leg.from == earlier.to and leg.to == earlier.from
  }
}

// Each leg may be taken backward, and no permitted route passes the gates less often.
spec fn may_retrace(station: Station, way_back: Journey, mode: Mode, way_out: [Leg]) -> Bool {
  (every leg in way_out {
    may_take(station, mode, Leg { ..leg, from: leg.to, to: leg.from })
  })
    and every other: Route {
      if is_permitted(station, way_back, mode, other) {
        gate_count(station, way_out) <= gate_count(station, other)
      }
    }
}

// The search.

table admits(mode: Mode, kind: Kind) -> Bool {
  :main      | _                                   => true
  :step_free | :stairs or :escalator or :turnstile => false
  :step_free | :passage or :gate or :elevator      => true
}

// A station file has no distances, so these only rank the choices. The wait for an elevator is
// worth it only on a long ride.
table effort(kind: Kind, floors: Int) -> Int {
  :passage or :gate or :turnstile | _ => 2
  :escalator                      | _ => 2 + floors
  :stairs                         | _ => 3 + 2 * floors
  :elevator                       | _ => 6 + floors
}

fn legs_along(id: LinkId, link: Link) -> List<Leg> {
  claim every leg: Leg {
    result.has(leg) == (leg.link == id and runs_along(leg, link))
  }

  var legs = List<Leg>()
  for done, from in link.stops {
    invariant every leg: Leg {
      legs.has(leg)
        == (leg.link == id and runs_along(leg, link) and link.stops[..done].has(leg.from))
    }

    if link.is_one_way and from != link.stops[0] { continue }
    legs += link.stops.filter(to => to != from).map(to => Leg { link: id, from, to })
  }

  legs
}

fn usable_legs(station: Station, mode: Mode) -> List<Leg> {
  claim every leg: Leg { result.has(leg) == may_take(station, mode, leg) }

  var legs = List<Leg>()
  for id, link in station.links {
    if not link.is_closed and admits(mode, link.kind) { legs += legs_along(id, link) }
  }

  legs
}

type Candidate { legs: Route = [], gates: Int = 0, effort: Int = 0 }

fn Candidate.followed_by(self, station: Station, leg: Leg) -> Candidate {
  claim result.legs == @legs + [leg] and result.gates == @gates + gates_on(station, leg)

  floors = (station.floor_of(leg.from) - station.floor_of(leg.to)).abs()
  Candidate {
    legs: @legs + [leg],
    gates: @gates + if station.has_gates_between(leg.from, leg.to) { 1 } else { 0 },
    effort: @effort + effort(station.links[leg.link].kind, floors),
  }
}

fn Candidate.beats(self, other: Candidate) -> Bool {
  (@gates, @effort) < (other.gates, other.effort)
}

// The best route to each place, by Bellman and Ford's method: try every leg until none helps.
fn best_routes(station: Station, legs: [Leg], start: PlaceId) -> List<Candidate?> {
  require start < station.places.size
  claim result.size == station.places.size
  claim are_walks(station, legs, start, result) and reaches(result, start, 0)
  claim every leg in legs { is_no_shortcut(station, result, leg) }

  var best = List<Candidate?>.filled(station.places.size, none)
  best[start] = Candidate {}
  loop {
    // Whatever is kept for a place is a real route to it, with a true count of its gates.
    invariant are_walks(station, legs, start, best) and reaches(best, start, 0)

    var has_improved = false
    for done, leg in legs {
      invariant has_improved or every tried in legs[..done] { is_no_shortcut(station, best, tried) }

      before = best[leg.from] else continue
      candidate = before.followed_by(station, leg)
      if best[leg.to] is some(known) and not candidate.beats(known) { continue }
      best[leg.to] = candidate
      has_improved = true
    }

    if not has_improved { return best }
  }
}

// Why the search is right.

spec fn is_walk(station: Station, legs: [Leg], from: Int, to: Int, candidate: Candidate) -> Bool {
  leads(candidate.legs, from, to)
    and candidate.gates == gate_count(station, candidate.legs)
    and every leg in candidate.legs { legs.has(leg) }
}

spec fn are_walks(station: Station, legs: [Leg], start: Int, best: [Candidate?]) -> Bool {
  every place, found in best {
    if found is some(candidate) { is_walk(station, legs, start, place, candidate) }
  }
}

spec fn reaches(best: [Candidate?], place: Int, max_gates: Int) -> Bool {
  0 <= place < best.size and best[place] is some(candidate) and candidate.gates <= max_gates
}

spec fn is_no_shortcut(station: Station, best: [Candidate?], leg: Leg) -> Bool {
  if leg.from < best.size and best[leg.from] is some(before) {
    reaches(best, leg.to, before.gates + gates_on(station, leg))
  } else {
    true
  }
}

// Once no leg is a shortcut, no route is.
proof fn no_route_is_better(
  station: Station,
  best: [Candidate?],
  route: [Leg],
  from: Int,
  to: Int,
) {
  require reaches(best, from, 0), leads(route, from, to)
  require every leg in route { is_no_shortcut(station, best, leg) }
  claim reaches(best, to, gate_count(station, route))

  if route.last() is some(last) {
    no_route_is_better(station, best, route[..route.size - 1], from, last.from)
  }
}

proof fn only_gates_lead_out(station: Station, route: [Leg], from: Int, to: Int) {
  require leads(route, from, to), is_paid_area(station, from), gate_count(station, route) <= 0
  claim stays_inside(station, route) and is_paid_area(station, to)

  if route.last() is some(last) {
    only_gates_lead_out(station, route[..route.size - 1], from, last.from)
  }
}

// Why a retraced route is right.

proof fn retracing_leads_back(station: Station, route: [Leg], way_out: [Leg], from: Int, to: Int) {
  require leads(way_out, from, to), retraces(route, way_out)
  claim leads(route, to, from) and gate_count(station, route) == gate_count(station, way_out)

  if way_out.last() is some(last) {
    retracing_leads_back(station, route[1..], way_out[..way_out.size - 1], from, last.from)
    first_leg_leads_on(route, from)
  }
}

// `leads` takes a route apart from its end, and this builds one up from its start.
proof fn first_leg_leads_on(route: [Leg], to: Int) {
  require route.size > 0, leads(route[1..], route[0].to, to)
  claim leads(route, route[0].from, to)

  if route.size > 1 {
    first_leg_leads_on(route[..route.size - 1], route[route.size - 1].from)
  }
}
