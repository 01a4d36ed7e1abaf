// Puts a route into words.
import ./routes { Leg, Mode, Route, gate_count, is_paid_area, is_permitted, leads, stays_inside }
import ./station { Journey, Link, Station }

// One sentence for each leg.
pub fn instruction(station: Station, leg: Leg) -> Text {
  spec taken = station.links[leg.link]
  spec is_gate = taken.kind is :gate | :turnstile
  spec is_flight_or_ride = taken.kind is :stairs | :escalator | :elevator
  spec was_inside = is_paid_area(station, leg.from)
  spec is_inside = is_paid_area(station, leg.to)
  spec drop = station.places[leg.to].floor - station.places[leg.from].floor

  // "In" leads to the paid area and "out" leads from it, and no fare gate goes unmentioned.
  claim if is_gate {
    result.starts_with(if is_inside { "Go in through " } else { "Go out through " })
  }

  claim if not is_gate and is_inside and not was_inside {
    result.ends_with(", going in through the fare gates.")
  }

  claim if not is_gate and was_inside and not is_inside {
    result.ends_with(", going out through the fare gates.")
  }

  // "Up" leads to a floor that's listed earlier, and "down" to one that's listed later.
  claim if is_flight_or_ride and drop < 0 { result.starts_with("Take {equipment(taken)} up to ") }
  claim if is_flight_or_ride and drop > 0 { result.starts_with("Take {equipment(taken)} down to ") }
  claim if is_flight_or_ride and drop == 0 { result.starts_with("Take {equipment(taken)} to ") }

  link = station.links[leg.link]
  from_floor = station.floor_of(leg.from)
  to = station.places[leg.to]

  side = if to.is_inside { "in" } else { "out" }
  slope = if to.floor < from_floor { " up" } else if to.floor > from_floor { " down" } else { "" }
  var goal = to.name
  if to.floor != from_floor { goal.add(" ({station.floors[to.floor].name})") }

  var sentence: Text = match link.kind {
    :gate => return "Go {side} through {link.name else "the fare gates"} to {goal}."
    :turnstile => return "Go {side} through {link.name else "the turnstile"} to {goal}."
    :passage => if link.name is some(name) { "Follow {name} to {goal}" } else { "Go to {goal}" }
    :stairs | :escalator | :elevator => "Take {equipment(link)}{slope} to {goal}"
  }

  if station.has_gates_between(leg.from, leg.to) {
    sentence.add(", going {side} through the fare gates")
  }

  sentence + "."
}

fn equipment(link: Link) -> Text { link.name else "the {link.kind.name}" }

// What a passenger should know before setting out.
pub table Warning    | text: Str {
  no_route           | "There is no open route."
  no_step_free_route | "There is no step-free route."
  leaves_gates       | "This transfer leaves the fare gates."
  enters_gates       | "This route passes inside the fare gates."
  extra_gates        | "This route passes the fare gates more than once."
}

fn warning(station: Station, journey: Journey, mode: Mode, route: Route?) -> Warning? {
  claim (result == :no_route) == (route is none and mode is :main)
  claim (result == :no_step_free_route) == (route is none and mode is :step_free)
  claim if route is some(legs) and leads(legs, journey.from, journey.to) {
    // A transfer is warned exactly when it leaves the fare gates.
    (result == :leaves_gates) == (is_transfer(station, journey) and not stays_inside(station, legs))
      and (result == :enters_gates)
        == (is_outside_walk(station, journey) and not stays_outside(station, legs))
      and (result == :extra_gates)
        == (not is_transfer(station, journey)
          and not is_outside_walk(station, journey)
          and gate_count(station, legs) > 1)
  }

  legs = route else return if mode is :main { :no_route } else { :no_step_free_route }
  gates = routes.gates_passed(station, legs)
  prove if leads(legs, journey.from, journey.to) {
    gates_tell_sides(station, legs, journey.from, journey.to)
  } by {
    count_gates(station, legs, journey.from, journey.to)
  }

  if gates <= 1 { return none }
  if station.has_gates_between(journey.from, journey.to) { return :extra_gates }
  if station.is_inside(journey.from) { :leaves_gates } else { :enters_gates }
}

spec fn is_transfer(station: Station, journey: Journey) -> Bool {
  is_paid_area(station, journey.from) and is_paid_area(station, journey.to)
}

spec fn is_outside_walk(station: Station, journey: Journey) -> Bool {
  not is_paid_area(station, journey.from) and not is_paid_area(station, journey.to)
}

spec fn stays_outside(station: Station, route: [Leg]) -> Bool {
  every leg in route {
    not is_paid_area(station, leg.from) and not is_paid_area(station, leg.to)
  }
}

// A route ends on the side where it began if it passes an even number of gates, and it never
// changes sides if it passes none.
spec fn gates_tell_sides(station: Station, route: [Leg], from: Int, to: Int) -> Bool {
  gates = gate_count(station, route)
  keeps_to_side = if is_paid_area(station, from) {
    stays_inside(station, route)
  } else {
    stays_outside(station, route)
  }

  gates >= 0
    and (gates % 2 == 0) == (is_paid_area(station, from) == is_paid_area(station, to))
    and (gates == 0) == keeps_to_side
}

proof fn count_gates(station: Station, route: [Leg], from: Int, to: Int) {
  require leads(route, from, to)
  claim gates_tell_sides(station, route, from, to)

  if route.last() is some(last) {
    count_gates(station, route[..route.size - 1], from, last.from)
  }
}

// A journey's route in one mode, with what's to be said about it.
pub data Advice { route: Route?, warning: Warning? }

pub fn advise(station: Station, journey: Journey, mode: Mode) -> Advice {
  require journey.from < station.places.size, journey.to < station.places.size
  claim result.route == routes.find(station, journey, mode)
  claim is_true_warning(station, journey, mode, result.warning)

  route = routes.find(station, journey, mode)
  Advice { route, warning: warning(station, journey, mode, route) }
}

// Passengers are told that there's no route exactly when there's none, and that a transfer leaves
// the fare gates exactly when it can be made, but not without leaving them. The other two warnings
// are likewise given exactly when no route would spare them.
pub spec fn is_true_warning(
  station: Station,
  journey: Journey,
  mode: Mode,
  given: Warning?,
) -> Bool {
  can_go = any route: Route { is_permitted(station, journey, mode, route) }
  can_stay_inside = any route: Route {
    is_permitted(station, journey, mode, route) and stays_inside(station, route)
  }

  can_stay_outside = any route: Route {
    is_permitted(station, journey, mode, route) and stays_outside(station, route)
  }

  can_cross_once = any route: Route {
    is_permitted(station, journey, mode, route) and gate_count(station, route) <= 1
  }

  changes_sides = not is_transfer(station, journey) and not is_outside_walk(station, journey)
  (given == :no_route) == (not can_go and mode is :main)
    and (given == :no_step_free_route) == (not can_go and mode is :step_free)
    and (given == :leaves_gates)
      == (is_transfer(station, journey) and can_go and not can_stay_inside)
    and (given == :enters_gates)
      == (is_outside_walk(station, journey) and can_go and not can_stay_outside)
    and (given == :extra_gates) == (changes_sides and can_go and not can_cross_once)
}
