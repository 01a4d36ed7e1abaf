// Puts a route into words.
import ./routes { Leg, Mode, Route }
import ./station { Journey, Station }

// One sentence for each leg.
pub fn instruction(station: Station, leg: Leg) -> Text {
  link = station.links[leg.link]
  from_floor = station.floor_of(leg.from)
  to = station.places[leg.to]

  side = if to.is_inside { "in" } else { "out" }
  slope = if to.floor < from_floor { " up" } else if to.floor > from_floor { " down" } else { "" }
  var goal = to.name
  if to.floor != from_floor { goal.add(" ({station.floors[to.floor].name})") }

  var sentence: Text = match link.kind {
    :gate => return "Go {side} through {link.name else "the fare gates"} to {goal}."
    :turnstile => return "Go {side} through {link.name else "the turnstile"} to {goal}."
    :passage => if link.name is some(name) { "Follow {name} to {goal}" } else { "Go to {goal}" }
    :stairs | :escalator | :elevator =>
      "Take {link.name else "the {link.kind.name}"}{slope} to {goal}"
  }

  if station.has_gates_between(leg.from, leg.to) {
    sentence.add(", going {side} through the fare gates")
  }

  sentence + "."
}

// What a passenger should know before setting out.
pub table Warning    | text: Str {
  no_route           | "There is no open route."
  no_step_free_route | "There is no step-free route."
  leaves_gates       | "This transfer leaves the fare gates."
  enters_gates       | "This route passes inside the fare gates."
  extra_gates        | "This route passes the fare gates more than once."
}

pub fn warning(station: Station, journey: Journey, mode: Mode, route: Route?) -> Warning? {
  legs = route else return if mode is :main { :no_route } else { :no_step_free_route }
  if legs.count(leg => station.has_gates_between(leg.from, leg.to)) <= 1 { return none }
  if station.has_gates_between(journey.from, journey.to) { return :extra_gates }
  if station.is_inside(journey.from) { :leaves_gates } else { :enters_gates }
}
