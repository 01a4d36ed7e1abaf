import ./phrasebook
import ./samples
import ./station_file

fn first_journey_in_words(station: Station, mode: Mode) -> List<Text> {
  route = routes.find(station, station.journeys[0], mode) else panic("there should be a route")
  route.map(leg => instruction(station, leg))
}

test "the example's transfer is put into words, by its main and its step-free route" {
  expect first_journey_in_words(samples.example(), :main)
    == ["Go to Transfer Hall.", "Take the stairs down to Lower Hall (B3).", "Go to Platform 3."]
  expect first_journey_in_words(samples.example(), :step_free) == [
    "Take Elevator B up to West Concourse (B1).",
    "Go out through West Gates to West Ticket Hall.",
    "Go to Arcade.",
    "Go to East Ticket Hall.",
    "Go in through East Gates to East Concourse.",
    "Take Elevator C down to Lower Hall (B3).",
    "Go to Platform 3.",
  ]
}

const in_and_out = """
  station In and Out
  floor G
    outside A
    inside B
    outside C
    inside D
    inside Island
  passage the Bridge: A - B
  stairs B - C
  turnstile C - D
  """

test "the fare gates are mentioned on any link that crosses them" {
  expect first_journey_in_words(station_file.parse("{in_and_out}\njourney A -> D"), :main) == [
    "Follow the Bridge to B, going in through the fare gates.",
    "Take the stairs to C, going out through the fare gates.",
    "Go in through the turnstile to D.",
  ]
}

test "every use of every link is put as the phrasebook has it" (seed: u32) {
  station = samples.random_station(seed, max_places: 10)
  for id, link in station.links {
    for from in link.stops {
      for to in link.stops.filter(stop => stop != from) {
        leg = Leg { link: id, from, to }
        expect instruction(station, leg) == phrasebook.sentence(station, leg)
      }
    }
  }
}

fn warning_for(places: Str, mode: Mode) -> Warning? {
  station = station_file.parse("{in_and_out}\njourney {places}")
  advise(station, station.journeys[0], mode).warning
}

expect warning_for("A -> B", :step_free) is none
expect warning_for("A -> C", :main) == :enters_gates
expect warning_for("B -> D", :main) == :leaves_gates
expect warning_for("A -> D", :main) == :extra_gates
expect warning_for("A -> D", :step_free) == :no_step_free_route
expect warning_for("A -> Island", :main) == :no_route

test "a way back is warned about gates only if no route would spare them" {
  (goal, expected) = each(("C", Warning.enters_gates), ("D", Warning.extra_gates))
  has_shortcut = each(true, false)
  shortcut = if has_shortcut { "passage C -> A" } else { "" }
  station = station_file.parse("{in_and_out}\n{shortcut}\njourney A -> {goal}")
  expect advise(station, samples.way_back(station.journeys[0]), :main).warning
    == if has_shortcut { none } else { expected }
}
