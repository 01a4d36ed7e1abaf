import ./samples
import ./station_file

const interchange = """
  station Interchange
  floor G
    inside West
    outside Street
    inside East
  floor B1
    inside West Tunnel
    inside East Tunnel
  turnstile Narrow: West - Street
  gate Wide: West - Street
  gate East Gate: Street - East
  elevator West Lift: West - West Tunnel
  passage Tunnel: West Tunnel - East Tunnel
  escalator Up: East Tunnel -> East
  elevator East Lift: East - East Tunnel
  """

// The names of the links on the route of the journey that `lines` asks for.
fn taken(lines: Str, mode: Mode) -> Text? {
  station = station_file.parse("{interchange}\n{lines}")
  links_taken(station, station.journeys[0], mode)
}

fn links_taken(station: Station, journey: Journey, mode: Mode) -> Text? {
  route = try find(station, journey, mode)
  route.filter_map(leg => station.links[leg.link].name).join(", ")
}

test "a transfer goes the long way round to stay inside the gates" {
  expect taken("journey West -> East", :main) == "West Lift, Tunnel, Up"
  expect taken("journey West -> East", :step_free) == "West Lift, Tunnel, East Lift"
}

test "a closed elevator sends only the step-free route outside, by the wide gate" {
  expect taken("closed East Lift\njourney West -> East", :main) == "West Lift, Tunnel, Up"
  expect taken("closed East Lift\njourney West -> East", :step_free) == "Wide, East Gate"
  expect taken("closed East Lift\nclosed Wide\njourney West -> East", :step_free) is none
}

test "nobody is sent down an up escalator" {
  expect taken("journey East -> East Tunnel", :main) == "East Lift"
}

// The same, for that journey's way back.
fn taken_back(lines: Str, mode: Mode) -> Text? {
  station = station_file.parse("{interchange}\n{lines}")
  links_taken(station, samples.way_back(station.journeys[0]), mode)
}

test "a way back retraces the way out, though an escalator would be easier" {
  expect taken("journey East -> West", :main) == "East Lift, Tunnel, West Lift"
  expect taken_back("journey East -> West", :main) == "West Lift, Tunnel, East Lift"
}

test "nobody is sent back down an up escalator, and the other route is still retraced" {
  lines = "passage Subway: East -> West\njourney West -> East"
  expect taken(lines, :main) == "West Lift, Tunnel, Up"
  expect taken_back(lines, :main) == "Subway"
  expect taken_back(lines, :step_free) == "East Lift, Tunnel, West Lift"
}

test "nobody is sent back through a one-way gate, even if that leaves no route" {
  lines = "closed Wide\nclosed East Gate\ngate Exit: West -> Street\njourney West -> Street"
  expect taken(lines, :step_free) == "Exit"
  expect taken_back(lines, :step_free) is none
}

test "a transfer that had to leave the gates comes back inside them if it can" {
  lines = "closed East Lift\njourney East -> West"
  expect taken(lines, :main) == "East Gate, Narrow"
  expect taken_back(lines, :main) == "West Lift, Tunnel, Up"
}

test "a way back with nothing to retrace is planned" {
  lines = "closed East Lift\nclosed East Gate\njourney East -> West"
  expect taken(lines, :main) is none
  expect taken_back(lines, :main) == "West Lift, Tunnel, Up"
}

// The model tries every route that visits no place twice.
fn all_routes(station: Station, mode: Mode, visited: List<PlaceId>, goal: PlaceId) -> List<Route> {
  from = visited[visited.size - 1]
  if from == goal { return [[]] }

  var routes = List<Route>()
  for id, link in station.links {
    if link.is_closed or not link.stops.has(from) { continue }
    if link.is_one_way and link.stops[0] != from { continue }
    if mode is :step_free and link.kind is :stairs | :escalator | :turnstile { continue }
    for to in link.stops.filter(stop => not visited.has(stop)) {
      for rest in all_routes(station, mode, visited + [to], goal) {
        routes.push([Leg { link: id, from, to }] + rest)
      }
    }
  }

  routes
}

fn model_cost(station: Station, route: Route) -> (Int, Int) {
  var gates = 0, total_effort = 0
  for leg in route {
    (from, to) = (station.places[leg.from], station.places[leg.to])
    if from.is_inside != to.is_inside { gates += 1 }
    floors = (from.floor - to.floor).abs()
    total_effort += match station.links[leg.link].kind {
      :escalator => 2 + floors
      :stairs => 3 + 2 * floors
      :elevator => 6 + floors
      else => 2
    }
  }

  (gates, total_effort)
}

test "the route is as good as the best of all routes" (seed: u32, mode: Mode) {
  station = samples.random_station(seed)
  for journey in samples.all_journeys(station) {
    routes = all_routes(station, mode, [journey.from], journey.to)
    found = find(station, journey, mode)
    expect (found is none) == routes.is_empty()
    if found is some(route) {
      expect routes.has(route)
      expect routes.all(other => model_cost(station, route) <= model_cost(station, other))
    }
  }
}

test "a way back retraces if that can be walked and has the fewest gates, or else is planned" (
  seed: u32,
  mode: Mode,
) {
  station = samples.random_station(seed)
  for journey in samples.all_journeys(station) {
    var retraced = List<Leg>()
    for leg in find(station, journey, mode) else [] {
      retraced.insert(0, Leg { link: leg.link, from: leg.to, to: leg.from })
    }

    routes = all_routes(station, mode, [journey.to], journey.from)
    has_needless_gates =
      routes.any(route => model_cost(station, route).0 < model_cost(station, retraced).0)
    found = find(station, samples.way_back(journey), mode)
    if routes.has(retraced) and not has_needless_gates {
      expect found == retraced
    } else {
      expect found == find(station, Journey { from: journey.to, to: journey.from }, mode)
    }
  }
}
