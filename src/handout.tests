import ./layout
import ./samples
import ./station_file

fn first_handout(station: Station) -> Handout {
  Template(Scene(station, layout.arrange(station, swaps_per_piece: 1))).handout(station.journeys[0])
}

// What the <text> elements say, in order.
fn texts(svg: Str) -> List<Text> {
  svg.split_text("<text ")
    .list()[1..]
    .map(element => (element.cut('>').1 else "").cut('<').0)
    .map(text => text.replace("&gt;", ">"))
}

test "each route's numbers come once on its map, and once before its directions" (seed: u32) {
  station = samples.random_station(seed)
  (main, step_free) = first_handout(station).svg.cut_text("<g class='step_free'>")
  for mode in Mode.all {
    column = if mode is :main { main } else { step_free else "" }
    badges = column.split_text("<text class='number'").list()[1..]
    route = routes.find(station, station.journeys[0], mode) else []
    numbers = List.filled_by(route.size, index => index + 1)
    expect badges.filter_map(badge => texts("<text {badge}")[0].to_int()) == numbers + numbers

    page = texts(column).join(" ")
    expect page.contains("There is no") == route.is_empty()
    for index, leg in route {
      expect page.contains("{index + 1} {directions.instruction(station, leg)}")
    }
  }
}

test "the example's transfer warns of the fare gates, and lists what's closed" {
  handout = first_handout(samples.example())
  expect handout.warnings == [(:step_free, :leaves_gates)]
  expect texts(handout.svg).first_items(3)
    == ["Harbour Cross", "Platform 1 to Platform 3", "Main route"]
  expect texts(handout.svg).has("Closed: Elevator D")
  expect handout.svg.count("This transfer leaves the fare gates.") == 1
}

test "a name can't add markup" {
  text =
    "station </title>\nfloor <f>\ninside <script>\ninside A&B\u{1}\njourney <script> -> A&B\u{1}"
  svg = first_handout(station_file.parse(text)).svg
  expect svg.count("</title>") == 1
  expect not ["<f>", "<script>", "A&B", "\u{1}"].any(raw => svg.contains(raw))
}
