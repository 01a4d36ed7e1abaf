import ./layout
import ./samples
import ./station_file

fn symbols_of(lines: Str) -> List<Symbol> {
  places = "floor G\noutside Street\noutside Shop\ninside Hall\nfloor B1\ninside Platform"
  station = station_file.parse("station S\n{places}\njourney Street -> Hall\n{lines}")
  signs(Scene(station, layout.arrange(station, swaps_per_piece: 1)), 0).map(sign => sign.symbol)
}

expect symbols_of("passage Street - Shop") == []
expect symbols_of("passage Street - Hall") == [:gate]
expect symbols_of("passage P: Street - Shop\nclosed P") == [:closed]
expect symbols_of("stairs Street - Platform") == [:stairs, :gate]
expect symbols_of("elevator Hall - Platform") == [:elevator, :elevator]
expect symbols_of("elevator Street - Platform") == [:elevator, :elevator, :gate]

test "each leg is traced, and numbered at the place that it reaches" (seed: u32) {
  station = samples.random_station(seed)
  scene = Scene(station, layout.arrange(station, swaps_per_piece: 1))
  route = routes.find(station, station.journeys[0], :main) else []
  svg = draw(scene, route).into_text()
  expect svg.count("class='plate'") == station.floors.size
  expect svg.count("class='tile ") == station.places.size
  expect svg.count("class='route'") == route.size and svg.count("class='number'") == route.size
  expect svg.count("class='arrow'") == route.size
  for index, leg in route {
    expect svg.contains(polyline("route", scene.path(leg)).text())
    expect svg.contains(symbols.number_badge(scene.places[leg.to], index + 1).text())
  }
}
