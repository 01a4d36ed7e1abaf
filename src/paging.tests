import ./samples

// Each page's first and last number, and its floors.
fn outline(station: Station, mode: Mode) -> List<Text> {
  booklet(station, station.journeys[0], mode).pages.map(page => {
    floors = floors_of(station, page.legs).map(floor => station.floors[floor].name)
    "{page.steps_before + 1}-{page.steps_before + page.legs.size}: {floors.join(" ")}"
  })
}

expect outline(samples.junction(), :step_free) == ["1-7: B1 B3 B4", "8-10: 2F G B1"]
expect outline(samples.example(), :step_free) == ["1-7: B1 B2 B3"]

fn floor_count(station: Station, legs: [Leg]) -> Int {
  Set.of(legs.flat_map(leg => [leg.from, leg.to].map(place => station.places[place].floor))).size
}

test "pages give the route in order, and each takes as many steps as it can" (seed: u32) {
  station = samples.winding_station(seed, max_steps: 30)
  pages = booklet(station, station.journeys[0], :main).pages
  expect pages.flat_map(page => page.legs) == routes.find(station, station.journeys[0], :main)
  for at, page in pages {
    expect page.steps_before == pages[..at].sum(earlier => earlier.legs.size)
    expect 1 <= page.legs.size <= 8 and floor_count(station, page.legs) <= 3
    if pages.get(at + 1) is some(next) {
      expect page.legs.size == 8 or floor_count(station, page.legs + [next.legs[0]]) > 3
    }
  }
}

test "a route that doesn't exist has one page, with its warning" {
  station = Station { ..samples.example(), links: [] }
  missing = booklet(station, station.journeys[0], :main)
  expect missing.warning == :no_route
  expect missing.pages == [Stretch { steps_before: 0, legs: [] }]
}
