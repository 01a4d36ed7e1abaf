import ./station { Floor, Journey, Place }

// Some of these look like parts of a file's name.
const place_names: List<Text> = [
  "A", "B", "B!", "B_2", "B.main", "B.main-1", "B.step-free-1.svg", "B 1",
]

test "no two pages share a name, and none has a handout's" (goals: [u8; 12]) {
  station = Station {
    name: "S",
    floors: [Floor { name: "G" }],
    places: place_names.map(name => Place { name, floor: 0, is_inside: true }),
    journeys: goals.map(goal => Journey { from: 0, to: goal % place_names.size }),
  }

  var names = for_journeys(station)
  for handout in for_journeys(station) {
    for mode in Mode.all {
      names += List.filled_by(12, at => for_page(handout, mode, at + 1))
    }
  }

  expect Set.of(names).size == names.size
}
