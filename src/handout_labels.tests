import random
import ./geometry { Point }
import ./samples { rough_scene }
import ./station_file
import ./view

test "in the example, everything is named and no label hides another, a place or a symbol" {
  station = samples.example()
  scene = Scene.arranged(station)
  labels = place_all(scene)

  texts = labels.map(label => label.block.lines.join(" "))
  expect station.floors.all(floor => texts.has(floor.name) and texts.has(floor.caption))
  expect station.places.all(place => texts.has(place.name))
  expect station.links.filter_map(link => link.name).all(name => texts.has(name))

  things = Obstacles(scene, scene.places, usual_signs.of_all_links(scene)).areas
  for index, label in labels {
    others = labels[..index].map(other => other.area) + things
    for area in others {
      expect (texts[index], label.area.shared_area(area)) == (texts[index], 0)
    }
  }
}

test "long names of places keep clear of the floor's name" {
  (a, b) = ("West ".repeat(12), "East ".repeat(12))
  station =
    station_file.parse("station S\nfloor Ground\ninside {a}\ninside {b}\njourney {a} -> {b}")
  plates = view.View { columns: 1, rows: 2 }
  places: List<Point> = [Point { x: 60, y: 20 }, Point { x: 60, y: 70 }]
  [floor, _, first, second] =
    place_all(Scene { station, view: plates, places, arms: [] }) else panic("four labels")
  expect floor.area.right < min(first.area.left, second.area.left) < 0
}

test "a floor's long caption doesn't run into the next floor's name" {
  station = station_file.parse("""
    station S
    floor Upper Concourse Level: Ticket office, shops, toilets and the bus station
      inside A
    floor Lower Ground
      inside B
    elevator A - B
    journey A -> B
    """)
  [_, caption, next_name, ..] = place_all(Scene.arranged(station)) else panic("too few labels")
  expect caption.area.bottom <= next_name.area.top
}

test "however long a floor's name and caption are, they're whole and clear of other labels" (
  seed: u32,
) {
  var station = samples.random_station(seed, max_places: 4), rng = random.new(seed)
  for edit floor in station.floors {
    floor.name += " Level".repeat(rng.below(8))
    floor.caption = List.filled(rng.below(30), "shops").join(" ")
  }

  labels = place_all(rough_scene(station))
  for index, label in labels[..2 * station.floors.size] {
    floor = station.floors[index / 2]
    expect label.block.lines.join(" ") == if index % 2 == 0 { floor.name } else { floor.caption }
    expect labels[index + 1..].all(other => label.area.shared_area(other.area) == 0)
  }
}

test "a floor called Administration or Zwischengeschoss keeps its name on one line" {
  station = station_file.parse("""
    station Nordbahnhof
    floor Administration
    outside Street
    inside Hall
    floor Zwischengeschoss
    inside Platform
    gate Street - Hall
    elevator Lift: Hall - Platform
    journey Street -> Platform
    """)
  [upper, _, lower, ..] = place_all(Scene.arranged(station)) else panic("too few labels")
  expect upper.block.lines == ["Administration"] and lower.block.lines == ["Zwischengeschoss"]
}
