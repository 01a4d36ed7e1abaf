import ./layout
import ./samples

test "in the example, everything is named and no label hides another, a place or a symbol" {
  station = samples.example()
  scene = Scene(station, layout.arrange(station))
  labels = place_all(scene)

  texts = labels.map(label => label.block.lines.join(" "))
  expect station.floors.all(floor => texts.has(floor.name) and texts.has(floor.caption))
  expect station.places.all(place => texts.has(place.name))
  expect station.links.filter_map(link => link.name).all(name => texts.has(name))

  for index, label in labels {
    others = labels[..index].map(other => other.area) + Obstacles.of(scene).areas
    for area in others {
      expect (texts[index], label.area.shared_area(area)) == (texts[index], 0)
    }
  }
}
