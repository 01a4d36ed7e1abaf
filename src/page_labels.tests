import ./excerpt { Excerpt }
import ./page_map { PageMap }
import ./paging
import ./samples { rough_scene }
import ./station { Floor, Station }
import ./view { plate_gap }

// At the size for the smallest map, where there's the least room.
fn smallest_maps(station: Station) -> List<PageMap> {
  whole = rough_scene(station)
  paging.booklet(station, station.journeys[0], :main).pages.map(page => {
    notes =
      excerpt.skipped_floors(station, page.legs).map(_ => Block("Gap", :place, 200, :paper(28)))
    page_map.at_smallest_size(Excerpt(whole, page.legs, 1, plate_gap), notes)
  })
}

test "the steps' names all show, and no name is on another, on the line or off the map" (
  seed: u32,
) {
  for map in smallest_maps(samples.winding_station(seed, max_steps: 10)) {
    page = map.all_labels()
    (station, texts) = (map.scene.station, page.labels.map(label => label.block.lines.join(" ")))
    for leg in map.trace.legs {
      ends = [leg.from, leg.to].map(place => station.places[place].name)
      for name in ends[..] + [station.links[leg.link].name].filter_map(name => name) {
        expect texts.count(text => text == name) == 1
      }
    }

    for at, label in page.labels {
      if label.block.lines.is_empty() { continue }
      expect page.labels[..at].all(other => other.area.shared_area(label.area.grown(2)) == 0)
      expect not map.trace.line().any(part => part.meets(label.area.grown(3)))
      expect page.area.including(label.area) == page.area
    }
  }
}

test "a name is beside its place, or a line leads from the place to it" (seed: u32) {
  for map in smallest_maps(samples.winding_station(seed, max_steps: 10)) {
    page = map.all_labels()
    scene = map.scene
    for id, place in scene.station.places {
      label =
        page.labels.first_where(each => each.block.lines.join(" ") == place.name) else continue
      tile = Rect.around(scene.places[id], 86, 42)
      expect scene.shows_place(id)
      expect label.area.meets(tile.grown(9))
        or page.leaders.any(leader => tile.has(leader.from) and label.area.has(leader.to))
    }
  }
}

test "a floor's name and caption have no word split, and stand beside their plate" (seed: u32) {
  var station = samples.winding_station(seed, max_steps: 4)
  for id in 0..station.floors.size {
    station.floors[id] = Floor {
      name: "Intermediate {id}",
      caption: "Zwischengeschoss and interchange",
    }
  }

  for map in smallest_maps(station) {
    page = map.all_labels()
    scene = map.scene
    for id, floor in scene.station.floors {
      (name, caption) = (page.labels[2 * id], page.labels[2 * id + 1])
      expect [name, caption].map(label => label.block.lines.join(" "))
        == [floor.name, floor.caption]
      expect name.area.top == scene.view.grid_corner(0, 0, id).y
      expect not scene.view.is_on_plate(Point { x: caption.area.right, y: caption.area.bottom }, id)
    }
  }
}
