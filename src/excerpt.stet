// The part of a station that one page shows. It's a scene of its own, with its own ids, so it's
// drawn just as a whole station is.
import ./geometry { Point, Rect }
import ./paging
import ./routes { Leg }
import ./scene { Arm, Scene, margin_across, margin_deep }
import ./station { Floor, FloorId, Link, LinkId, Place, PlaceId, Station }
import ./view { Gap, View, cell_depth, cell_width }

pub data Excerpt { scene: Scene, route: List<Leg> }

// It has the floors where `legs` start or end, and the links among those floors. Its plates are
// cropped to the cells that the legs use, and `border` more on each side.
pub fn Excerpt.new(whole: Scene, legs: [Leg], border: Size, gap: Gap) -> Excerpt {
  station = whole.station
  floors = paging.floors_of(station, legs)
  cells = cells_around(whole, legs, border)
  view = View { columns: cells.width(), rows: cells.height(), gap }
  cut = Cut { whole, floors, cells, view }
  places = ids_where(station.places.size, id => cut.has_floor_of(id))
  links = ids_where(station.links.size, id => cut.has_link(id))

  shown = Station {
    name: station.name,
    floors: floors.map(id => station.floors[id]),
    places: places.map(id => Place { ..station.places[id], floor: cut.plate_of(id) }),
    links: links.map(id => Link {
      ..station.links[id],
      stops: cut.arms(id).map(arm => new_id(places, arm.stop)),
    }),
  }

  arms = links.map(id => cut.arms(id).map(arm => Arm {
    ..arm,
    stop: new_id(places, arm.stop),
    path: arm.path.map(point => cut.moved(point, arm.stop)),
  }))

  centers = places.map(id => cut.moved(whole.places[id], id))
  Excerpt {
    scene: Scene { station: shown, view, places: centers, arms },
    route: legs.map(leg => Leg {
      link: new_id(links, leg.link),
      from: new_id(places, leg.from),
      to: new_id(places, leg.to),
    }),
  }
}

// The floors that lie between each of the page's plates and the next.
pub fn skipped_floors(station: Station, legs: [Leg]) -> List<List<Floor>> {
  floors = paging.floors_of(station, legs)
  List.filled_by(floors.size - 1, at => copy station.floors[floors[at] + 1..floors[at + 1]])
}

// These cells hold the whole width of every corridor that the legs follow.
fn cells_around(whole: Scene, legs: [Leg], border: Size) -> Rect {
  var points = List<Point>()
  for leg in legs {
    for end in [leg.from, leg.to] {
      floor = whole.station.floor_of(end)
      points += whole.outward_path(leg.link, end).map(point => whole.view.on_plan(point, floor))
    }
  }

  var used = Rect.around(points[0], 0, 0)
  for point in points {
    used = used.including(Rect.around(point, 2 * margin_across, 2 * margin_deep))
  }

  Rect {
    left: max(used.left / cell_width - border, 0),
    top: max(used.top / cell_depth - border, 0),
    right: min(used.right.ceil_div(cell_width) + border, whole.view.columns),
    bottom: min(used.bottom.ceil_div(cell_depth) + border, whole.view.rows),
  }
}

fn ids_where(count: Size, is_kept: fn(Size) -> Bool) -> List<Size> {
  List.filled_by(count, id => Size(id)).filter(is_kept)
}

fn new_id(kept: [Size], id: Size) -> Size { kept.find(id) else panic("it should have been kept") }

// What's kept of a station. Its methods take the whole station's ids.
type Cut { whole: read Scene, floors: List<FloorId>, cells: Rect, view: View }

fn Cut.has_floor_of(self, place: PlaceId) -> Bool { @floors.has(@whole.station.floor_of(place)) }

fn Cut.plate_of(self, place: PlaceId) -> FloorId { new_id(@floors, @whole.station.floor_of(place)) }

fn Cut.arms(self, link: LinkId) -> List<Arm> {
  @whole.arms[link].filter(arm => @has_floor_of(arm.stop))
}

// A corridor can be cut off at a plate's edge, but a flight or a shaft has to stand on its plates.
fn Cut.has_link(self, link: LinkId) -> Bool {
  arms = @arms(link)
  if arms.size < 2 { return false }
  @plate_of(arms[0].stop) == @plate_of(arms[1].stop)
    or arms.all(arm => @view.is_on_plate(@moved(arm.end(), arm.stop), @plate_of(arm.stop)))
}

// From the whole station's map to the page's.
fn Cut.moved(self, point: Point, level_with: PlaceId) -> Point {
  on_plan = @whole.view.on_plan(point, @whole.station.floor_of(level_with))
  @view.on_page(
    on_plan.moved(-@cells.left * cell_width, -@cells.top * cell_depth),
    @plate_of(level_with),
  )
}
