// The part of a station that one page shows. It's a scene of its own, with its own ids, so it's
// drawn just as a whole station is.
import ./geometry { Point }
import ./paging
import ./routes { Leg }
import ./scene { Arm, Scene }
import ./station { Floor, FloorId, Link, LinkId, Place, PlaceId, Station }
import ./view { Gap, View }

pub data Excerpt { scene: Scene, route: List<Leg> }

// It has the floors where `legs` start or end, and the links among those floors.
pub fn Excerpt.new(whole: Scene, legs: [Leg], gap: Gap) -> Excerpt {
  station = whole.station
  floors = paging.floors_of(station, legs)
  cut = Cut { whole, floors, view: View { ..whole.view, gap } }
  places = ids_where(station.places.size, id => cut.has_floor_of(id))
  links = ids_where(station.links.size, id => cut.has_link(id))

  shown = Station {
    name: station.name,
    floors: floors.map(id => station.floors[id]),
    places: places.map(id => Place { ..station.places[id], floor: cut.plate_of(id) }),
    links: links.map(id => Link {
      ..station.links[id],
      stops: cut.arms(id).map(arm => new_id(places, arm.stop)),
    }),
  }

  arms = links.map(id => cut.arms(id).map(arm => Arm {
    ..arm,
    stop: new_id(places, arm.stop),
    path: arm.path.map(point => cut.moved(point, arm.stop)),
  }))

  centers = places.map(id => cut.moved(whole.places[id], id))
  Excerpt {
    scene: Scene { station: shown, view: cut.view, places: centers, arms },
    route: legs.map(leg => Leg {
      link: new_id(links, leg.link),
      from: new_id(places, leg.from),
      to: new_id(places, leg.to),
    }),
  }
}

// The floors that lie between each of the page's plates and the next.
pub fn skipped_floors(station: Station, legs: [Leg]) -> List<List<Floor>> {
  floors = paging.floors_of(station, legs)
  List.filled_by(floors.size - 1, at => copy station.floors[floors[at] + 1..floors[at + 1]])
}

fn ids_where(count: Size, is_kept: fn(Size) -> Bool) -> List<Size> {
  List.filled_by(count, id => Size(id)).filter(is_kept)
}

fn new_id(kept: [Size], id: Size) -> Size { kept.find(id) else panic("it should have been kept") }

// What's kept of a station. Its methods take the whole station's ids.
type Cut { whole: read Scene, floors: List<FloorId>, view: View }

fn Cut.has_floor_of(self, place: PlaceId) -> Bool { @floors.has(@whole.station.floor_of(place)) }

fn Cut.plate_of(self, place: PlaceId) -> FloorId { new_id(@floors, @whole.station.floor_of(place)) }

fn Cut.arms(self, link: LinkId) -> List<Arm> {
  @whole.arms[link].filter(arm => @has_floor_of(arm.stop))
}

fn Cut.has_link(self, link: LinkId) -> Bool { @arms(link).size >= 2 }

// From the whole station's map to the page's.
fn Cut.moved(self, point: Point, level_with: PlaceId) -> Point {
  on_plan = @whole.view.on_plan(point, @whole.station.floor_of(level_with))
  @view.on_page(on_plan, @plate_of(level_with))
}
