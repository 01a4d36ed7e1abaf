// Divides a route's steps among printed pages.
import ./directions { Advice, Warning, is_true_warning }
import ./routes { Leg, Mode }
import ./station { FloorId, Journey, Station }

const max_steps = 8
const max_floors = 3

// The steps on one page. The first has the number `steps_before + 1`.
pub data Stretch { steps_before: Size, legs: List<Leg> }

// One route's pages. The warning is kept here, so that no page can have a different one.
pub data Booklet { journey: Journey, mode: Mode, warning: Warning?, pages: List<Stretch> }

pub fn booklet(station: Station, journey: Journey, mode: Mode) -> Booklet {
  require journey.from < station.places.size, journey.to < station.places.size
  claim result.journey == journey and result.mode == mode
  claim is_true_warning(station, journey, mode, result.warning)

  // The pages have the route that a handout has. A route that doesn't exist has one, with no steps.
  claim if routes.find(station, journey, mode) is some(route) {
    are_pages_of(route, result.pages)
  } else {
    result.pages.size == 1 and result.pages[0].legs.is_empty()
  }

  Advice { route, warning } = directions.advise(station, journey, mode)
  pages: List<Stretch> = if route is some(legs) {
    split(station, legs)
  } else {
    [Stretch { steps_before: 0, legs: [] }]
  }

  Booklet { journey, mode, warning, pages }
}

// Read in order, the pages give each step once, and each under its number in the whole route.
spec fn are_pages_of(route: [Leg], pages: [Stretch]) -> Bool {
  pages.flat_map(page => page.legs) == route and every at, page in pages {
    page.steps_before == pages[..at].sum(earlier => earlier.legs.size)
  }
}

fn split(station: Station, route: [Leg]) -> List<Stretch> {
  claim are_pages_of(route, result)
  claim every page in result {
    1 <= page.legs.size <= 8 and floors_of(station, page.legs).size <= 3
  }

  // A page ends early only where the next step would bring a fourth floor.
  claim every page in result {
    end = page.steps_before + page.legs.size
    if end < route.size and page.legs.size < 8 {
      floors_of(station, route[page.steps_before..end + 1]).size > 3
    }
  }

  var pages = List<Stretch>(), start = 0
  while start < route.size {
    var end = start + 1
    while end < route.size
        and end - start < max_steps
        and floors_of(station, route[start..end + 1]).size <= max_floors {
      end += 1
    }

    pages.push(Stretch { steps_before: start, legs: route[start..end] })
    start = end
  }

  pages
}

// The floors where these steps start or end, from the top down.
pub fn floors_of(station: Station, legs: [Leg]) -> List<FloorId> {
  claim every floor: FloorId {
    result.has(floor) == any leg in legs {
      station.places[leg.from].floor == floor or station.places[leg.to].floor == floor
    }
  }

  claim every at in 1..result.size { result[at - 1] < result[at] }

  ends = legs.map(leg => leg.from) + legs.map(leg => leg.to)
  var floors = ends.map(place => station.floor_of(place)).sorted()
  floors.dedup()
  floors
}
