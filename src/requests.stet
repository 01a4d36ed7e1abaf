// Decides which journeys get handouts, from those that a file's lines ask for.
import ./station { Journey, PlaceId }

// A `journey` or `roundtrip` line.
pub data Request { from: PlaceId, to: PlaceId, is_round_trip: Bool }

pub fn journeys_for(requests: [Request]) -> List<Journey> {
  // No direction gets two handouts, and there's one exactly if it's asked for.
  claim has_no_direction_twice(result)
  claim every from: PlaceId {
    every to: PlaceId {
      has_direction(result, from, to) == is_asked_for(requests, from, to)
    }
  }

  // The first line to ask for a direction decides whether it's a way back. A way out never is.
  claim every at, request in requests {
    if not is_asked_for(requests[..at], request.from, request.to) {
      result.has(Journey { from: request.from, to: request.to })
    }
  }

  claim every at, request in requests {
    if request.is_round_trip
        and request.from != request.to
        and not is_asked_for(requests[..at], request.to, request.from) {
      result.has(Journey { from: request.to, to: request.from, is_way_back: true })
    }
  }

  var journeys = List<Journey>()
  for request in requests {
    add_if_new(edit journeys, Journey { from: request.from, to: request.to })
    if request.is_round_trip {
      add_if_new(edit journeys, Journey { from: request.to, to: request.from, is_way_back: true })
    }
  }

  journeys
}

fn add_if_new(edit journeys: List<Journey>, journey: Journey) {
  if not journeys.any(known => known.from == journey.from and known.to == journey.to) {
    journeys.push(journey)
  }
}

pub spec fn has_no_direction_twice(journeys: [Journey]) -> Bool {
  every at, journey in journeys { not has_direction(journeys[..at], journey.from, journey.to) }
}

spec fn has_direction(journeys: [Journey], from: Int, to: Int) -> Bool {
  any journey in journeys { journey.from == from and journey.to == to }
}

spec fn is_asked_for(requests: [Request], from: Int, to: Int) -> Bool {
  any request in requests {
    (request.from == from and request.to == to)
      or (request.is_round_trip and request.from == to and request.to == from)
  }
}
