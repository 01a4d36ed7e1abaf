// Places the signs on one route's map. This is the page to read first.
//
// usual_signs.stet gives each sign its usual spot, which is the same on every map. Three kinds may
// then have to move. They do so in this order, and each kind keeps off those before it:
// 1. A step's own signs slide along its line, clear of the other steps (step_signs.stet).
// 2. A stray sign, which the route would run through but doesn't use, makes way (stray_signs.stet).
// 3. A "Closed" sign goes where it can be taken for nothing but its own link (closed_signs.stet).
import ./closed_signs
import ./footprints { sign_square, upright_tile }
import ./geometry { Segment, comes_within }
import ./labels { Label }
import ./scene { Scene }
import ./sign { Sign, Signage }
import ./step_signs
import ./stray_signs
import ./symbols { symbol_size }
import ./trace { Trace }
import ./usual_signs

// All the signs that move try to keep off the `names`.
pub fn for_route(scene: Scene, trace: Trace, names: [Label] = []) -> Signage {
  line = trace.line()
  usual = sort_out(scene, trace, line)
  name_areas = names.map(name => name.area)
  var scenery = (usual.staying + usual.closed).map(sign => sign_square(sign.at))
  scenery += scene.shown_places().map(id => upright_tile(scene.places[id]))

  passed = step_signs.arranged(scene, trace, usual.passed, name_areas, scenery)
  scenery += passed.map(sign => sign_square(sign.at))
  scenery += name_areas

  behind = usual.staying + stray_signs.arranged(scene, line, usual.stray, scenery)
  closed = closed_signs.arranged(scene, trace, usual.closed, behind + passed, names)
  Signage { behind, in_front: closed + passed }
}

// A map's signs at their usual spots, by what's to become of them.
type Usual {
  passed: List<Sign> = [],
  stray: List<Sign> = [],
  closed: List<Sign> = [],
  staying: List<Sign> = [],
}

// A step doesn't pass all of its link's signs, since an elevator may have landings beyond the ride.
fn sort_out(scene: Scene, trace: Trace, line: [Segment]) -> Usual {
  var usual = Usual {}
  for id in 0..scene.station.links.size {
    step = trace.legs.find_where(leg => leg.link == id)  // The best route takes no link twice.
    for sign in usual_signs.of_link(scene, id) {
      if sign.symbol is :closed {
        usual.closed.push(sign)
      } else if step is some(at) and comes_within(trace.lines[at], sign.at, reach: 1) {
        usual.passed.push(sign)
      } else if comes_within(line, sign.at, reach: symbol_size / 2) {
        usual.stray.push(sign)
      } else {
        usual.staying.push(sign)
      }
    }
  }

  usual
}
