// Which signs a link has, and where they stand on every map unless they have to make way.
import ./geometry { Point }
import ./scene { Arm, Scene }
import ./sign { Sign }
import ./station { LinkId }
import ./symbols { Symbol, symbol_for, symbol_size }
import ./view { plate_thickness }

pub fn of_all_links(scene: Scene) -> List<Sign> {
  List.filled_by(scene.arms.size, id => of_link(scene, id)).join([])
}

// The link's own signs come first, and then that of any gate on it.
pub fn of_link(scene: Scene, id: LinkId) -> List<Sign> {
  (link, arms) = (scene.station.links[id], scene.arms[id])
  has_gate = arms.any(arm => arm.has_gate)
  symbol: Symbol = if link.is_closed {
    :closed
  } else {
    symbol_for(link.kind, has_gate) else return []
  }

  if link.kind is :elevator { return on_elevator(scene, id, symbol) }
  if arms[0].end() != arms[1].end() { return on_flight(scene, id, symbol, has_gate) }
  if link.is_closed { return on_closed_corridor(scene, id) }
  on_open_corridor(scene, id, symbol, has_gate)
}

// Each landing has a sign, and a gate stands halfway along its landing's corridor.
fn on_elevator(scene: Scene, link: LinkId, symbol: Symbol) -> List<Sign> {
  arms = scene.arms[link]
  gated = arms.filter(arm => arm.has_gate and scene.shows(middle_of(arm), arm.stop))
  arms.map(arm => Sign { link, symbol, at: arm.end() })
    + gated.map(arm => Sign { link, symbol: :gate, at: middle_of(arm) })
}

// A flight's sign hangs in the gap under its upper plate, where it hides nothing.
fn on_flight(scene: Scene, link: LinkId, symbol: Symbol, has_gate: Bool) -> List<Sign> {
  arms = scene.arms[link]
  (head, foot) = (arms[0].end(), arms[1].end())
  edge = scene.view.grid_corner(0, scene.view.rows, scene.station.floor_of(arms[0].stop)).y
  (drop, height) = (edge + (plate_thickness + scene.view.gap) / 2 - head.y, foot.y - head.y)
  own = Sign { link, symbol, at: head.toward(foot, drop, height) }
  if not has_gate { return [own] }
  [own, Sign { link, symbol: :gate, at: head.toward(foot, drop + symbol_size, height) }]
}

// Its sign stands where its two arms meet, unless a page's crop leaves that out.
fn on_open_corridor(scene: Scene, link: LinkId, symbol: Symbol, has_gate: Bool) -> List<Sign> {
  arms = scene.arms[link]
  if not scene.shows(arms[0].end(), arms[0].stop) { return [] }

  // Steps across the fare line need two signs, which stand either side of it.
  if symbol is :stairs | :escalator and has_gate {
    return [
      Sign { link, symbol, at: beside_end(arms[0]) },
      Sign { link, symbol: :gate, at: beside_end(arms[1]) },
    ]
  }

  [Sign { link, symbol, at: arms[0].end() }]
}

// Unlike an open one, it's marked if any length of it is left in a page's crop.
fn on_closed_corridor(scene: Scene, link: LinkId) -> List<Sign> {
  arm = scene.arms[link][0]
  part = scene.corridors(link).first_where(each => each.from != each.to) else return []
  at = if scene.shows(arm.end(), arm.stop) { arm.end() } else { part.from.toward(part.to, 1, 2) }
  [Sign { link, symbol: :closed, at }]
}

// Half a sign short of an arm's end.
fn beside_end(arm: Arm) -> Point {
  (before, end, half) = (arm.path[arm.path.size - 2], arm.end(), symbol_size / 2)
  extent = max((end.x - before.x).abs(), (end.y - before.y).abs())
  if extent <= half { before } else { end.toward(before, half, extent) }
}

fn middle_of(arm: Arm) -> Point {
  half = arm.path.size / 2
  arm.path[half - 1].toward(arm.path[half], 1, 2)
}
