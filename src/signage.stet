// Which signs a map has, and where they stand.
import ./geometry { Point }
import ./scene { Arm, Scene }
import ./station { LinkId }
import ./symbols { Symbol, symbol_for, symbol_size }
import ./view { plate_thickness }

pub data Sign { symbol: Symbol, at: Point }

pub fn signs(scene: Scene, id: LinkId) -> List<Sign> {
  (link, arms) = (scene.station.links[id], scene.arms[id])
  inside = arms.filter(arm => scene.station.is_inside(arm.stop))
  outside = arms.filter(arm => not scene.station.is_inside(arm.stop))
  gated = if outside.size < inside.size { outside } else { inside }
  symbol: Symbol = if link.is_closed {
    :closed
  } else {
    symbol_for(link.kind, not gated.is_empty()) else return []
  }

  if link.kind is :elevator {
    return arms.map(arm => Sign { symbol, at: arm.end() })
      + gated.map(arm => Sign { symbol: :gate, at: middle_of(arm) })
  }

  (head, foot) = (arms[0].end(), arms[1].end())
  if head == foot { return [Sign { symbol, at: head }] }

  // A flight's sign hangs in the gap under its upper plate, where it hides nothing.
  edge = scene.view.grid_corner(0, scene.view.rows, scene.station.floor_of(arms[0].stop)).y
  (drop, height) = (edge + (plate_thickness + view.plate_gap) / 2 - head.y, foot.y - head.y)
  [Sign { symbol, at: head.toward(foot, drop, height) }]
    + gated.map(_ => Sign { symbol: :gate, at: head.toward(foot, drop + symbol_size, height) })
}

fn middle_of(arm: Arm) -> Point {
  half = arm.path.size / 2
  arm.path[half - 1].toward(arm.path[half], 1, 2)
}
