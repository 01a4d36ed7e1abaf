// The room that a place or a sign takes on a map, given its center.
//
// A place's tile is slanted, so no rectangle fits it exactly. Which one stands in for it depends on
// what has to keep off it, and how strictly.
import ./geometry { Point, Rect }
import ./symbols { symbol_size }
import ./view { lean, tile_depth, tile_width }

// The tile without its slant. This has the same area, so it suits weighing how much a sign hides.
pub fn upright_tile(center: Point) -> Rect { Rect.around(center, tile_width, tile_depth) }

// The tile out to the tips of its slanted corners, since a "Closed" sign may touch none of it.
pub fn whole_tile(center: Point) -> Rect {
  Rect.around(center, tile_width + lean(tile_depth), tile_depth)
}

// This leaves out the tips of those corners, so that a name can stand close beside its tile.
pub fn tile_for_names(center: Point) -> Rect { Rect.around(center, tile_width + 10, tile_depth) }

// The same, with a step's number on it. On paper, the number's disc can be taller than the tile.
pub fn numbered_tile(center: Point, number_radius: Int) -> Rect {
  tile_for_names(center).including(Rect.around(center, 0, 2 * number_radius))
}

// A sign as it's painted, which is what other signs keep off.
pub fn sign_square(center: Point) -> Rect { Rect.around(center, symbol_size, symbol_size) }

// A name's letters run right up to its ends, but have space above and below them. So names keep
// this much further from a sign's left and right.
pub const sign_side_margin = 2

pub fn sign_for_names(center: Point) -> Rect {
  Rect.around(center, symbol_size + 2 * sign_side_margin, symbol_size)
}

test "names keep off more of a tile than a moving sign does, and less than a Closed sign" {
  center = Point { x: 0, y: 0 }
  tiles = [upright_tile(center), tile_for_names(center), whole_tile(center)]
  expect tiles.map(tile => tile.width()) == [76, 86, 100]
  expect view.slanted_rectangle(center, tile_width, tile_depth).all(at => tiles[2].has(at))
}
