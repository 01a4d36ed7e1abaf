// The signs on a map, and what the ways of moving them share. signage.stet says how they're placed.
import ./footprints { sign_square }
import ./geometry { Point, Rect, Segment }
import ./station { LinkId }
import ./symbols { Symbol, symbol_size }

// One that has a `tip` stands off its link, with a thin line to that point of it.
pub data Sign { link: LinkId, symbol: Symbol, at: Point, tip: Point? = none }

pub fn Sign.leader(self) -> Segment? {
  @tip.map(to => Segment { from: sign_square(@at).nearest_to(to), to })
}

// All the signs on one route's map. Nothing may be painted over those that are `in_front`.
pub data Signage { behind: List<Sign>, in_front: List<Sign> }

pub fn Signage.all(self) -> List<Sign> { @behind + @in_front }

// This leaves a visible gap between a sign and the route's painted width.
pub const clear_distance = symbol_size / 2 + 5

// A sign should stay close to its `home`, and hide nothing. The cost is in pixels of distance, and
// a sign goes about 60 of those to avoid wholly hiding another.
pub fn cost_of_move(home: Point, spot: Point, occupied: [Rect]) -> Int {
  hidden = occupied.sum(area => sign_square(spot).shared_area(area))
  home.distance_to(spot) + hidden / 8
}
