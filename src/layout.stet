// Arranges all the floors together, from nothing but what's joined to what.
//
// It's done by simulated annealing: pieces are swapped at random, and a swap that makes the drawing
// worse is kept less and less often. Drawings are judged as they appear on the page, so that a
// shaft or a flight of stairs avoids the places that it would hide.
import random
import ./geometry { Point, Rect, Segment }
import ./grid { Cell, Grid, PieceId, Swap }
import ./station { FloorId, Link, LinkId, PlaceId, Station }
import ./view { View, center_on_plan, tile_depth, tile_width }

// The grid has a piece for each place, with the same id, and then one for each elevator.
pub type Layout { pub readonly grid: Grid, shafts: Map<LinkId, PieceId> }

pub fn Layout.place_cell(self, place: PlaceId) -> Cell { @grid.pieces[place].cell }

pub fn Layout.shaft_cell(self, elevator: LinkId) -> Cell {
  @grid.pieces[@shafts.get(elevator) else panic("every elevator has a shaft")].cell
}

// A station is arranged several times, with its busiest floor filled to these degrees, and the best
// result is kept. A large one gets only the first few attempts.
const fill_percents = [50, 60, 70, 80, 50, 60, 70, 80]
const pieces_in_all_attempts = 240

// Each column makes the whole map print smaller.
const column_cost = 40

// How hard the command tries. Most tests ask for far fewer.
pub const usual_swaps_per_piece = 1000

pub fn arrange(station: Station, swaps_per_piece: Int = usual_swaps_per_piece) -> Layout {
  claim has_pieces_for(station, result.grid.spans(), result.shafts)

  // No place stands in an elevator's shaft, even on a floor that the elevator only passes.
  claim every id, link in station.links {
    every place_id, place in station.places {
      if has_shaft_on(station, link, place.floor) {
        result.shaft_cell(id) != result.place_cell(place_id)
      }
    }
  }

  // Nor does another elevator.
  claim every a, first in station.links {
    every b, second in station.links {
      every floor: FloorId {
        if a != b and has_shaft_on(station, first, floor) and has_shaft_on(station, second, floor) {
          result.shaft_cell(a) != result.shaft_cell(b)
        }
      }
    }
  }

  // No two places on a floor share a position.
  claim every a, first in station.places {
    every b, second in station.places {
      if a != b and first.floor == second.floor { result.place_cell(a) != result.place_cell(b) }
    }
  }

  (spans, shafts) = pieces_for(station)
  busiest = busiest_floor_size(station, spans)
  attempt_count = min(fill_percents.size, pieces_in_all_attempts.ceil_div(spans.size))
  var attempts = List<Sketch>()
  for seed, fill_percent in fill_percents[..attempt_count] {
    invariant every attempt in attempts { attempt.grid.spans() == spans }

    view = view_with_room(busiest, fill_percent)
    var grid = Grid()
    for done, (top, bottom) in spans {
      invariant grid.spans() == spans[..done]

      grid.add(top, bottom, view.rows)
    }

    var sketch = Sketch.new(station, Layout { grid, shafts: copy shafts }, view)
    sketch.anneal(seed, swaps_per_piece * spans.size)
    attempts.push(sketch)
  }

  best = attempts.min_by(sketch => sketch.total_cost() + column_cost * sketch.view.columns)
    else panic("there's always an attempt")
  Layout { grid: best.grid, shafts }
}

spec fn has_shaft_on(station: Station, link: Link, floor: Int) -> Bool {
  link.kind is :elevator and station.runs_through(link, floor)
}

type Span = (FloorId, FloorId)

// Each place has a piece on its own floor. Each elevator has one to itself, which covers every
// floor from its top stop to its bottom one.
spec fn has_pieces_for(station: Station, spans: [Span], shafts: Map<LinkId, PieceId>) -> Bool {
  station.places.size <= spans.size
    and (every id, place in station.places { spans[id] == (place.floor, place.floor) })
    and (every id, link in station.links { shafts.has(id) == (link.kind is :elevator) })
    and are_shafts(station, spans, shafts)
}

spec fn are_shafts(station: Station, spans: [Span], shafts: Map<LinkId, PieceId>) -> Bool {
  every id, piece in shafts {
    id < station.links.size
      and station.places.size <= piece < spans.size
      and covers(station, station.links[id], spans[piece])
      and every other, other_piece in shafts { other == id or other_piece != piece }
  }
}

spec fn covers(station: Station, link: Link, span: Span) -> Bool {
  every floor: FloorId {
    station.runs_through(link, floor) == (span.0 <= floor <= span.1)
  }
}

fn pieces_for(station: Station) -> (List<Span>, Map<LinkId, PieceId>) {
  claim has_pieces_for(station, result.0, result.1)

  var spans = station.places.map(place => (place.floor, place.floor))
  var shafts = Map<LinkId, PieceId>()
  for id, link in station.links {
    invariant every at, each in station.links {
      shafts.has(at) == (at < id and each.kind is :elevator)
    }

    if link.kind is not :elevator { continue }
    shafts[id] = spans.size
    spans.push(station.floor_span(link))
  }

  (spans, shafts)
}

fn busiest_floor_size(station: Station, spans: [Span]) -> Int {
  var busiest = 0
  for floor in 0..station.floors.size {
    busiest = max(busiest, spans.count(((top, bottom)) => top <= floor <= bottom))
  }

  busiest
}

fn view_with_room(piece_count: Int, fill_percent: Int) -> View {
  rows = max(2, (piece_count + 2).isqrt())
  View { columns: max(2, (100 * piece_count).ceil_div(fill_percent * rows)), rows }
}

// Where a piece meets a floor.
type Spot { piece: PieceId, floor: FloorId, on_page: Point = Point { x: 0, y: 0 } }

type Slope = level | slanted | upright

// A line that will be drawn between two spots.
type Tie { slope: Slope, from: Size, to: Size }

type Sketch { view: View, grid: Grid, spots: List<Spot>, ties: List<Tie> = [] }

fn Sketch.new(station: Station, layout: Layout, view: View) -> Sketch {
  claim result.grid == layout.grid

  spots =
    List.filled_by(station.places.size, piece => Spot { piece, floor: station.floor_of(piece) })
  var sketch = Sketch { view, grid: layout.grid, spots }
  for id, link in station.links {
    if layout.shafts.get(id) is some(shaft) {
      sketch.add_elevator(shaft, link.stops.sorted_by(stop => station.floor_of(stop)))
    } else {
      (top, bottom) = station.floor_span(link)
      ends = link.stops.sorted()
      sketch.ties.push_unique(Tie {
        slope: if top == bottom { :level } else { :slanted },
        from: ends[0],
        to: ends[1],
      })
    }
  }

  sketch.locate_spots()
  sketch
}

fn Sketch.add_elevator(edit self, shaft: PieceId, stops_from_top: [PlaceId]) {
  for index, stop in stops_from_top {
    landing = @spots.size
    @spots.push(Spot { piece: shaft, floor: @spots[stop].floor })
    @ties.push(Tie { slope: :level, from: stop, to: landing })
    if index > 0 {
      @ties.push(Tie { slope: :upright, from: landing - 1, to: landing })
    }
  }
}

fn Sketch.locate_spots(edit self) {
  for edit spot in @spots {
    spot.on_page = @view.on_page(center_on_plan(@grid.pieces[spot.piece].cell), spot.floor)
  }
}

fn Sketch.apply(edit self, swap: Swap) {
  @grid.apply(swap)
  @locate_spots()
}

const first_temperature = 50.0
const last_temperature = 1.5

fn Sketch.anneal(edit self, seed: Int, swap_count: Int) {
  claim @grid.spans() == (old @grid).spans()

  var rng = random.new(seed), temperature = first_temperature
  cooling = (last_temperature / first_temperature).pow(1.0 / F64(swap_count))
  for _ in 0..swap_count {
    // A swap changes a piece's cell, and never its floors.
    invariant @grid.spans() == (old @grid).spans()

    temperature *= cooling
    swap = @random_swap(edit rng)
    if swap.first == swap.second or not @grid.allows(swap) { continue }

    is_moved = @spots.map(spot => swap.moves(@grid.pieces[spot.piece]))
    before = @cost(is_moved)
    @apply(swap)
    gain = before - @cost(is_moved)
    if gain < 0 and not rng.chance((F64(gain) / temperature).exp()) { @apply(swap) }
  }
}

// Most good moves are short, so half of the swaps stay close by.
fn Sketch.random_swap(self, edit rng: random.Rng) -> Swap {
  piece = @grid.pieces[rng.below(@grid.pieces.size)]
  var target = Cell {
    column: piece.cell.column + rng.between(-2, 2),
    row: piece.cell.row + rng.between(-1, 1),
  }

  is_on_plate = 0 <= target.column < @view.columns and 0 <= target.row < @view.rows
  if not is_on_plate or rng.chance(0.5) {
    target = Cell { column: rng.below(@view.columns), row: rng.below(@view.rows) }
  }

  Swap { first: piece.cell, second: target, top: piece.top, bottom: piece.bottom }
}

// Costs are scaled so that one cell of corridor is 10.
table obstruction_cost(slope: Slope) -> Int {
  :level               => 120
  :slanted or :upright => 50
}

table crossing_cost(a: Slope, b: Slope) -> Int {
  :level | :level => 60
  :level | _      => 5
  _      | :level => 5
  _      | _      => 25
}

fn Sketch.segment(self, tie: Tie) -> Segment {
  Segment { from: @spots[tie.from].on_page, to: @spots[tie.to].on_page }
}

fn Sketch.shape_cost(self, tie: Tie) -> Int {
  (from, to) = (@spots[tie.from], @spots[tie.to])
  (a, b) = (@grid.pieces[from.piece].cell, @grid.pieces[to.piece].cell)
  (across, deep) = ((a.column - b.column).abs(), (a.row - b.row).abs())
  match tie.slope {
    :level => 10 * across + 11 * deep + if across > 0 and deep > 0 { 10 } else { 0 }
    // Stairs that lean by about 100 pixels aren't mistaken for a shaft.
    :slanted => ((from.on_page.x - to.on_page.x).abs() - 100).abs() / 6 + 2 * deep
    :upright => 0
  }
}

fn Sketch.total_cost(self) -> Int { @cost(@spots.map(_ => true)) }

// The part of the total cost that depends on where the chosen spots are.
fn Sketch.cost(self, is_chosen: [Bool]) -> Int {
  var total = 0
  for id, tie in @ties {
    if not tie.ends_at(is_chosen) { continue }
    segment = @segment(tie)
    total += @shape_cost(tie)
    for spot in 0..@spots.size { total += @obstruction(tie, segment, spot) }
    for other_id, other in @ties {
      if other_id <= id and other.ends_at(is_chosen) { continue }  // That pair is already counted.
      if segment.crosses(@segment(other)) { total += crossing_cost(tie.slope, other.slope) }
    }
  }

  for spot in 0..@spots.size {
    if not is_chosen[spot] { continue }
    for tie in @ties {
      if not tie.ends_at(is_chosen) { total += @obstruction(tie, @segment(tie), spot) }
    }
  }

  total
}

fn Tie.ends_at(self, is_chosen: [Bool]) -> Bool { is_chosen[@from] or is_chosen[@to] }

fn Sketch.obstruction(self, tie: Tie, segment: Segment, spot: Size) -> Int {
  clearance = Rect.around(@spots[spot].on_page, tile_width + 32, tile_depth + 8)
  is_in_the_way = segment.meets(clearance) and spot != tie.from and spot != tie.to
  if is_in_the_way { obstruction_cost(tie.slope) } else { 0 }
}
