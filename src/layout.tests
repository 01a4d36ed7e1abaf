import ./samples
import ./scene { Scene }
import ./station_file

test "a ring of four places becomes a square" {
  station = station_file.parse("""
    station Ring
    floor G
    inside A
    inside C
    inside B
    inside D
    passage A - B
    passage B - C
    passage C - D
    passage D - A
    journey A -> C
    """)
  layout = arrange(station, swaps_per_piece: 200)
  for link in station.links {
    (a, b) = (layout.place_cell(link.stops[0]), layout.place_cell(link.stops[1]))
    expect (a.column - b.column).abs() + (a.row - b.row).abs() == 1
  }
}

test "in the example, no corridors cross and no line runs over a place" {
  station = samples.example()
  layout = arrange(station)
  sketch = Sketch.new(station, layout, Scene(station, layout).view)
  corridors = sketch.ties.filter(tie => tie.slope is :level).map(tie => sketch.segment(tie))
  expect not corridors.any(a => corridors.any(b => a.crosses(b)))
  for tie in sketch.ties {
    for spot in 0..sketch.spots.size {
      expect sketch.obstruction(tie, sketch.segment(tie), spot) == 0
    }
  }
}

test "a swap changes the total cost by as much as the moved spots' cost" (seed: u32) {
  station = samples.random_station(seed)
  var sketch =
    Sketch.new(station, arrange(station, swaps_per_piece: 1), View { columns: 6, rows: 3 })
  var rng = random.new(seed)
  for _ in 0..10 {
    swap = sketch.random_swap(edit rng)
    if not sketch.grid.allows(swap) { continue }
    is_moved = sketch.spots.map(spot => swap.moves(sketch.grid.pieces[spot.piece]))
    rest = sketch.total_cost() - sketch.cost(is_moved)
    sketch.apply(swap)
    expect sketch.total_cost() - sketch.cost(is_moved) == rest
  }
}

test "closures and journeys don't move anything" (seed: u32) {
  station = samples.random_station(seed)
  var other_day = Station { ..station, journeys: [] }
  for edit link in other_day.links { link.is_closed = not link.is_closed }
  expect arrange(other_day, swaps_per_piece: 2) == arrange(station, swaps_per_piece: 2)
}
