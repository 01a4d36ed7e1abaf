fn columns(grid: Grid) -> List<Int> { grid.pieces.map(piece => piece.cell.column) }

// Places on floors 1 and 3, and a shaft from floor 0 to floor 2.
fn places_and_shaft() -> Grid {
  var grid = Grid {}
  grid.add(1, 1, rows: 1)
  grid.add(3, 3, rows: 1)
  grid.add(0, 2, rows: 1)
  grid
}

test "a shaft keeps clear of a place on a floor that it only passes" {
  expect columns(places_and_shaft()) == [0, 0, 1]
}

test "a shaft moves as a whole, or not at all" {
  var grid = places_and_shaft()
  whole = Swap { first: grid.pieces[0].cell, second: grid.pieces[2].cell, top: 0, bottom: 2 }
  expect not grid.allows(Swap { ..whole, top: 1 })

  grid.apply(whole)
  expect columns(grid) == [1, 0, 0]
  grid.apply(whole)
  expect columns(grid) == [0, 0, 1]
}
