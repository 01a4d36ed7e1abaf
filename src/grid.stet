// One grid that all the floors share.

pub data Cell { column: Int, row: Int }

// Something that fills a cell on every floor from `top` to `bottom`. An elevator is a single piece,
// so it has no way to be in different cells on different floors.
pub data Piece { cell: Cell, top: Size, bottom: Size } where top <= bottom

pub type PieceId = Size

pub type Grid { pub readonly pieces: List<Piece> = [] }
  // No two pieces are in the same cell of the same floor.
  claim every i, a in @pieces {
    every j, b in @pieces {
      i == j or a.cell != b.cell or a.bottom < b.top or b.bottom < a.top
    }
  }

pub fn Piece.touches_floors(self, top: Size, bottom: Size) -> Bool {
  @top <= bottom and top <= @bottom
}

// The top and bottom floor of each piece, which never change.
pub spec fn Grid.spans(self) -> [(Size, Size)] { @pieces.map(piece => (piece.top, piece.bottom)) }

pub fn Grid.new() -> Grid { Grid {} }

// Puts a new piece in the first cell that's free on all its floors, going column by column.
pub fn Grid.add(edit self, top: Size, bottom: Size, rows: Int) {
  require top <= bottom, rows > 0
  claim @spans() == (old self).spans() + [(top, bottom)]

  var index = 0
  loop {
    cell = Cell { column: index / rows, row: index % rows }
    if not @pieces.any(piece => piece.cell == cell and piece.touches_floors(top, bottom)) {
      @pieces.push(Piece { cell, top, bottom })
      return
    }

    index += 1
  }
}

// Exchanges what's in two cells, on the floors from `top` to `bottom`. Making it twice undoes it.
pub data Swap { first: Cell, second: Cell, top: Size, bottom: Size }

pub fn Swap.moves(self, piece: Piece) -> Bool {
  (piece.cell == @first or piece.cell == @second) and piece.touches_floors(@top, @bottom)
}

// A swap isn't allowed to move only a part of a shaft.
pub fn Grid.allows(self, swap: Swap) -> Bool {
  @pieces.all(
    piece => not swap.moves(piece) or (swap.top <= piece.top and piece.bottom <= swap.bottom)
  )
}

pub fn Grid.apply(edit self, swap: Swap) {
  require @allows(swap)
  claim @spans() == (old self).spans()

  for edit piece in @pieces {
    if swap.moves(piece) {
      piece.cell = if piece.cell == swap.first { swap.second } else { swap.first }
    }
  }
}
