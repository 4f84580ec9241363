// The line where the water reaches a pig's chin, just as it's drawn, for the walk to keep inside.
import ./edge { Edge }
import ./reef { Cell, Spot, columns, rows }
import ./wading { Wader, water_level }

// The line is cut into straight pieces, and each cell lists those within a stride of it.
pub type ChinLine { pieces: List<List<Piece>> }

data Piece { from: Spot, to: Spot }

pub fn ChinLine.new(wader: Wader) -> ChinLine {
  reef = wader.reef
  height = water_level(wader.tide) - wader.pig.chin
  var pieces = List.filled(columns * rows, List<Piece>())
  for index in 0..columns * rows {
    cell = Cell.at_index(index)
    if reef.height(cell) < height { continue }
    for (along, out) in [(0, 1), (1, 0), (0, -1), (-1, 0)] {
      edge = Edge { cell, along, out }
      if reef.height(edge.low_cell()) >= height { continue }
      next = edge.next(reef, height)
      piece = Piece { from: edge.crossing(reef, height), to: next.crossing(reef, height) }
      for near in cells_around(cell, next.cell) {
        pieces[near.index()].push(piece.in_first_stretch(near))
      }
    }
  }

  ChinLine { pieces }
}

fn cells_around(a: Cell, b: Cell) -> List<Cell> {
  var cells = List<Cell>()
  for row in min(a.row, b.row) - 1..=max(a.row, b.row) + 1 {
    for column in min(a.column, b.column) - 1..=max(a.column, b.column) + 1 {
      cells.push(Cell { column, row })
    }
  }

  cells
}

pub fn ChinLine.is_near(self, spot: Spot) -> Bool { not @pieces[spot.cell().index()].is_empty() }

// `from` and `to` are at most a stride apart.
pub fn ChinLine.is_crossed(self, from: Spot, to: Spot) -> Bool {
  cell = from.cell()
  @pieces[cell.index()].any(piece => piece.is_crossed_by(Piece { from, to }.in_first_stretch(cell)))
}

// The spots are at most a stride apart.
pub fn ChinLine.is_crossed_along(self, spots: [Spot]) -> Bool {
  any at in 1..spots.size { @is_crossed(spots[at - 1], spots[at]) }
}

// Moves the piece by as much as it takes to bring `cell` into the first stretch.
fn Piece.in_first_stretch(self, cell: Cell) -> Piece {
  stretches = -cell.column.floor_div(columns)
  Piece { from: @from.repeat(stretches), to: @to.repeat(stretches) }
}

// The low side is on the line's left, and the line itself counts as high.
fn Piece.is_crossed_by(self, stride: Piece) -> Bool {
  (@side_of(stride.from) > 0) != (@side_of(stride.to) > 0)
    and stride.side_of(@from) * stride.side_of(@to) <= 0
}

// It's positive to the left, and negative to the right.
fn Piece.side_of(self, spot: Spot) -> Int {
  (@to.along - @from.along) * (spot.out - @from.out)
    - (@to.out - @from.out) * (spot.along - @from.along)
}
