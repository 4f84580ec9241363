// Traces the edge of the seabed that's at or above some height, by marching squares.
import ./board { Board, Point }
import ./reef { Cell, Reef, Spot, cell_size, columns, rows }

// A contour either closes on itself, as round a sandbar, or runs on into the next stretch.
data Contour { spots: List<Spot>, runs_on: Bool }

// The side of a high cell that faces a low one, which is `along` and `out` cells away.
data Edge { cell: Cell, along: Int, out: Int }

// The outlines on the board, to be filled by the even-odd rule.
pub fn outlines(reef: Reef, height: Int, board: Board) -> List<List<Point>> {
  var found = List<List<Point>>()
  for contour in trace_all(reef, height) {
    if contour.runs_on {
      found.push(board.ring(contour.spots))
    } else {
      for stretch in 0..board.stretches() { found.push(board.place_line(contour.spots, stretch)) }
    }
  }

  found
}

fn trace_all(reef: Reef, height: Int) -> List<Contour> {
  var found = List<Contour>(), seen = Set<Edge>()
  for index in 0..columns * rows {
    cell = Cell.at_index(index)
    if reef.height(cell) < height { continue }
    for out in [1, -1] {
      edge = Edge { cell, along: 0, out }
      if reef.height(edge.low_cell()) < height and not seen.has(edge) {
        found.push(trace_from(edge, reef, height, edit seen))
      }
    }
  }

  found
}

fn trace_from(start: Edge, reef: Reef, height: Int, edit seen: Set<Edge>) -> Contour {
  var spots = List<Spot>(), edge = start
  while not seen.has(edge.in_first_stretch()) {
    seen.add(edge.in_first_stretch())
    spots.push(edge.crossing(reef, height))
    edge = edge.next(reef, height)
  }

  // The inner side of a barrier reef is traced backward, and a ring has to run forward.
  if edge.cell.column < start.cell.column { spots.reverse() }
  Contour { spots, runs_on: edge != start }
}

fn Edge.low_cell(self) -> Cell {
  Cell { column: @cell.column + @along, row: @cell.row + @out }
}

fn Edge.in_first_stretch(self) -> Edge { Edge { ..self, cell: Cell.at_index(@cell.index()) } }

// Cells that touch only at a corner aren't joined, just as a pig can't step between them.
fn Edge.next(self, reef: Reef, height: Int) -> Edge {
  round_the_cell = Edge { cell: @cell, along: @out, out: -@along }
  if reef.height(round_the_cell.low_cell()) < height { return round_the_cell }
  straight_on = Edge { ..self, cell: round_the_cell.low_cell() }
  if reef.height(straight_on.low_cell()) < height { return straight_on }
  Edge { cell: straight_on.low_cell(), along: -@out, out: @along }
}

fn Edge.crossing(self, reef: Reef, height: Int) -> Spot {
  high = reef.height(@cell)
  distance = cell_size * (high - height) / (high - reef.height(@low_cell()))
  center = @cell.center()
  Spot { along: center.along + @along * distance, out: center.out + @out * distance }
}

// The same outlines, cut into straight pieces. Each cell lists those within a stride of it.
pub type Brink { pieces: List<List<Piece>> }

data Piece { from: Spot, to: Spot }

pub fn Brink.new(reef: Reef, height: Int) -> Brink {
  var pieces = List.filled(columns * rows, List<Piece>())
  for index in 0..columns * rows {
    cell = Cell.at_index(index)
    if reef.height(cell) < height { continue }
    for (along, out) in [(0, 1), (1, 0), (0, -1), (-1, 0)] {
      edge = Edge { cell, along, out }
      if reef.height(edge.low_cell()) >= height { continue }
      next = edge.next(reef, height)
      piece = Piece { from: edge.crossing(reef, height), to: next.crossing(reef, height) }
      for near in cells_around(cell, next.cell) {
        pieces[near.index()].push(piece.in_first_stretch(near))
      }
    }
  }

  Brink { pieces }
}

fn cells_around(a: Cell, b: Cell) -> List<Cell> {
  var cells = List<Cell>()
  for row in min(a.row, b.row) - 1..=max(a.row, b.row) + 1 {
    for column in min(a.column, b.column) - 1..=max(a.column, b.column) + 1 {
      cells.push(Cell { column, row })
    }
  }

  cells
}

pub fn Brink.is_near(self, spot: Spot) -> Bool { not @pieces[spot.cell().index()].is_empty() }

// `from` and `to` are at most a stride apart.
pub fn Brink.is_crossed(self, from: Spot, to: Spot) -> Bool {
  cell = from.cell()
  @pieces[cell.index()].any(piece => piece.is_crossed_by(Piece { from, to }.in_first_stretch(cell)))
}

// Moves the piece by as much as it takes to bring `cell` into the first stretch.
fn Piece.in_first_stretch(self, cell: Cell) -> Piece {
  stretches = -cell.column.floor_div(columns)
  Piece { from: @from.repeat(stretches), to: @to.repeat(stretches) }
}

// The low side is on an outline's left, and the line itself counts as high.
fn Piece.is_crossed_by(self, stride: Piece) -> Bool {
  (@side_of(stride.from) > 0) != (@side_of(stride.to) > 0)
    and stride.side_of(@from) * stride.side_of(@to) <= 0
}

// It's positive to the left, and negative to the right.
fn Piece.side_of(self, spot: Spot) -> Int {
  (@to.along - @from.along) * (spot.out - @from.out)
    - (@to.out - @from.out) * (spot.along - @from.along)
}
