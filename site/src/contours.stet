// Traces the edge of the seabed that's at or above some height, by marching squares.
import ./board { Board, Point }
import ./reef { Cell, Reef, Spot, cell_size, columns, rows }

// A contour either closes on itself, as round a sandbar, or runs on into the next stretch.
data Contour { spots: List<Spot>, runs_on: Bool }

// The side of a high cell that faces a low one, which is `along` and `out` cells away.
data Edge { cell: Cell, along: Int, out: Int }

// The outlines on the board, to be filled by the even-odd rule.
pub fn outlines(reef: Reef, height: Int, board: Board) -> List<List<Point>> {
  var found = List<List<Point>>()
  for contour in trace_all(reef, height) {
    if contour.runs_on {
      found.push(board.ring(contour.spots))
    } else {
      for stretch in 0..board.stretches() { found.push(board.place_line(contour.spots, stretch)) }
    }
  }

  found
}

fn trace_all(reef: Reef, height: Int) -> List<Contour> {
  var found = List<Contour>(), seen = Set<Edge>()
  for index in 0..columns * rows {
    cell = Cell.at_index(index)
    if reef.height(cell) < height { continue }
    for out in [1, -1] {
      edge = Edge { cell, along: 0, out }
      if reef.height(edge.low_cell()) < height and not seen.has(edge) {
        found.push(trace_from(edge, reef, height, edit seen))
      }
    }
  }

  found
}

fn trace_from(start: Edge, reef: Reef, height: Int, edit seen: Set<Edge>) -> Contour {
  var spots = List<Spot>(), edge = start
  while not seen.has(edge.in_first_stretch()) {
    seen.add(edge.in_first_stretch())
    spots.push(edge.crossing(reef, height))
    edge = edge.next(reef, height)
  }

  // The inner side of a barrier reef is traced backward, and a ring has to run forward.
  if edge.cell.column < start.cell.column { spots.reverse() }
  Contour { spots, runs_on: edge != start }
}

fn Edge.low_cell(self) -> Cell {
  Cell { column: @cell.column + @along, row: @cell.row + @out }
}

fn Edge.in_first_stretch(self) -> Edge { Edge { ..self, cell: Cell.at_index(@cell.index()) } }

// Cells that touch only at a corner aren't joined, just as a pig can't step between them.
fn Edge.next(self, reef: Reef, height: Int) -> Edge {
  round_the_cell = Edge { cell: @cell, along: @out, out: -@along }
  if reef.height(round_the_cell.low_cell()) < height { return round_the_cell }
  straight_on = Edge { ..self, cell: round_the_cell.low_cell() }
  if reef.height(straight_on.low_cell()) < height { return straight_on }
  Edge { cell: straight_on.low_cell(), along: -@out, out: @along }
}

fn Edge.crossing(self, reef: Reef, height: Int) -> Spot {
  high = reef.height(@cell)
  distance = cell_size * (high - height) / (high - reef.height(@low_cell()))
  center = @cell.center()
  Spot { along: center.along + @along * distance, out: center.out + @out * distance }
}
