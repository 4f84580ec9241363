// Traces the outlines that the sea is drawn with, round the seabed that's at or above some height.
import ./board { Board, Point }
import ./edge { Edge }
import ./reef { Cell, Reef, Spot, columns, rows }

// A contour either closes on itself, as round a sandbar, or runs on into the next stretch.
data Contour { spots: List<Spot>, runs_on: Bool }

// The outlines on the board, to be filled by the even-odd rule.
pub fn outlines(reef: Reef, height: Int, board: Board) -> List<List<Point>> {
  var found = List<List<Point>>()
  for contour in trace_all(reef, height) {
    if contour.runs_on {
      found.push(board.ring(contour.spots))
    } else {
      for stretch in 0..board.stretches() { found.push(board.place_line(contour.spots, stretch)) }
    }
  }

  found
}

fn trace_all(reef: Reef, height: Int) -> List<Contour> {
  var found = List<Contour>(), seen = Set<Edge>()
  for index in 0..columns * rows {
    cell = Cell.at_index(index)
    if reef.height(cell) < height { continue }
    for out in [1, -1] {
      edge = Edge { cell, along: 0, out }
      if reef.height(edge.low_cell()) < height and not seen.has(edge) {
        found.push(trace_from(edge, reef, height, edit seen))
      }
    }
  }

  found
}

fn trace_from(start: Edge, reef: Reef, height: Int, edit seen: Set<Edge>) -> Contour {
  var spots = List<Spot>(), edge = start
  while not seen.has(edge.in_first_stretch()) {
    seen.add(edge.in_first_stretch())
    spots.push(edge.crossing(reef, height))
    edge = edge.next(reef, height)
  }

  // The inner side of a barrier reef is traced backward, and a ring has to run forward.
  if edge.cell.column < start.cell.column { spots.reverse() }
  Contour { spots, runs_on: edge != start }
}
