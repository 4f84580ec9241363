// Steps round the seabed that's at or above some height, by marching squares. The sea is drawn by
// these steps and a pig finds its chin line by them, so the two agree.
import ./reef { Cell, Reef, Spot, cell_size }

// The side of a high cell that faces a low one, which is `along` and `out` cells away.
pub data Edge { cell: Cell, along: Int, out: Int }

pub fn Edge.low_cell(self) -> Cell {
  Cell { column: @cell.column + @along, row: @cell.row + @out }
}

pub fn Edge.in_first_stretch(self) -> Edge { Edge { ..self, cell: Cell.at_index(@cell.index()) } }

// Cells that touch only at a corner aren't joined, just as a pig can't step between them.
pub fn Edge.next(self, reef: Reef, height: Int) -> Edge {
  round_the_cell = Edge { cell: @cell, along: @out, out: -@along }
  if reef.height(round_the_cell.low_cell()) < height { return round_the_cell }
  straight_on = Edge { ..self, cell: round_the_cell.low_cell() }
  if reef.height(straight_on.low_cell()) < height { return straight_on }
  Edge { cell: straight_on.low_cell(), along: -@out, out: @along }
}

pub fn Edge.crossing(self, reef: Reef, height: Int) -> Spot {
  high = reef.height(@cell)
  distance = cell_size * (high - height) / (high - reef.height(@low_cell()))
  center = @cell.center()
  Spot { along: center.along + @along * distance, out: center.out + @out * distance }
}
