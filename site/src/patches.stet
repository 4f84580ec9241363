// Finds the farthest place where a pig could turn round, wherever it is along the shore.
import ./reef { Cell, cell_size, columns, rows }
import ./wading { Wader }

// Three by three cells that a pig can wade to and stand all over. `edge` is how far from shore it
// ends. There's a way there that keeps within `drift` columns of where it leaves the beach.
pub data Patch { edge: Int, drift: Int }

data Foothold { cell: Cell, first_column: Int, drift: Int }

pub fn farthest_patch(wader: Wader) -> Patch {
  var farthest = Patch { edge: 0, drift: 0 }
  var is_seen = List.filled_by(columns * rows, index => index < columns)
  var frontier = Deque<Foothold>()
  for column in 0..columns {
    frontier.push_back(Foothold { cell: Cell { column, row: 0 }, first_column: column, drift: 0 })
  }

  while frontier.pop_front() is some(here) {
    edge = (here.cell.row + 2) * cell_size
    if edge > farthest.edge and is_amid_patch(wader, here.cell) {
      farthest = Patch { edge, drift: here.drift }
    }

    for (along, out) in [(0, 1), (1, 0), (-1, 0), (0, -1)] {
      cell = Cell { column: here.cell.column + along, row: here.cell.row + out }
      if not wader.can_stand(cell) or is_seen[cell.index()] { continue }
      is_seen[cell.index()] = true
      drift = max(here.drift, (cell.column - here.first_column).abs())
      frontier.push_back(Foothold { ..here, cell, drift })
    }
  }

  farthest
}

fn is_amid_patch(wader: Wader, middle: Cell) -> Bool {
  every row in middle.row - 1..=middle.row + 1 {
    every column in middle.column - 1..=middle.column + 1 { wader.can_stand(Cell { column, row }) }
  }
}
