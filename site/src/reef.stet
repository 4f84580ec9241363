// One stretch of seabed, which repeats along the shore. It's a grid of square cells, each with a
// height. Every length is in millimeters, and heights count from the level of the lowest tide.
import json { Json }

pub const cell_size = 500
pub const columns = 48
pub const rows = 42
pub const stretch_length = columns * cell_size
pub const sea_width = rows * cell_size

// The first rows are a beach that no tide covers, and the last is an ocean that no pig can wade.
pub const beach_rows = 4
pub const beach_height = 700
pub const ocean_floor = -900

pub type Height = Int where ocean_floor <= it <= beach_height

// A place on the seabed. `along` runs on past the end of one stretch into the next.
pub data Spot { along: Int, out: Int }
pub data Cell { column: Int, row: Int }

pub fn Spot.cell(self) -> Cell {
  Cell { column: @along.floor_div(cell_size), row: @out.floor_div(cell_size) }
}

// The same spot, that many stretches farther along the shore.
pub fn Spot.repeat(self, stretches: Int) -> Spot {
  Spot { ..self, along: @along + stretches * stretch_length }
}

pub fn Spot.shifted(self, along: F64, out: F64) -> Spot {
  Spot { along: @along + along.round().to_int_clamped(), out: @out + out.round().to_int_clamped() }
}

// The spot that's `share` of the way to `other`.
pub fn Spot.toward(self, other: Spot, share: F64) -> Spot {
  @shifted(F64(other.along - @along) * share, F64(other.out - @out) * share)
}

pub fn Spot.distance_to(self, other: Spot) -> F64 {
  (along, out) = (F64(other.along - @along), F64(other.out - @out))
  (along * along + out * out).sqrt()
}

// The distance to whichever repeat of `other` is nearest.
pub fn Spot.distance_to_repeat(self, other: Spot) -> F64 {
  half = stretch_length / 2
  offset = (other.along - @along + half).floor_mod(stretch_length) - half
  @distance_to(Spot { along: @along + offset, out: other.out })
}

pub fn Cell.center(self) -> Spot {
  Spot { along: @column * cell_size + cell_size / 2, out: @row * cell_size + cell_size / 2 }
}

// Where the cell is in a list that has an item for each cell of one stretch.
pub fn Cell.index(self) -> Int { @row * columns + @column.floor_mod(columns) }

pub fn Cell.at_index(index: Int) -> Cell { Cell { column: index % columns, row: index / columns } }

pub type Reef { heights: List<Height> } where heights.size == columns * rows
pub Reef is Json

// Makes a reef that's as near to the wanted heights as the beach and the ocean allow.
pub fn Reef.shaped(wanted: fn(Cell) -> Int) -> Reef {
  heights: List<Height> = List.filled_by(columns * rows, index => {
    cell = Cell.at_index(index)
    settled(wanted(cell), cell.row)
  })

  Reef { heights }
}

// Sand slopes down from the beach and into the ocean, so neither ends in a cliff.
fn settled(height: Int, row: Int) -> Height {
  lowest = beach_height - (row - beach_rows + 1) * 150
  highest = ocean_floor + (rows - 1 - row) * 250
  min(max(height, lowest), highest).clamp(ocean_floor, beach_height)
}

pub fn Reef.height(self, cell: Cell) -> Height {
  if cell.row < beach_rows { return beach_height }
  if cell.row >= rows - 1 { return ocean_floor }
  @heights[cell.index()]
}

pub proof fn the_seabed_repeats(reef: Reef, here: Spot, there: Spot) {
  require there.along == here.along + stretch_length and there.out == here.out
  claim reef.height(here.cell()) == reef.height(there.cell())
}
