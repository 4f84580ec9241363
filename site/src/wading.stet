// Where a pig may put its feet.
import ./pigs { Pig }
import ./reef { Cell, Reef, Spot, beach_rows, cell_size, rows, sea_width }

pub const highest_tide = 60
pub const longest_stride = cell_size

// Centimeters above the lowest tide.
pub type Tide = Int where 0 <= it <= highest_tide

pub fn water_level(tide: Tide) -> Int { tide * 10 }

// One pig on one reef at one tide.
pub data Wader { pig: Pig, reef: Reef, tide: Tide }

// It's negative on dry sand.
pub fn Wader.depth(self, cell: Cell) -> Int { water_level(@tide) - @reef.height(cell) }

pub fn Wader.can_stand(self, cell: Cell) -> Bool {
  claim if 0 <= cell.row < beach_rows { result }

  0 <= cell.row < rows and @depth(cell) <= @pig.chin
}

pub spec fn is_between(spot: Spot, from: Spot, to: Spot) -> Bool {
  min(from.along, to.along) <= spot.along <= max(from.along, to.along)
    and min(from.out, to.out) <= spot.out <= max(from.out, to.out)
}

// The rule that matters most, in the brief's terms: the pig is on the seabed, with its chin dry.
pub spec fn is_within_depth(wader: Wader, spot: Spot) -> Bool {
  0 <= spot.out < sea_width and wader.reef.height(spot.cell()) + wader.pig.chin >= wader.tide * 10
}

pub fn is_one_stride(from: Spot, to: Spot) -> Bool {
  (to.along - from.along).abs() <= longest_stride and (to.out - from.out).abs() <= longest_stride
}

// A stride is too short to skip a cell, so the box around it touches at most four.
pub fn Wader.can_stride(self, from: Spot, to: Spot) -> Bool {
  claim if result {
    every spot: Spot {
      if is_between(spot, from, to) { is_within_depth(self, spot) }
    }
  }

  if not is_one_stride(from, to) { return false }
  (start, end) = (from.cell(), to.cell())
  if not (@can_stand(start) and @can_stand(end)) { return false }
  if start.column == end.column or start.row == end.row { return true }
  @can_stand(Cell { ..start, row: end.row }) and @can_stand(Cell { ..end, row: start.row })
}
