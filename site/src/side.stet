// The straight part of one side of the board, between its corners, and the stretches that fill it.
import ./measures { border_depth, stretch_width }
import ./reef { cell_size, stretch_length }
import ./sizes { Border, Length, most_ratio }

// A stretch is never more than a third longer or shorter than usual. The most that a side can have
// is 63, with a Fine border on a board that's ten times as long as it's wide.
pub type Side { pub readonly stretches: Int, pub readonly half_length: Int }
  claim 1 <= @stretches <= 63 and 800 * @stretches <= @half_length <= 1600 * @stretches

// The side that's `length` long, on a board whose shorter side is `shorter`.
pub fn Side.new(length: Length, shorter: Length, border: Border) -> Side {
  require shorter <= length <= most_ratio * shorter
  claim if length == shorter {
    result.stretches == border.stretches and 2 * result.half_length == border.stretches * 2400
  }

  // These are in the board's units, multiplied by `shorter` so that a tie is exact.
  whole = (border.stretches * stretch_width + 2 * border_depth) * length
  straight = whole - 2 * border_depth * shorter
  Side {
    stretches: best_count(straight, stretch_width * shorter),
    half_length: (straight + shorter) / (2 * shorter),
  }
}

// How many equal parts of `total` come nearest to the `usual` length. A tie goes to the fewer.
fn best_count(total: Int, usual: Int) -> Int {
  require 0 < usual <= total
  claim result >= 1
  claim every other: Int {
    other < 1 or other == result or is_better(result, other, total, usual)
  }

  fewer = total / usual
  gained = (total - fewer * usual) * (fewer + 1)
  lost = ((fewer + 1) * usual - total) * fewer
  if gained <= lost { fewer } else { fewer + 1 }
}

// Each of `count` parts differs from the usual length by `(total - count * usual) / count`.
spec fn is_better(count: Int, other: Int, total: Int, usual: Int) -> Bool {
  (ours, theirs) = ((total - count * usual).abs() * other, (total - other * usual).abs() * count)
  ours < theirs or (ours == theirs and count < other)
}

// How far from the side's start a spot is drawn, if it's that many millimeters along the shore.
pub fn Side.distance(self, along: Int) -> Int {
  require 0 <= along <= @stretches * stretch_length
  claim 0 <= result <= 2 * @half_length
  claim if along == 0 { result == 0 }
  claim (result == 2 * @half_length) == (along == @stretches * stretch_length)

  (drawn, seabed) = (2 * @half_length, @stretches * stretch_length)

  // Rounding down mustn't move a spot into the cell before its own, which may be too deep.
  cell_start = (along / cell_size * cell_size * drawn).ceil_div(seabed)
  max(along * drawn / seabed, cell_start)
}

pub proof fn a_side_never_tears(side: Side, along: Int) {
  require 0 <= along < side.stretches * stretch_length
  claim (side.distance(along + 1) - side.distance(along)).abs() <= 2
}

// Which column of cells is drawn at this distance from the start of the side.
pub spec fn Side.column_at(self, distance: Int) -> Int {
  distance * @stretches * 48 / (2 * @half_length)
}

pub proof fn a_spot_keeps_its_column(side: Side, along: Int) {
  require 0 <= along < side.stretches * stretch_length
  claim side.column_at(side.distance(along)) == along / cell_size
}
