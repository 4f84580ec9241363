// Reefs for the tests that are less kind than the ready-made ones.
import random
import ./coasts { Coast }
import ./molding { Stroke, Tool }
import ./reef { Cell, Reef, Spot, columns, sea_width, stretch_length }

// Square blocks of any height, which is far rougher than anyone could mold.
pub fn rubble(seed: Int, block_size: Int) -> Reef {
  Reef.shaped(cell => {
    var rng = random.stream(seed, cell.row / block_size * columns + cell.column / block_size)
    rng.between(-600, 700)
  })
}

// A ready-made reef after a few drags with Heap sand and Dig.
pub fn molded(seed: Int) -> Reef {
  var rng = random.new(seed)
  var reef = Coast.all[rng.below(Coast.all.size)].reef()
  for _ in 0..rng.between(1, 8) {
    ends = List.filled_by(2, _ => anywhere(edit rng))
    var stroke = Stroke(if rng.below(2) == 0 { Tool.heap } else { Tool.dig }, reef, ends[0])
    stroke.move_to(ends[1])
    reef = stroke.reef
  }

  reef
}

// A surprise after many drags with every tool, each held at its end to leave a pit or a hill.
pub fn pitted(seed: Int) -> Reef {
  var rng = random.new(seed), reef = coasts.surprise(seed)
  for _ in 0..rng.between(1, 14) {
    var stroke = Stroke(Tool.all[rng.below(Tool.all.size)], reef, anywhere(edit rng))
    for _ in 0..rng.below(3) { stroke.move_to(anywhere(edit rng)) }
    for _ in 0..rng.below(20) { stroke.dab_again() }
    reef = stroke.reef
  }

  reef
}

// Deep sea, but for a causeway that wanders from any part of the beach to a patch of three by three
// cells. It can be one cell wide, turn back toward the shore, or run on for more than a stretch.
pub fn causeway(seed: Int) -> Reef {
  var rng = random.new(seed), ground = Set<Int>()
  var at = Cell { column: rng.below(columns), row: 4 }
  width = rng.between(1, 2)
  for _ in 0..rng.between(1, 7) {
    corner = Cell { ..at, row: (at.row + rng.between(-4, 12)).clamp(4, 34) }
    end = Cell { ..corner, column: at.column + rng.between(-30, 30) }
    fill(edit ground, at, corner, width)
    fill(edit ground, corner, end, width)
    at = end
  }

  fill(edit ground, at, at, 3)
  Reef.shaped(cell => if ground.has(cell.index()) { 600 } else { -900 })
}

fn fill(edit ground: Set<Int>, from: Cell, to: Cell, width: Int) {
  for row in min(from.row, to.row)..max(from.row, to.row) + width {
    for column in min(from.column, to.column)..max(from.column, to.column) + width {
      ground.add(Cell { column, row }.index())
    }
  }
}

pub fn of_any_kind(seed: Int) -> Reef {
  match seed % 4 {
    0 => coasts.surprise(seed)
    1 => molded(seed)
    2 => pitted(seed)
    else => rubble(seed, 1 + seed % 3)
  }
}

fn anywhere(edit rng: random.Rng) -> Spot {
  Spot { along: rng.below(stretch_length), out: rng.below(sea_width) }
}
