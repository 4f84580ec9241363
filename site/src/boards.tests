// Boards for the tests.
import random
import ./board { Board }
import ./sizes { BoardSize, Border, Preset }

pub fn in_mm(width: Int, height: Int) -> BoardSize {
  BoardSize { width: width * 1000, height: height * 1000 }
}

pub const shopfront = Board(Preset.shopfront.size(), :bold)
pub const plank = Board(Preset.plank.size(), :bold)
pub const square = Board(Preset.square.size(), :bold)
pub const tall = Board(Preset.tall.size(), :bold)

// The buttons' sizes, the longest and shortest stretches, and each finer border.
pub const choices: List<(BoardSize, Border)> = Preset.all.map(
  preset => (preset.size(), Border.bold)
)
  + [
    (in_mm(1180, 1080), Border.bold),
    (in_mm(1080, 1181), Border.bold),
    (BoardSize { width: 1_219_200, height: 603_250 }, Border.medium),
    (in_mm(700, 777), Border.fine),
  ]

pub const samples: List<Board> = choices.map(((size, border)) => Board(size, border))

// Half of these are samples, and the rest have any size and border.
pub fn of_any_kind(seed: Int) -> (BoardSize, Border) {
  var rng = random.new(seed)
  if rng.below(2) == 0 { return choices[rng.below(choices.size)] }
  width = rng.between(100_000, 10_000_000)
  height = rng.between(max(width.ceil_div(10), 100_000), min(width * 10, 10_000_000))
  (BoardSize { width, height }, Border.all[rng.below(3)])
}

pub fn any_board(seed: Int) -> Board {
  (size, border) = of_any_kind(seed)
  Board(size, border)
}
