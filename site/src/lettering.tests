import random
import unicode
import ./board { Board }
import ./boards
import ./design
import ./layouts { even_width, lines_in, named }
import ./phrase { Hand }
import ./sizes { Border }
import ./words { words_of }

fn texts(words: Words, board: Board) -> List<Text> {
  lines_in(words, board.room_for_words()).map(line => line.run.text)
}

test "a line in a font grows, shrinks and wraps by the width that the font gives it" {
  room = Area { half_width: 1760, half_height: 1650 }
  (per_letter, lines) = each(
    (20, [("Þ Þ Þ", 3300)]),
    (100, [("Þ", 1650), ("Þ Þ", 1650)]),
    (400, [("Þ", 1100), ("Þ", 1100), ("Þ", 1100)]),
    (1000, [("Þ", 577), ("Þ", 577), ("Þ", 577)]),
  )

  phrases = Phrases(named("Þ Þ Þ"), text => per_letter * text.char_count())
  expect phrases.set_in(room).map(line => (line.run.text[..], line.height)) == lines
}

test "a name breaks to suit the board" {
  words = named("Three Little Piggies")
  expect texts(words, boards.plank) == ["Three Little Piggies"]
  expect texts(words, boards.shopfront) == ["Three Little", "Piggies"]
  expect texts(words, boards.tall) == ["Three", "Little", "Piggies"]
}

test "lines are stacked about the middle" {
  room = Area { half_width: 5000, half_height: 3300 }
  lines = lines_in(Words { above: "A", name: "B", below: "C" }, room)
  expect lines.map(line => (line.top, line.height)) == [(-3300, 1040), (-2260, 4520), (2260, 1040)]
}

test "all three lines grow in step with their room, on a wide board or a tall one" {
  size = each(boards.in_mm(3000, 600), boards.in_mm(600, 3000), boards.in_mm(1400, 900))
  words = design.Design.example().words
  heights = [Border.bold, Border.fine].map(border => {
    board = Board(size, border)
    lines_in(words, board.room_for_words(), is_tall: size.is_tall())
      .map(line => F64(line.height) / F64(board.edge().half_height))
  })

  // A shopfront's name fills its room's width, which only grows from 84.4 to 109.7 cm.
  growth = if size.width == 1_400_000 { 1.29 } else { 1.7 }
  expect heights[0].size == heights[1].size
  for at, on_bold in heights[0] { expect heights[1][at] >= growth * on_bold }
}

test "short words are 520 units high on each button's board" {
  board = each(boards.shopfront, boards.plank, boards.square, boards.tall)
  words = Words { above: "A", name: "B", below: "C" }
  lines = lines_in(words, board.room_for_words(), is_tall: board == boards.tall)
  expect (lines[0].height, lines[2].height) == (520, 520)
}

const clams = "Fresh clams & cold coconuts"

fn heights_in_tall_room(words: Words, half_height: Int) -> List<Int> {
  lines_in(words, Area { half_width: 1650, half_height }, is_tall: true).map(line => line.height)
}

// In these rooms, the name takes 2,186 units, and each small line would take 232.
test "Above and Below share the spare height, and either can have what the other leaves" {
  both = Words { above: clams, name: "Salty Snout", below: clams }
  expect heights_in_tall_room(both, 2850) == [453, 453, 1093, 1093, 453, 453]
  expect heights_in_tall_room(both, 1693) == [300, 300, 1093, 1093, 300, 300]
  expect heights_in_tall_room(Words { ..both, above: "" }, 1650) == [1093, 1093, 453, 453]
  expect heights_in_tall_room(Words { ..both, below: "A" }, 1700) == [347, 347, 1093, 1093, 520]

  // There's too little for both to grow by a fifth, and enough for one.
  expect heights_in_tall_room(both, 1650) == [232, 1093, 1093, 441, 441]
}

test "a second line is taken at exactly a fifth larger, and not under that" {
  room = Area { half_width: 1650, half_height: 2850 }
  usual: List<Line> = [Line { run: Run.by_brush(clams), top: 0, height: 230 }]
  expect enlarged(Phrase(clams, even_width), usual, room, 552).map(line => line.height)
    == [276, 276]
  expect enlarged(Phrase(clams, even_width), usual, room, 551) == usual
}

// Up to five words, of up to seven letters each.
fn any_phrase(edit rng: random.Rng, letter: Str) -> Text {
  List.filled_by(rng.below(6), _ => letter.repeat(rng.between(1, 7))).join(" ")
}

// The tallest that two lines of these words could be, with `total` height for both.
fn model_two_lines(text: Str, room: Area, total: Int) -> Int {
  words = text.words().list()
  var best = 0
  for split in 1..words.size {
    width = max(
      Run.by_brush(words[..split].join(" ")).width,
      Run.by_brush(words[split..].join(" ")).width,
    )
    best = max(best, 2 * room.half_width * 176 / width)
  }

  min(best, min(total / 2, 2 * room.half_width * 520 / 3300))
}

test "on a tall board, small words grow by a fifth whenever they can, and the name stays" (
  seed: u32,
) {
  var rng = random.new(seed)
  room = Board(boards.in_mm(900, rng.between(901, 1300)), Border.all[rng.below(3)]).room_for_words()
  words = Words {
    above: any_phrase(edit rng, "A"),
    name: any_phrase(edit rng, "N"),
    below: any_phrase(edit rng, "B"),
  }

  (usual, lines) = (lines_in(words, room), lines_in(words, room, is_tall: true))
  spare = 2 * room.half_height - lines.sum(line => line.height)
  for (letter, text) in [("A", words.above), ("N", words.name), ("B", words.below)] {
    (before, after) = (lines_of(letter, usual), lines_of(letter, lines))
    best = model_two_lines(text, room, spare + after.sum(line => line.height))
    if letter == "N" or before.is_empty() or 5 * best < 6 * before[0].height {
      expect after == before
    } else {
      expect after.map(line => line.height) == [best, best]
      expect after.map(line => line.run.text).join(" ") == text
    }
  }
}

fn lines_of(letter: Str, lines: [Line]) -> List<Line> {
  lines.filter(line => line.run.text.starts_with(letter)).map(line => Line { ..line, top: 0 })
}

test "a second line runs the same way as the first" {
  words = Words { above: "", name: "", below: "שלום שלום שלום fish & chips" }
  lines = lines_in(words, boards.tall.room_for_words(), is_tall: true)
  expect lines.map(line => line.runs_leftward) == [true, true]
}

expect texts(named("  "), boards.square).is_empty()
expect texts(named("a\u{1}b"), boards.plank) == ["a b"]

test "no word is lost" (shape: u16, words: Words, is_tall: Bool) {
  written = words_of("{words.above} {words.name} {words.below}")
  lines = lines_in(words, boards.any_board(shape).room_for_words(), is_tall: is_tall)
  expect lines.map(line => line.run.text).join(" ") == written.join(" ")
}

test "a pasted name with a no-break space is painted by hand" {
  lines = lines_in(named("Salty\u{a0}Snout"), boards.plank.room_for_words())
  expect lines.size == 1 and not lines[0].run.is_in_a_font()
}

fn painted(name: Str) -> List<(Hand, Int, Int)> {
  lines = lines_in(Words { above: "", name, below: "x" }, boards.square.room_for_words())
  lines.map(line => (line.run.hand, line.top, line.height))
}

test "every kind of space is painted as a space, and whatever else is unseen as nothing" {
  for code in 0..=0xe0fff {
    odd = Char.of(code) else continue
    is_space = unicode.trim("{odd}").is_empty() or code < 0x20 or 0x7f <= code <= 0x9f
    if not (is_space or unicode.is_default_ignorable(odd)) { continue }
    plain = if is_space { " " } else { "" }
    expect painted("A{odd}B {odd}") == painted("A{plain}B") and painted("{odd}") == painted("")
  }
}

test "a line in a font keeps the unseen characters that shape its letters" {
  name = each("🧑\u{200d}🍳", "❤\u{fe0f}", "\u{6cc}\u{200c}\u{647}")
  expect texts(named(name), boards.plank) == [name]
}

test "each phrase is all in the brush or all in a font, whatever the other two are in" (seed: u32) {
  var rng = random.new(seed)
  (size, border) = boards.of_any_kind(seed)
  [above, name, below] = ["A", "N", "B"].map(letter => {
    endings = List.filled_by(rng.below(6), _ => if rng.below(6) == 0 { "♥" } else { "" })
    endings.map(ending => letter.repeat(rng.between(1, 7)) + ending).join(" ")
  }) else panic("there are three phrases")

  room = Board(size, border).room_for_words()
  lines = lines_in(Words { above, name, below }, room, is_tall: size.is_tall())
  for (letter, text) in [("A", above), ("N", name), ("B", below)] {
    expect lines_of(letter, lines).all(line => line.run.is_in_a_font() == text.contains("♥"))
  }
}
