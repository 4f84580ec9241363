import ./board { Board }
import ./boards
import ./design
import ./sizes { Border }

fn named(name: Str) -> Words { Words { above: "", name, below: "" } }

fn texts(words: Words, board: Board) -> List<Text> {
  words.set_in(board.room_for_words()).map(line => line.run.text)
}

test "letters are spaced by their widths" {
  run = Run("hi")
  expect (run.marks else []).map(mark => mark.x) == [36, 132] and run.width == 168
}

test "Tongan is lettered by hand, with each accent over its letter" {
  expect Run("Nukuʻalofa").marks is not none
  expect (Run("ā").marks else []).map(mark => (mark.x, mark.is_accent)) == [(36, false), (69, true)]
}

test "another script falls back on a font" {
  expect Run("豚 Bar") == Run { text: "豚 Bar", marks: none, width: 450 }
}

test "a name breaks to suit the board" {
  words = named("Three Little Piggies")
  expect texts(words, boards.plank) == ["Three Little Piggies"]
  expect texts(words, boards.shopfront) == ["Three Little", "Piggies"]
  expect texts(words, boards.tall) == ["Three", "Little", "Piggies"]
}

test "lines are stacked about the middle" {
  lines =
    Words { above: "A", name: "B", below: "C" }.set_in(Area { half_width: 5000, half_height: 3300 })
  expect lines.map(line => (line.top, line.height)) == [(-3300, 1040), (-2260, 4520), (2260, 1040)]
}

test "all three lines grow in step with their room, on a wide board or a tall one" {
  size = each(boards.in_mm(3000, 600), boards.in_mm(600, 3000), boards.in_mm(1400, 900))
  words = design.Design.example().words
  heights = [Border.bold, Border.fine].map(border => {
    board = Board(size, border)
    words.set_in(board.room_for_words())
      .map(line => F64(line.height) / F64(board.edge().half_height))
  })

  // A shopfront's name fills its room's width, which only grows from 84.4 to 109.7 cm.
  growth = if size.width == 1_400_000 { 1.29 } else { 1.7 }
  expect heights[0].size == heights[1].size
  for at, on_bold in heights[0] { expect heights[1][at] >= growth * on_bold }
}

test "short words have the height that they always had on each button's board" {
  board = each(boards.shopfront, boards.plank, boards.square, boards.tall)
  lines = Words { above: "A", name: "B", below: "C" }.set_in(board.room_for_words())
  expect (lines[0].height, lines[2].height) == (520, 520)
}

expect texts(named("  "), boards.square).is_empty()
expect texts(named("a\u{1}b"), boards.plank) == ["a b"]

test "no word is lost" (shape: u16, words: Words) {
  written = words_of("{words.above} {words.name} {words.below}")
  expect texts(words, boards.any_board(shape)).join(" ") == written.join(" ")
}

const readme: [u8] = embed "../../README.md"

fn listed(heading: Str) -> List<Text> {
  rest = readme.utf8_lossy()
    .lines()
    .filter_map(line => line.strip_prefix("    {heading}:").map(list => words_of(list)))
  rest.first() else panic("README.md has no such list")
}

test "the brush knows just the characters that README.md lists" {
  var letters = List<Text>(), accents = List<Text>()
  for code in 0x21..=0x10ffff {
    character = Char.of(code) else continue
    if alphabet.glyph(character) is not none { letters.push("{character}") }
    if alphabet.accent(character) is not none { accents.push("{character}") }
  }

  expect letters == (listed("Letters") + listed("Punctuation")).sorted()
  expect accents == listed("Accents").map(letter => "{unicode.nfd(letter)[1..]}").sorted()
}

test "what README.md lists is painted by hand, in either case, and the rest is set in a font" {
  for known in listed("Letters")
      + listed("Accents")
      + listed("Special letters")
      + listed("Punctuation") {
    expect Run("{known} {unicode.lower(known)}").marks is not none
  }

  for unknown in listed("In a font") {
    expect Run("Bar {unknown}").marks is none and Run(unicode.lower(unknown)).marks is none
  }
}

test "no mark but an accent is painted on a letter, unless README.md lists the pair" {
  specials = listed("Special letters").map(letter => unicode.nfd(letter))
  accents = listed("Accents").map(letter => "{unicode.nfd(letter)[1..]}")
  for code in 0x300..=0x33f {
    mark = "{Char(code)}"
    for letter in listed("Letters") + listed("Punctuation") + [""] {
      is_listed = accents.has(mark) or specials.has(letter + mark)
      expect (Run(letter + mark).marks is not none) == is_listed
    }
  }
}

test "two accents aren't painted on top of each other" {
  expect Run(each("Huế", "ǖ", "é\u{327}\u{300}", "ç\u{327}")).marks is none
  expect Run("ḉéé").marks is not none
}

test "a pasted name with a no-break space is painted by hand" {
  lines = named("Salty\u{a0}Snout").set_in(boards.plank.room_for_words())
  expect lines.size == 1 and lines[0].run.marks is not none
}

fn painted(name: Str) -> List<(List<Mark>?, Int, Int)> {
  lines = Words { above: "", name, below: "x" }.set_in(boards.square.room_for_words())
  lines.map(line => (line.run.marks, line.top, line.height))
}

test "every kind of space is painted as a space, and whatever else is unseen as nothing" {
  for code in 0..=0xe0fff {
    odd = Char.of(code) else continue
    is_space = unicode.trim("{odd}").is_empty() or code < 0x20 or 0x7f <= code <= 0x9f
    if not (is_space or unicode.is_default_ignorable(odd)) { continue }
    plain = if is_space { " " } else { "" }
    expect painted("A{odd}B {odd}") == painted("A{plain}B") and painted("{odd}") == painted("")
  }
}

test "a line in a font keeps the unseen characters that shape its letters" {
  name = each("🧑\u{200d}🍳", "❤\u{fe0f}", "\u{6cc}\u{200c}\u{647}")
  expect texts(named(name), boards.plank) == [name]
}

test "a price and a Danish name are painted by hand" {
  expect Run(each("Chips £3 · 10% off", "Bjørn’s Fish")).marks is not none
}

// Letters, marks and unseen characters, which can combine in awkward ways.
const pieces: List<Text> = [
  "a",
  "g",
  "Ø",
  "é",
  "ш",
  "♥",
  " ",
  "\u{301}",
  "\u{306}",
  "\u{328}",
  "\u{ad}",
  "\u{200d}",
]

test "a line is in a font just when a character of it is named" (shape: u16, picks: List<u8>) {
  name = picks.first_items(30).map(pick => pieces[pick % pieces.size]).join("")
  for line in named(name).set_in(boards.any_board(shape).room_for_words()) {
    unknown = unknown_characters([line])
    expect unknown.is_empty() == (line.run.marks is not none)
    expect unknown.all(character => visible_part(name).contains(visible_part(character).trim()))
  }
}
