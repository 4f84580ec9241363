import ./board { Board }

fn named(name: Str) -> Words { Words { above: "", name, below: "" } }

fn texts(words: Words, board: Board) -> List<Text> {
  words.set_in(board.room_for_words()).map(line => line.run.text)
}

test "letters are spaced by their widths" {
  run = Run("hi")
  expect (run.marks else []).map(mark => mark.x) == [36, 132] and run.width == 168
}

test "Tongan is lettered by hand, with each accent over its letter" {
  expect Run("Nukuʻalofa").marks is not none
  expect (Run("ā").marks else []).map(mark => (mark.x, mark.is_accent)) == [(36, false), (69, true)]
}

test "another script falls back on a font" {
  expect Run("豚 Bar") == Run { text: "豚 Bar", marks: none, width: 492 }
}

test "a name breaks to suit the board" {
  words = named("Three Little Piggies")
  expect texts(words, :plank) == ["Three Little Piggies"]
  expect texts(words, :shopfront) == ["Three Little", "Piggies"]
  expect texts(words, :tall) == ["Three", "Little", "Piggies"]
}

test "lines are stacked about the middle" {
  lines =
    Words { above: "A", name: "B", below: "C" }.set_in(Area { half_width: 5000, half_height: 1000 })
  expect lines.map(line => (line.top, line.height)) == [(-1000, 450), (-550, 1100), (550, 450)]
}

expect texts(named("  "), :square).is_empty()
expect texts(named("a\u{1}b"), :plank) == ["a b"]

test "no word is lost" (board: Board, words: Words) {
  written = words_of("{words.above} {words.name} {words.below}")
  expect texts(words, board).join(" ") == written.join(" ")
}
