import test_tabs { css }
import unicode
import ./board { Board }
import ./boards
import ./brush { brush_knows }
import ./design { Design }
import ./designs { example_on }
import ./drawn { saved_file }
import ./ink
import ./lettering { Phrases }
import ./paints { trim }
import ./sizes { Preset }
import ./tabs { open_design, open_finished }
import ./words { Words }

fn brush_lines(words: Words, room: Area, is_tall: Bool = false) -> List<Line> {
  Phrases(words, _ => panic("the brush knows these words")).set_in(room, is_tall: is_tall)
}

// This measures the paint as if there were no clip, which would hide whatever spilled.
fn expect_letters_fill_their_boxes(svg: Str, lines: [Line]) {
  strokes = ink.strokes_in(svg)
  for line in lines {
    text = line.run.text
    painted = strokes.filter(stroke => stroke.groups == ["words", text])
    coats = if line.is_name { 5 } else { 1 }
    expect painted.size == coats * unicode.nfd(unicode.upper(text)).char_count()

    pieces = painted.flat_map(stroke => stroke.pieces)
    half_width = F64(line.run.width * line.height) / F64(2 * line_height)
    margins = [
      pieces.map(piece => piece.left + half_width),
      pieces.map(piece => half_width - piece.right),
      pieces.map(piece => piece.top - F64(line.top)),
      pieces.map(piece => F64(line.top + line.height) - piece.bottom),
    ].map(gaps => gaps.min() else panic("a line has no paint"))

    // A period at the end of a line leaves the widest margin, at over a quarter of its height.
    for margin in margins { expect 0.0 <= margin < F64(line.height) / 3.0 }
  }
}

fn characters_where(is_known: fn(Char) -> Bool) -> List<Char> {
  List.filled_by(0x3000, code => Char(code + 0x21)).filter(letter => is_known(letter))
}

test "every letter and accent is painted inside its line's box, at either end of it" {
  letters = characters_where(letter => alphabet.glyph(letter) is not none)
  accents = characters_where(mark => alphabet.accent(mark) is not none)
  specials: List<Text> = ["Ą", "Ę", "Ğ", "İ", "Ż", "Ő", "Ű"]

  // I is the narrowest letter, so an accent sticks out farthest from it.
  ends = letters.map(letter => "{letter}") + accents.map(mark => "I{mark}") + specials
  room = each(boards.samples).room_for_words()
  middle = "M".repeat(each(1, 37))
  for end in ends {
    words = Words { above: "{end}{middle}H{end}", name: "{end}{middle}{end}", below: "" }
    lines = brush_lines(words, room)
    expect lines.size == 2
    svg = Letters.html(lines, room, trim(:lagoon))
    expect_letters_fill_their_boxes(svg.text(), lines)
  }
}

test "on the sign, the words are painted inside their boxes, and the clip is the whole room"
    with test_tabs {
  (size, border) = each(boards.choices)
  board = Board(size, border)
  design = example_on(size, border)
  tab = open_finished(design)
  lines = brush_lines(design.words, board.room_for_words(), is_tall: size.is_tall())
  expect_letters_fill_their_boxes(saved_file(tab), lines)
  (x, y) = (board.across.half_length + 450, board.down.half_length + 450)
  for (name, value) in [("x", -x), ("y", -y), ("width", 2 * x), ("height", 2 * y)] {
    expect tab.attribute(css("#room rect"), name) == "{value}"
  }
}

// The least gap between the paint of two letters of a name, with their accents and their shadows.
fn gap_between(left: Str, right: Str) -> F64 {
  line = Line { run: Run.by_brush("{left}{right}"), top: 0, height: line_height, is_name: true }
  strokes = ink.strokes_in(PaintedLine.html(line, trim(:lagoon)).text())
  per_coat = strokes.size / 5

  // The first coat is the far end of the shadow, and the fourth is the face.
  var least = 1000.0
  for (ours, theirs) in [(0, 3), (3, 3), (3, 0)] {
    for stroke in strokes[ours * per_coat..][..left.char_count()] {
      for other in strokes[theirs * per_coat..][left.char_count()..per_coat] {
        least = min(least, stroke.gap_to(other))
      }
    }
  }

  least
}

test "letters that lean apart are set about as close as upright ones" {
  (left, right) = each(("L", "T"), ("L", "Y"), ("A", "V"), ("T", "A"), ("P", "A"))
  expect 0.0 < gap_between(left, right) < gap_between("H", "H") + 5.0
}

test "no pair that's set closer touches, whatever accents it has" {
  letters = characters_where(letter => alphabet.glyph(letter) is not none)
  accents = characters_where(mark => alphabet.accent(mark) is not none)
  marks = accents.map(accent => "{accent}") + ["", "\u{328}"]
  (first_mark, second_mark) = (each(marks), each(marks))
  for left in letters {
    for right in letters.filter(letter => alphabet.kerning(left, false, letter) > 0) {
      (first, second) = ("{left}{first_mark}", "{right}{second_mark}")
      expect not brush_knows(first + second) or gap_between(first, second) > 0.0
    }
  }
}

test "pairs that are set closer are painted inside their line's box" {
  room = each(boards.samples).room_for_words()
  lines = brush_lines(Words { above: "TJ", name: "LT LY AV TA PA", below: "AW" }, room)
  expect_letters_fill_their_boxes(Letters.html(lines, room, trim(:lagoon)).text(), lines)
}

test "40 W's in each field stay in the room, on the longest boards" {
  room = Board(each(boards.in_mm(10_000, 1000), boards.in_mm(100, 1000)), :fine).room_for_words()

  // The lines are told apart by their text, and are painted in capitals.
  words = Words { above: "w".repeat(40), name: "W".repeat(40), below: "Ww".repeat(20) }
  lines = brush_lines(words, room)
  expect lines.size == 3
  expect_letters_fill_their_boxes(Letters.html(lines, room, trim(:lagoon)).text(), lines)
}

test "prices and European names are painted inside their boxes, and saved without a font"
    with test_tabs {
  set_time_limit(120s)
  words = Words { above: "¡Œufs; ½ kg @ €2!*", name: "Bjørn’s Łąka", below: "Chips £3 · 10% off" }
  tab = open_finished(Design { ..Design.example(), words })
  for preset in Preset.all {
    board = Board(preset.size(), :bold)
    tab.click(preset.label)
    file = saved_file(tab)
    expect not tab.is_visible(css("#font-note")) and not file.contains("<text")
    lines = brush_lines(words, board.room_for_words(), is_tall: preset.size().is_tall())
    expect_letters_fill_their_boxes(file, lines)
  }
}

// The path and the place of each stroke in one coat of the name, which the brush has to know.
fn strokes_of_name(name: Str) -> List<(Text?, Text?)> {
  words = Words { above: "", name, below: "" }
  tab = open_design(Design { ..Design.example(), words }, browser: name)
  expect not tab.is_visible(css("#font-note"))
  coat = "#words > g > g:first-child"
  List.filled_by(tab.count(css("{coat} > path")), at => {
    stroke = css("{coat} > path:nth-child({at + 1})")
    (tab.attribute(stroke, "d"), tab.attribute(stroke, "transform"))
  })
}

test "a typed i is painted as I, and İ gets its dot" with test_tabs {
  (plain, dotted) = (strokes_of_name("SIMIT EVI"), strokes_of_name("SİMİT EVİ"))
  expect plain.size == 9 and strokes_of_name("Simit Evi") == plain
  expect dotted.size == 12 and dotted.filter(stroke => stroke.0 != "M0 -50V-45") == plain
}
