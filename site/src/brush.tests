import ./words { words_of }

fn spelled(text: Str) -> Spelling { spell(text) else panic("the brush lacks a character") }

test "letters are spaced by their widths" {
  spelling = spelled("hi")
  expect spelling.marks.map(mark => mark.x) == [36, 132] and spelling.width == 168
}

test "Tongan is lettered by hand, with each accent over its letter" {
  expect brush_knows("Nukuʻalofa")
  expect spelled("ā").marks.map(mark => (mark.x, mark.is_accent)) == [(36, false), (69, true)]
}

test "a price and a Danish name are painted by hand" {
  expect brush_knows(each("Chips £3 · 10% off", "Bjørn’s Fish"))
}

const readme: [u8] = embed "../../README.md"

fn listed(heading: Str) -> List<Text> {
  rest = readme.utf8_lossy()
    .lines()
    .filter_map(line => line.strip_prefix("    {heading}:").map(list => words_of(list)))
  rest.first() else panic("README.md has no such list")
}

test "the brush knows just the characters that README.md lists" {
  var letters = List<Text>(), accents = List<Text>()
  for code in 0x21..=0x10ffff {
    character = Char.of(code) else continue
    if alphabet.glyph(character) is not none { letters.push("{character}") }
    if alphabet.accent(character) is not none { accents.push("{character}") }
  }

  expect letters == (listed("Letters") + listed("Punctuation")).sorted()
  expect accents == listed("Accents").map(letter => "{unicode.nfd(letter)[1..]}").sorted()
}

test "what README.md lists is painted by hand, in either case, and the rest is set in a font" {
  for known in listed("Letters")
      + listed("Accents")
      + listed("Special letters")
      + listed("Punctuation") {
    expect brush_knows("{known} {unicode.lower(known)}")
  }

  for unknown in listed("In a font") {
    expect not brush_knows("Bar {unknown}") and not brush_knows(unicode.lower(unknown))
  }
}

test "no mark but an accent is painted on a letter, unless README.md lists the pair" {
  specials = listed("Special letters").map(letter => unicode.nfd(letter))
  accents = listed("Accents").map(letter => "{unicode.nfd(letter)[1..]}")
  for code in 0x300..=0x33f {
    mark = "{Char(code)}"
    for letter in listed("Letters") + listed("Punctuation") + [""] {
      is_listed = accents.has(mark) or specials.has(letter + mark)
      expect brush_knows(letter + mark) == is_listed
    }
  }
}

test "two accents aren't painted on top of each other" {
  expect not brush_knows(each("Huế", "ǖ", "é\u{327}\u{300}", "ç\u{327}"))
  expect brush_knows("ḉéé")
}
