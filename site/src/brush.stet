// Spells a line with the brush's capitals and accents. Lengths are in the alphabet's units.
import unicode
import ./alphabet
import ./words { visible_part }

// A line has this much at each end for the slant, the brush and the shadow.
pub const side_margin = 36
const letter_gap = 38

pub data Mark { x: Int, strokes: Literal, is_accent: Bool = false }

// The width takes in both margins.
pub data Spelling { marks: List<Mark>, width: Int } where width > 0

pub fn brush_knows(text: Str) -> Bool { spell(text) is not none }

// It's none if the brush lacks a character.
pub fn spell(text: Str) -> Spelling? {
  var marks = List<Mark>(), x = side_margin, middle = side_margin
  var base = ' ', accents = List<Char>()
  for letter in unicode.nfd(unicode.upper(visible_part(text))).chars {
    if (alphabet.accent(letter) else alphabet.special_mark(base, letter)) is some(strokes) {
      // The brush can't stack two accents on the same side of a letter.
      if accents.any(other => alphabet.hangs_below(other) == alphabet.hangs_below(letter)) {
        return none
      }

      accents.push(letter)
      marks.push(Mark { x: middle, strokes, is_accent: true })
      continue
    }

    glyph = try alphabet.glyph(letter)
    x -= alphabet.kerning(base, not accents.is_empty(), letter)
    marks.push(Mark { x, strokes: glyph.strokes })
    base = letter
    accents.clear()
    middle = x + glyph.width / 2
    x += glyph.width + letter_gap
  }

  Spelling { marks, width: max(x - letter_gap, side_margin) + side_margin }
}
