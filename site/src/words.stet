// The words as they're typed, and what's left of them once they're cleaned.
import json { Json }
import unicode

// More than this would be too small to read. A field counts in units of up to three bytes.
pub const most_letters = 40
pub type Wording = Text where it.size <= 3 * most_letters

pub data Words { above: Wording, name: Wording, below: Wording }
pub Words is Json

// A control character, or one that an SVG file can't hold, counts as a space.
pub fn words_of(text: Str) -> List<Text> {
  var clean = ""
  for letter in text.chars {
    is_forbidden = letter < ' ' or letter is '\u{7f}'..='\u{9f}' | '\u{fffe}' | '\u{ffff}'
    clean.push_char(if is_forbidden { ' ' } else { letter })
  }

  unicode.words(clean).filter(word => not visible_part(word).is_empty()).map(word => "{word}")
}

// Leaves out joiners, soft hyphens and the like, which only a font has a use for.
pub fn visible_part(text: Str) -> Text {
  unicode.split_where(text, letter => unicode.is_default_ignorable(letter)).join("")
}
