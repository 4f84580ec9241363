// Finds the characters that the page names in its note about the font.
import unicode
import ./brush { brush_knows }
import ./lettering { Line }
import ./words { visible_part }

// The characters that put these lines in a font, in order, and each as it was first typed.
pub fn unknown_characters(lines: [Line]) -> List<Text> {
  var found = Map<Text, Text>()
  for line in lines {
    if not line.run.is_in_a_font() { continue }
    for character in characters_of(line.run.text) {
      if brush_knows(character) { continue }
      _ = found.get_or_insert(unicode.nfd(visible_part(character)), character)
    }
  }

  found.values()
}

// A letter with its accents is one character, even if something unseen comes between them.
fn characters_of(text: Str) -> List<Text> {
  var seen = ""
  for piece in unicode.graphemes(text) {
    if not visible_part(piece).is_empty() { seen.add(piece) }
  }

  unicode.graphemes(seen).list().map(character => "{character}")
}
