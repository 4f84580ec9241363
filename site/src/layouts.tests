// Lays words out for the tests that have no browser.
import unicode
import ./board { Area }
import ./lettering { Line, Phrases }
import ./words { Words }

// Only a browser has fonts, so this stands for one whose letters are all as wide as each other.
pub fn even_width(text: Str) -> Size { 63 * unicode.display_width(text) }

pub fn lines_in(words: Words, room: Area, is_tall: Bool = false) -> List<Line> {
  Phrases(words, even_width).set_in(room, is_tall: is_tall)
}

pub fn named(name: Str) -> Words { Words { above: "", name, below: "" } }
