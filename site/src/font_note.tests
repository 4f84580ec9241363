import ./boards
import ./layouts { lines_in, named }

// Letters, marks and unseen characters, which can combine in awkward ways.
const pieces: List<Text> = [
  "a",
  "g",
  "Ø",
  "é",
  "ш",
  "♥",
  " ",
  "\u{301}",
  "\u{306}",
  "\u{328}",
  "\u{ad}",
  "\u{200d}",
]

test "a line is in a font just when a character of its phrase is named" (
  shape: u16,
  picks: List<u8>,
) {
  name = picks.first_items(30).map(pick => pieces[pick % pieces.size]).join("")
  lines = lines_in(named(name), boards.any_board(shape).room_for_words())
  unknown = unknown_characters(lines)
  expect lines.all(line => unknown.is_empty() == (not line.run.is_in_a_font()))
  expect unknown.all(character => visible_part(name).contains(visible_part(character).trim()))
}
