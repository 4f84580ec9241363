// site/test/word_order.py compares many more phrases with Chromium's own answer.

fn words_in(phrase: Str) -> List<Text> { phrase.words().list().map(word => "{word}") }

// The marks are shown as < for leftward, > for rightward, and | for the end of either.
fn last_line(phrase: Str, first: Int) -> Text? {
  words = words_in(phrase)
  line = try pinned_line(words, first, words.size)
  line.replace("\u{202e}", "<").replace("\u{202d}", ">").replace("\u{202c}", "|")
}

test "a line that runs the right way by itself gets no marks" {
  phrase = each("פתוח 9:00 - 17:00", "مفتوح 9:00 - 17:00", "פיצה (מאז 1985)", "Кафе (24/7) 50%")
  expect last_line(phrase, each(0, 1, 2)) is none
}

test "after Arabic, a hyphen doesn't join the hours into one number, even on the next line" {
  expect last_line("مفتوح 9:00-17:00", 1) == "<>9:00|->17:00||"
  expect last_line("פתוח 9:00-17:00", 1) is none
}

test "a closing bracket faces the same way as it would beside its opening one" {
  expect last_line("פיצה Pizza (since 1985)", 3) == "<>1985)||"
  expect last_line("Pizza פיצה (מאז 1985)", 3) == "><>1985|)||"
}

const pieces: List<Text> = ["a", "א", "م", "1", "١", "-", ":", "%", "(", ")", "\u{301}", " ", " "]

test "the marks leave a line's characters as they were typed, and each one is ended" (
  picks: List<u8>,
) {
  words = words_in(picks.first_items(20).map(pick => pieces[pick % pieces.size]).join(""))
  for first in 0..words.size {
    for end in first + 1..=words.size {
      line = pinned_line(words, first, end) else continue
      marks = line.chars.list().filter(letter => unicode.is_default_ignorable(letter))
      expect 2 * marks.count(mark => mark == end_forcing) == marks.size
      expect unicode.split_where(line, letter => marks.has(letter)).join("")
        == words[first..end].join(" ")
    }
  }
}
