// Puts a phrase in the brush or in a font, and measures each line that it could be broken into.
import ./brush { Mark, brush_knows, side_margin, spell }
import ./direction { pinned_line, runs_leftward }
import ./words { words_of }

// How a line is drawn. A font is given its text with any unseen marks that it needs to run as it
// does in its phrase.
pub type Hand = brush(marks: List<Mark>) | font(text: Text)

// A line's letters. The width is in the alphabet's units, and takes in both margins.
pub data Run { text: Text, hand: Hand, width: Int } where width > 0

pub fn Run.is_in_a_font(self) -> Bool { @hand is :font(_) }

// The brush has to know all of the text.
pub fn Run.by_brush(text: Str) -> Run {
  claim not result.is_in_a_font()

  spelling = spell(text) else panic("the brush lacks a character")
  Run { text, hand: :brush(spelling.marks), width: spelling.width }
}

// Above, Name or Below. `runs` has every line that it could be broken into, by the range of its
// words.
pub type Phrase {
  pub readonly word_count: Int,
  pub readonly runs_leftward: Bool,
  runs: Map<(Int, Int), Run>,
}
  claim every _, run in @runs { run.is_in_a_font() == @is_in_a_font() }

pub spec fn Phrase.is_in_a_font(self) -> Bool {
  any _, run in @runs { run.is_in_a_font() }
}

// If the brush lacks any character, the whole phrase is in a font.
pub fn Phrase.new(text: Str, font_width: fn(Str) -> Size) -> Phrase {
  words = words_of(text)
  needs_a_font = not brush_knows(words.join(" "))
  var runs = Map<(Int, Int), Run>()
  for first in 0..words.size {
    invariant every _, run in runs { run.is_in_a_font() == needs_a_font }

    for end in first + 1..=words.size {
      line = words[first..end].join(" ")
      runs[(first, end)] = if needs_a_font {
        hand = Hand.font(pinned_line(words, first, end) else line)
        Run { text: line, hand, width: font_width(line) + 2 * side_margin }
      } else {
        Run.by_brush(line)
      }
    }
  }

  Phrase { word_count: words.size, runs_leftward: runs_leftward(text), runs }
}

pub fn Phrase.run(self, first: Int, end: Int) -> Run {
  @runs.get((first, end)) else panic("it has no such words")
}
