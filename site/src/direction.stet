// Which way each part of a phrase runs. A viewer works that out for every line by itself, but a
// number or a bracket takes its direction from the words around it, which may be on another line.
// So this follows Unicode's bidirectional algorithm (UAX #9), whose rules the comments name.
import unicode

// A sign can join two numbers, as in 9-17, and so can a separator, as in 9:00. A unit is like %.
type Kind = latin | hebrew | arabic | digit | arabic_digit | sign | separator | unit | other

// Any script that runs from the left counts as Latin, and most of the rest count as Hebrew.
fn kind_of(character: Char) -> Kind {
  match character {
    '0'..='9' | '\u{6f0}'..='\u{6f9}' | '¹' | '²' | '³' => :digit
    '\u{660}'..='\u{669}' | '\u{66b}' | '\u{66c}' => :arabic_digit
    '+' | '-' | '−' => :sign
    ',' | '.' | '/' | ':' | '\u{60c}' => :separator
    '#' | '%' | '°' | '±' | '‰' | '\u{66a}' => :unit
    '\u{600}'..='\u{7bf}' | '\u{860}'..='\u{8ff}' => :arabic
    '\u{fb50}'..='\u{fdff}' | '\u{fe70}'..='\u{fefe}' | '\u{1ee00}'..='\u{1eeff}' => :arabic
    '\u{590}'..='\u{85f}' | '\u{fb1d}'..='\u{fb4f}' | '\u{200f}' => :hebrew
    '\u{10800}'..='\u{10fff}' | '\u{1e800}'..='\u{1efff}' => :hebrew
    '\u{200e}' => :latin
    _ if unicode.is_letter(character) or unicode.is_digit(character) => :latin
    _ if unicode.category(character) == :currency_symbol => :unit
    else => :other
  }
}

// The first letter decides.
pub fn runs_leftward(phrase: Str) -> Bool {
  for letter in phrase.chars {
    if unicode.is_letter(letter) { return kind_of(letter) != :latin }
  }

  false
}

// The line of a phrase's words from `first` to `end`, with unseen marks that make each part run as
// it does in the whole phrase. It's none if the line runs that way without them, as most do.
pub fn pinned_line(words: [Text], first: Int, end: Int) -> Text? {
  is_leftward = runs_leftward(words.join(" "))
  line = characters_in(words[first..end])
  stop = characters_in(words[..end]).size
  wanted = levels(characters_in(words), is_leftward)[stop - line.size..stop]
  if wanted == levels(line, is_leftward) { return none }

  // Each level is an override, in the other direction from the one that it's inside.
  outside = if is_leftward { 0 } else { -1 }
  var pinned = "", level = outside
  for at, character in line {
    for inner in level + 1..=wanted[at] {
      pinned.push_char(if inner % 2 == 0 { force_rightward } else { force_leftward })
    }

    for _ in wanted[at]..level { pinned.push_char(end_forcing) }
    level = wanted[at]
    pinned.add(character)
  }

  for _ in outside..level { pinned.push_char(end_forcing) }
  pinned
}

const end_forcing: Char = '\u{202c}'
const force_rightward: Char = '\u{202d}'
const force_leftward: Char = '\u{202e}'

// A letter with its accents is one character.
fn characters_in(words: [Text]) -> List<Text> {
  var characters = List<Text>()
  for at, word in words {
    if at > 0 { characters.push(" ") }
    for character in unicode.graphemes(word) { characters.push(character) }
  }

  characters
}

// How deeply each character is nested in changes of direction. Odd levels run leftward.
fn levels(characters: [Text], is_leftward: Bool) -> List<Int> {
  kinds = with_numbers_joined(characters, is_leftward)

  // Whether each character turns its neighbors leftward. It's none if it only follows them.
  var pulls: List<Bool?> = kinds.map(kind => {
    if kind is :sign | :separator | :unit | :other { none } else { some(kind != :latin) }
  })

  // A pair of brackets goes against the phrase only with what's inside it and before it (N0).
  for (open, close) in bracket_pairs(characters) {
    inside = pulls[open..close].filter_map(pull => pull)
    if inside.is_empty() { continue }
    before = pulls[..open].filter_map(pull => pull).last() else is_leftward
    pulls[open] = if inside.has(is_leftward) { is_leftward } else { before }
    pulls[close] = pulls[open]
  }

  // Anything else goes against the phrase only if both of its sides do (N1, N2).
  List.filled_by(kinds.size, at => {
    if kinds[at] is :digit | :arabic_digit { return 2 }
    before = pulls[..at + 1].filter_map(pull => pull).last() else is_leftward
    after = pulls[at..].filter_map(pull => pull).first() else is_leftward
    goes_leftward = if before == after { before } else { is_leftward }
    if goes_leftward { 1 } else if is_leftward { 2 } else { 0 }
  })
}

// Digits go by the last letter before them (W2, W7), and take in their signs and units (W4, W5).
fn with_numbers_joined(characters: [Text], is_leftward: Bool) -> List<Kind> {
  var kinds = List<Kind>(), last_letters = List<Kind>()
  var last_letter: Kind = if is_leftward { :hebrew } else { :latin }
  for character in characters {
    kind = kind_of(character.chars.list()[0])
    if kind is :latin | :hebrew | :arabic { last_letter = kind }
    kinds.push(if kind == :digit and last_letter == :arabic { :arabic_digit } else { kind })
    last_letters.push(last_letter)
  }

  for at in 1..kinds.size - 1 {
    if (kinds[at - 1], kinds[at], kinds[at + 1]) is (:digit, :sign | :separator, :digit)
        | (:arabic_digit, :separator, :arabic_digit) {
      kinds[at] = kinds[at - 1]
    }
  }

  for at in 1..kinds.size {
    if kinds[at] == :unit and kinds[at - 1] == :digit { kinds[at] = :digit }
  }

  for at in reverse 1..kinds.size {
    if kinds[at - 1] == :unit and kinds[at] == :digit { kinds[at - 1] = :digit }
  }

  for at, letter in last_letters {
    if kinds[at] == :digit and letter == :latin { kinds[at] = :latin }
  }

  kinds
}

// Where each pair opens and closes, in the order that they open (BD16).
fn bracket_pairs(characters: [Text]) -> List<(Int, Int)> {
  var pairs = List<(Int, Int)>(), unclosed = List<Int>()
  for at, character in characters {
    if character is "(" | "[" | "\{" { unclosed.push(at) }
    depth = unclosed.find_last_where(open => characters[open] + character is "()" | "[]" | "\{}")
      else continue
    pairs.push((unclosed[depth], at))
    unclosed.truncate(depth)
  }

  pairs.sorted()
}
