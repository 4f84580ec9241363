// Lays the words out in lines, as large as they'll go in the room on the island.
import ./board { Area }
import ./phrase { Phrase, Run }
import ./words { Words }

// These are in the alphabet's units. A line has room for accents, the brush and the shadow.
pub const line_height = 176
pub const headroom = 42
pub const name_brush = 23

// The words, ready to be set in any room.
pub type Phrases { above: Phrase, name: Phrase, below: Phrase }

// `font_width` is only asked about lines that are in a font.
pub fn Phrases.new(words: Words, font_width: fn(Str) -> Size) -> Phrases {
  Phrases {
    above: Phrase(words.above, font_width),
    name: Phrase(words.name, font_width),
    below: Phrase(words.below, font_width),
  }
}

// A run that's centered on the board, and scaled so that its line is `height` high.
pub data Line {
  run: Run,
  top: Int,
  height: Int,
  is_name: Bool = false,
  runs_leftward: Bool = false,
}

spec fn fits_across(line: Line, room: Area) -> Bool {
  line.height > 0 and line.run.width * line.height <= 2 * room.half_width * line_height
}

pub spec fn is_inside(line: Line, room: Area) -> Bool {
  -room.half_height <= line.top
    and line.top + line.height <= room.half_height
    and fits_across(line, room)
}

pub spec fn are_apart(lines: [Line]) -> Bool {
  every at in 1..lines.size { lines[at - 1].top + lines[at - 1].height <= lines[at].top }
}

spec fn name_sizes(lines: [Line]) -> [(Run, Int)] {
  lines.filter(line => line.is_name).map(line => (line.run, line.height))
}

// Lines that are all one height, and aren't marked as the name.
spec fn are_plain(lines: [Line]) -> Bool {
  every line in lines { line.height == lines[0].height and not line.is_name }
}

spec fn are_in_one_hand(lines: [Line]) -> Bool {
  every line in lines { line.run.is_in_a_font() == lines[0].run.is_in_a_font() }
}

// `is_tall` is whether the board is taller than it's wide. The room is rounded, so it can't tell.
pub fn Phrases.set_in(self, room: Area, is_tall: Bool = false) -> List<Line> {
  require room.shorter_half() >= 0
  claim every line in result { is_inside(line, room) }
  claim are_apart(result)

  // Tall or not, the name has the same lines at the same size.
  claim name_sizes(result) == @name_lines(room).map(line => (line.run, line.height))

  name = @name_lines(room)
  var above = small_lines(@above, room), below = small_lines(@below, room)
  if is_tall {
    // Above is offered half of the spare height, Below the rest, and Above what Below leaves.
    available = 2 * room.half_height - height_of(name)
    spare = available - height_of(above) - height_of(below)
    offered = height_of(enlarged(@above, above, room, height_of(above) + spare / 2))
    below = enlarged(@below, below, room, available - offered)
    above = enlarged(@above, above, room, available - height_of(below))
  }

  proof only_the_name_is_marked(above, name, below)
  stacked(above + name.map(line => Line { ..line, is_name: true }) + below, room)
}

proof fn only_the_name_is_marked(above: [Line], name: [Line], below: [Line]) {
  require are_plain(above) and are_plain(below)
  claim name_sizes(above + name.map(line => Line { ..line, is_name: true }) + below)
    == name.map(line => (line.run, line.height))
}

// The name gets the height that the small words leave, before any of them is enlarged.
fn Phrases.name_lines(self, room: Area) -> List<Line> {
  proved require room.shorter_half() >= 0

  taken = height_of(small_lines(@above, room)) + height_of(small_lines(@below, room))
  largest_lines(@name, room, 2 * room.half_height - taken, most_lines: 3)
}

// How tall the name's capitals are painted, in the board's units. The brush reaches half its width
// above and below them. It's none if there's no name, or if any of it is in a font.
pub fn capitals_height(lines: [Line]) -> F64? {
  name = lines.filter(line => line.is_name)
  if name.any(line => line.run.is_in_a_font()) { return none }
  F64((try name.first()).height * (100 + name_brush)) / F64(line_height)
}

fn height_of(lines: [Line]) -> Int { lines.sum(line => line.height) }

// Small words get 520 units where the room's shorter side is 3,300, as it is with a Bold border.
fn small_height(room: Area) -> Int { 520 * room.shorter_half() / 1650 }

// They take a second line only if they'd shrink a lot on one.
fn small_lines(phrase: Phrase, room: Area) -> List<Line> {
  proved require room.shorter_half() >= 0

  largest_lines(phrase, room, small_height(room), most_lines: 2)
}

// Sets small words on two lines that each get a whole share, if that makes them a fifth larger.
fn enlarged(phrase: Phrase, usual: [Line], room: Area, total_height: Int) -> List<Line> {
  proved require every line in usual { fits_across(line, room) }
  proved require usual.size <= 2 and are_plain(usual)
  proved require usual.sum(line => line.height) <= total_height
  claim result == usual or are_in_one_hand(result)
  claim are_plain(result) and every line in result { fits_across(line, room) }
  claim usual.sum(line => line.height) <= result.sum(line => line.height) <= total_height

  // They stay as they were, or each line is a fifth larger and within 16% of the shorter side.
  claim result == usual
    or (result.size == 2 and every line in result {
      5 * line.height >= 6 * usual[0].height and 100 * line.height <= 16 * 2 * room.shorter_half()
    })

  if phrase.word_count < 2 or usual.is_empty() { return usual }
  runs = balanced(phrase, 2)
  height = min(min(small_height(room), total_height / 2), tallest_fit(widest(runs), room))
  if 5 * height < 6 * usual[0].height { return usual }
  runs.map(run => Line { ..usual[0], run, height })
}

// Takes another line only if that makes the letters a fifth larger.
fn largest_lines(phrase: Phrase, room: Area, total_height: Int, most_lines: Int = 1) -> List<Line> {
  proved require total_height >= 0
  claim every line in result { fits_across(line, room) }
  claim result.sum(line => line.height) <= total_height
  claim result.size <= max(most_lines, 0) and are_plain(result)
  claim are_in_one_hand(result)

  var best = List<Line>(), best_height = 0
  for count in 1..=min(most_lines, phrase.word_count) {
    invariant best_height >= 0 and best.sum(line => line.height) <= total_height
    invariant every line in best { fits_across(line, room) }
    invariant best.size <= max(most_lines, 0) and are_plain(best) and are_in_one_hand(best)

    runs = balanced(phrase, count)
    height = min(total_height / count, tallest_fit(widest(runs), room))
    if height > best_height * 6 / 5 {
      best = runs.map(run => Line { run, top: 0, height, runs_leftward: phrase.runs_leftward })
      best_height = height
      prove best.sum(line => line.height) == count * height
    }
  }

  best
}

fn tallest_fit(width: Int, room: Area) -> Int { 2 * room.half_width * line_height / width }

fn widest(runs: [Run]) -> Int {
  claim result > 0 and every run in runs { run.width <= result }

  runs.map(run => run.width).max() else panic("there's no run")
}

// Shares the words from `first` on among `count` lines, so that the widest is as narrow as it can
// be.
fn balanced(phrase: Phrase, count: Int, first: Int = 0) -> List<Run> {
  claim result.size == count
  claim every run in result { run.is_in_a_font() == phrase.is_in_a_font() }

  if count == 1 { return [phrase.run(first, phrase.word_count)] }
  choices = List.filled_by(phrase.word_count - first - count + 1, extra => {
    end = first + extra + 1
    [phrase.run(first, end)] + balanced(phrase, count - 1, first: end)
  })

  choices.min_by(runs => widest(runs)) else panic("there are fewer words than lines")
}

fn stacked(lines: [Line], room: Area) -> List<Line> {
  proved require every line in lines { fits_across(line, room) }
  proved require lines.sum(line => line.height) <= 2 * room.half_height
  claim result.size == lines.size
  claim name_sizes(result) == name_sizes(lines)
  claim every line in result { is_inside(line, room) }
  claim are_apart(result)

  first_top = -lines.sum(line => line.height) / 2
  var placed = List<Line>(), top = first_top
  for at, line in lines {
    invariant top == first_top + lines[..at].sum(earlier => earlier.height)
    invariant name_sizes(placed) == name_sizes(lines[..at])
    invariant every earlier in placed { earlier.top + earlier.height <= top }

    placed.push(Line { ..line, top })
    top += line.height
  }

  placed
}
