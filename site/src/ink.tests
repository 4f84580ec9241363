// Works out where an SVG puts its paint, from its paths, transforms and stroke widths. It knows
// only what the sign uses, and panics at any other command or transform.
import html
import ./board { Area }

pub data Bounds { left: F64, top: F64, right: F64, bottom: F64 }

pub fn Bounds.overlaps(self, area: Area) -> Bool {
  (x, y) = (F64(area.half_width), F64(area.half_height))
  @left < x and @right > -x and @top < y and @bottom > -y
}

// One stroked path, with a box round each short piece of it. `groups` has the id or the label of
// each group that it's in. Its paint is at most `reach` from the pieces of its middle line.
pub data Ink {
  groups: List<Text>,
  pieces: List<Bounds>,
  middle: List<(Position, Position)>,
  reach: F64,
}

// How much bare board there is between two strokes. It's negative if they overlap.
pub fn Ink.gap_to(self, other: Ink) -> F64 {
  distances = @middle.flat_map(ours => other.middle.map(theirs => distance_between(ours, theirs)))
  (distances.min() else panic("a stroke is empty")) - @reach - other.reach
}

fn distance_between(a: (Position, Position), b: (Position, Position)) -> F64 {
  if a.0.side_of(b) * a.1.side_of(b) < 0.0 and b.0.side_of(a) * b.1.side_of(a) < 0.0 { return 0.0 }
  min(min(a.0.distance_to(b), a.1.distance_to(b)), min(b.0.distance_to(a), b.1.distance_to(a)))
}

fn Position.side_of(self, piece: (Position, Position)) -> F64 {
  (from, to) = piece
  (to.x - from.x) * (@y - from.y) - (to.y - from.y) * (@x - from.x)
}

fn Position.distance_to(self, piece: (Position, Position)) -> F64 {
  (from, to) = piece
  (across, down, x, y) = (to.x - from.x, to.y - from.y, @x - from.x, @y - from.y)
  share = ((x * across + y * down) / max(across * across + down * down, 0.000_001)).clamp(0.0, 1.0)
  (x - share * across).hypot(y - share * down)
}

pub data Position { x: F64, y: F64 }

// As in SVG's `matrix`.
data Transform {
  a: F64 = 1.0,
  b: F64 = 0.0,
  c: F64 = 0.0,
  d: F64 = 1.0,
  e: F64 = 0.0,
  f: F64 = 0.0,
}

// What an element inherits.
data Brush { transform: Transform = Transform {}, width: F64 = 0.0, groups: List<Text> = [] }

pub fn strokes_in(svg: Str) -> List<Ink> {
  var brushes: List<Brush> = [Brush {}]
  var paths = Map<Text, Text>(), found = List<Ink>()
  for token in html.tokens(svg) {
    if token is :end(_) { _ = brushes.pop() }
    :start(tag) = token else continue
    brush = brushes[brushes.size - 1].within(tag)
    if tag.get("d") is some(path) {
      if tag.get("id") is some(id) { paths["#{id}"] = path }
      found.push(brush.stroke(path))
    } else if tag.get("href") is some(id) {
      found.push(brush.stroke(paths.get(id) else panic("it uses a path that isn't in the file")))
    }

    if not tag.is_self_closing { brushes.push(brush) }
  }

  found
}

fn number(text: Str) -> F64 { text.to_float() else panic("it's no number") }

fn Brush.within(self, tag: html.Tag) -> Brush {
  var brush = self
  for step in (tag.get("transform") else "").split(')') {
    (name, some(numbers)) = step.trim().cut('(') else continue
    brush.transform =
      brush.transform.after(parse_transform(name, numbers.words().list().map(number)))
  }

  if tag.name == "use" {
    shift = Transform { e: number(tag.get("x") else "0"), f: number(tag.get("y") else "0") }
    brush.transform = brush.transform.after(shift)
  }

  if tag.get("stroke-width") is some(width) { brush.width = number(width) }
  for attribute in ["id", "aria-label"] {
    if tag.name == "g" and tag.get(attribute) is some(name) { brush.groups.push(name) }
  }

  brush
}

fn parse_transform(name: Str, numbers: [F64]) -> Transform {
  angle = numbers[0].to_radians()
  match name {
    "translate" => Transform { e: numbers[0], f: numbers[1] }
    "scale" => Transform { a: numbers[0], d: numbers[numbers.size - 1] }
    "skewX" => Transform { c: angle.tan() }
    "rotate" => Transform { a: angle.cos(), b: angle.sin(), c: -angle.sin(), d: angle.cos() }
    else => panic("it's an unknown transform")
  }
}

fn Transform.apply(self, at: Position) -> Position {
  Position { x: @a * at.x + @c * at.y + @e, y: @b * at.x + @d * at.y + @f }
}

fn Transform.after(self, inner: Transform) -> Transform {
  origin = @apply(Position { x: inner.e, y: inner.f })
  Transform {
    a: @a * inner.a + @c * inner.b,
    b: @b * inner.a + @d * inner.b,
    c: @a * inner.c + @c * inner.d,
    d: @b * inner.c + @d * inner.d,
    e: origin.x,
    f: origin.y,
  }
}

fn Brush.stroke(self, path: Str) -> Ink {
  wide = @width / 2.0 * @transform.a.hypot(@transform.c)
  high = @width / 2.0 * @transform.b.hypot(@transform.d)
  middle = straight_pieces(path).map(((from, to)) => (@transform.apply(from), @transform.apply(to)))
  pieces = middle.map(((from, to)) => {
    Bounds {
      left: min(from.x, to.x) - wide,
      top: min(from.y, to.y) - high,
      right: max(from.x, to.x) + wide,
      bottom: max(from.y, to.y) + high,
    }
  })

  // A slant draws the round brush out into an oval, and this is half of its longer axis.
  (a, b, c, d) = (@transform.a, @transform.b, @transform.c, @transform.d)
  reach = @width / 4.0 * ((a + d).hypot(b - c) + (a - d).hypot(b + c))
  Ink { groups: @groups, pieces, middle, reach }
}

fn straight_pieces(path: Str) -> List<(Position, Position)> {
  var commands = path.replace(",", " ")
  for letter in ["M", "L", "H", "V", "Q", "C", "Z"] {
    commands = commands.replace(letter, ";{letter}")
  }

  var pieces = List<(Position, Position)>(), pen = Position { x: 0.0, y: 0.0 }
  var start = pen
  for command in commands.split(';') {
    if command.is_empty() { continue }
    numbers = command[1..].words().list().map(number)
    points = List.filled_by(numbers.size / 2, at => Position {
      x: numbers[2 * at],
      y: numbers[2 * at + 1],
    })

    if command[0] == 'M' { (start, pen) = (points[0], points[0]) }
    stops: List<Position> = match command[0] {
      'M' | 'L' => points
      'H' => [Position { ..pen, x: numbers[0] }]
      'V' => [Position { ..pen, y: numbers[0] }]
      'Q' | 'C' => List.filled_by(32, step => on_curve([pen] + points, F64(step + 1) / 32.0))
      'Z' => [start]
      else => panic("it's an unknown command")
    }

    for stop in stops { pieces.push((replace(edit pen, stop), stop)) }
  }

  pieces
}

// This is de Casteljau's construction.
fn on_curve(controls: [Position], share: F64) -> Position {
  if controls.size == 1 { return controls[0] }
  between = List.filled_by(controls.size - 1, at => {
    (from, to) = (controls[at], controls[at + 1])
    Position { x: from.x + (to.x - from.x) * share, y: from.y + (to.y - from.y) * share }
  })

  on_curve(between, share)
}

test "a stroke's box takes in its shift, its scale and its width" {
  svg = `<svg><path id="p" d="M0 0H10"/><g id="coat" transform="translate(100 0) scale(2)" `
    + `stroke-width="4"><use href="#p" y="5"/></g></svg>`
  ink = strokes_in(svg)[1]
  expect ink.groups == ["coat"]
  expect ink.pieces.last() == Bounds { left: 96.0, top: 6.0, right: 124.0, bottom: 14.0 }
}

test "a curve bulges only partway to its control point" {
  pieces = strokes_in(`<svg><path d="M0 0Q10 40 20 0"/></svg>`)[0].pieces
  expect pieces.any(piece => piece.bottom == 20.0) and pieces.all(piece => piece.bottom <= 20.0)
}

test "the gap between two strokes leaves out their widths" {
  svg = `<svg stroke-width="4"><path d="M0 0H20"/><path d="M10 7V30"/><path d="M5 -9V9"/></svg>`
  strokes = strokes_in(svg)
  expect strokes[0].gap_to(strokes[1]) == 3.0 and strokes[0].gap_to(strokes[2]) < 0.0
}
