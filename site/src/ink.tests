// Works out where an SVG puts its paint, from its paths, transforms and stroke widths. It knows
// only what the sign uses, and panics at any other command or transform.
import html
import ./board { Area }

pub data Bounds { left: F64, top: F64, right: F64, bottom: F64 }

pub fn Bounds.overlaps(self, area: Area) -> Bool {
  (x, y) = (F64(area.half_width), F64(area.half_height))
  @left < x and @right > -x and @top < y and @bottom > -y
}

// One stroked path, with a box round each short piece of it. `groups` has the id or the label of
// each group that it's in.
pub data Ink { groups: List<Text>, pieces: List<Bounds> }

data Position { x: F64, y: F64 }

// As in SVG's `matrix`.
data Transform {
  a: F64 = 1.0,
  b: F64 = 0.0,
  c: F64 = 0.0,
  d: F64 = 1.0,
  e: F64 = 0.0,
  f: F64 = 0.0,
}

// What an element inherits.
data Brush { transform: Transform = Transform {}, width: F64 = 0.0, groups: List<Text> = [] }

pub fn strokes_in(svg: Str) -> List<Ink> {
  var brushes: List<Brush> = [Brush {}]
  var paths = Map<Text, Text>(), found = List<Ink>()
  for token in html.tokens(svg) {
    if token is :end(_) { _ = brushes.pop() }
    :start(tag) = token else continue
    brush = brushes[brushes.size - 1].within(tag)
    if tag.get("d") is some(path) {
      if tag.get("id") is some(id) { paths["#{id}"] = path }
      found.push(brush.stroke(path))
    } else if tag.get("href") is some(id) {
      found.push(brush.stroke(paths.get(id) else panic("it uses a path that isn't in the file")))
    }

    if not tag.is_self_closing { brushes.push(brush) }
  }

  found
}

fn number(text: Str) -> F64 { text.to_float() else panic("it's no number") }

fn Brush.within(self, tag: html.Tag) -> Brush {
  var brush = self
  for step in (tag.get("transform") else "").split(')') {
    (name, some(numbers)) = step.trim().cut('(') else continue
    brush.transform =
      brush.transform.after(parse_transform(name, numbers.words().list().map(number)))
  }

  if tag.name == "use" {
    shift = Transform { e: number(tag.get("x") else "0"), f: number(tag.get("y") else "0") }
    brush.transform = brush.transform.after(shift)
  }

  if tag.get("stroke-width") is some(width) { brush.width = number(width) }
  for attribute in ["id", "aria-label"] {
    if tag.name == "g" and tag.get(attribute) is some(name) { brush.groups.push(name) }
  }

  brush
}

fn parse_transform(name: Str, numbers: [F64]) -> Transform {
  angle = numbers[0].to_radians()
  match name {
    "translate" => Transform { e: numbers[0], f: numbers[1] }
    "scale" => Transform { a: numbers[0], d: numbers[numbers.size - 1] }
    "skewX" => Transform { c: angle.tan() }
    "rotate" => Transform { a: angle.cos(), b: angle.sin(), c: -angle.sin(), d: angle.cos() }
    else => panic("it's an unknown transform")
  }
}

fn Transform.apply(self, at: Position) -> Position {
  Position { x: @a * at.x + @c * at.y + @e, y: @b * at.x + @d * at.y + @f }
}

fn Transform.after(self, inner: Transform) -> Transform {
  origin = @apply(Position { x: inner.e, y: inner.f })
  Transform {
    a: @a * inner.a + @c * inner.b,
    b: @b * inner.a + @d * inner.b,
    c: @a * inner.c + @c * inner.d,
    d: @b * inner.c + @d * inner.d,
    e: origin.x,
    f: origin.y,
  }
}

fn Brush.stroke(self, path: Str) -> Ink {
  wide = @width / 2.0 * @transform.a.hypot(@transform.c)
  high = @width / 2.0 * @transform.b.hypot(@transform.d)
  pieces = straight_pieces(path).map(piece => {
    (from, to) = (@transform.apply(piece.0), @transform.apply(piece.1))
    Bounds {
      left: min(from.x, to.x) - wide,
      top: min(from.y, to.y) - high,
      right: max(from.x, to.x) + wide,
      bottom: max(from.y, to.y) + high,
    }
  })

  Ink { groups: @groups, pieces }
}

fn straight_pieces(path: Str) -> List<(Position, Position)> {
  var commands = path.replace(",", " ")
  for letter in ["M", "L", "H", "V", "Q", "C", "Z"] {
    commands = commands.replace(letter, ";{letter}")
  }

  var pieces = List<(Position, Position)>(), pen = Position { x: 0.0, y: 0.0 }
  var start = pen
  for command in commands.split(';') {
    if command.is_empty() { continue }
    numbers = command[1..].words().list().map(number)
    points = List.filled_by(numbers.size / 2, at => Position {
      x: numbers[2 * at],
      y: numbers[2 * at + 1],
    })

    if command[0] == 'M' { (start, pen) = (points[0], points[0]) }
    stops: List<Position> = match command[0] {
      'M' | 'L' => points
      'H' => [Position { ..pen, x: numbers[0] }]
      'V' => [Position { ..pen, y: numbers[0] }]
      'Q' | 'C' => List.filled_by(32, step => on_curve([pen] + points, F64(step + 1) / 32.0))
      'Z' => [start]
      else => panic("it's an unknown command")
    }

    for stop in stops { pieces.push((replace(edit pen, stop), stop)) }
  }

  pieces
}

// This is de Casteljau's construction.
fn on_curve(controls: [Position], share: F64) -> Position {
  if controls.size == 1 { return controls[0] }
  between = List.filled_by(controls.size - 1, at => {
    (from, to) = (controls[at], controls[at + 1])
    Position { x: from.x + (to.x - from.x) * share, y: from.y + (to.y - from.y) * share }
  })

  on_curve(between, share)
}

test "a stroke's box takes in its shift, its scale and its width" {
  svg = `<svg><path id="p" d="M0 0H10"/><g id="coat" transform="translate(100 0) scale(2)" `
    + `stroke-width="4"><use href="#p" y="5"/></g></svg>`
  ink = strokes_in(svg)[1]
  expect ink.groups == ["coat"]
  expect ink.pieces.last() == Bounds { left: 96.0, top: 6.0, right: 124.0, bottom: 14.0 }
}

test "a curve bulges only partway to its control point" {
  pieces = strokes_in(`<svg><path d="M0 0Q10 40 20 0"/></svg>`)[0].pieces
  expect pieces.any(piece => piece.bottom == 20.0) and pieces.all(piece => piece.bottom <= 20.0)
}
