// Wraps the stretch of seabed around the island. Stretches run clockwise from the top left, and
// each corner is one whole stretch that's bent through a quarter turn.
import json { Json }
import ./reef { Spot, sea_width, stretch_length }

// A point on the board, from its center, with y pointing down.
pub data Point { x: Int, y: Int }

// A rectangle that's centered on the board.
pub data Area { half_width: Int, half_height: Int }

// How many straight stretches there are along the top, and down each side.
pub table Board | label: Str  | across: Int | down: Int {
  shopfront     | "Shopfront" | 3           | 1
  plank         | "Plank"     | 5           | 1
  square        | "Square"    | 1           | 1
  tall          | "Tall"      | 1           | 2
}

pub Board is Json

// One unit on the board is this many millimeters of seabed.
pub const scale = 10
pub const stretch_width = stretch_length / scale
pub const corner_radius = 800
pub const sea_radius = corner_radius + sea_width / scale
pub const frame_width = 220

// No part of the seabed comes this near to the room for the words.
pub const clearance = 100

const unit = 10_000
const diagonal = 7071

pub fn Board.stretches(self) -> Int { 2 * (@across + @down + 2) }

// The rectangle that reaches `margin` past the centers of the four corners.
pub fn Board.area(self, margin: Int) -> Area {
  Area {
    half_width: @across * (stretch_width / 2) + margin,
    half_height: @down * (stretch_width / 2) + margin,
  }
}

pub fn Board.room_for_words(self) -> Area { @area(450) }

pub fn Area.is_clear_of(self, point: Point, gap: Int) -> Bool {
  point.x.abs() >= @half_width + gap or point.y.abs() >= @half_height + gap
}

// Where a spot is on the board. Its `along` counts from the first stretch, and may go round again.
pub fn Board.place(self, spot: Spot) -> Point {
  claim if spot.out >= 0 { @room_for_words().is_clear_of(result, clearance) }

  stretch = spot.along.floor_div(stretch_length).floor_mod(@stretches())
  @place_in(stretch, spot.along.floor_mod(stretch_length), spot.out)
}

fn Board.place_in(self, stretch: Int, along: Int, out: Int) -> Point {
  half_lap = @stretches() / 2
  if stretch < half_lap { return @place_in_first_half(stretch, along, out) }
  opposite = @place_in_first_half(stretch - half_lap, along, out)
  Point { x: -opposite.x, y: -opposite.y }
}

// The first half of a lap is the top, a corner, the right side and another corner.
fn Board.place_in_first_half(self, stretch: Int, along: Int, out: Int) -> Point {
  (right, bottom) = (@area(0).half_width, @area(0).half_height)
  radius = corner_radius + out / scale
  if stretch < @across {
    Point { x: stretch * stretch_width + along / scale - right, y: -bottom - radius }
  } else if stretch == @across {
    (forward, outward) = round_corner(along, out)
    Point { x: right + forward, y: -bottom - outward }
  } else if stretch <= @across + @down {
    Point { x: right + radius, y: (stretch - @across - 1) * stretch_width + along / scale - bottom }
  } else {
    (forward, outward) = round_corner(along, out)
    Point { x: right + outward, y: bottom + forward }
  }
}

// Each half of a corner is measured from its own end, so that both ends are exact.
fn round_corner(along: Int, out: Int) -> (Int, Int) {
  claim if out >= 0 { max(result.0, result.1) >= corner_radius * diagonal / unit }

  from_end = min(along, stretch_length - along)
  var near = 0, far = corner_radius + out / scale
  if from_end > 0 {
    angle = (90.0 * F64(from_end) / F64(stretch_length)).to_radians()
    radius = corner_radius + (F64(out) * swell(angle)).to_int_clamped(0) / scale
    near = radius * (angle.sin() * F64(unit)).to_int_clamped(0, diagonal) / unit
    far = radius * (angle.cos() * F64(unit)).to_int_clamped(diagonal, unit) / unit
  }

  if from_end == along { (near, far) } else { (far, near) }
}

// Bending a stretch widens its loops, so the sea swells into the corner to keep them round.
fn swell(angle: F64) -> F64 { 1.0 + 0.34 * (2.0 * angle).sin().powi(4) }

// At any distance from shore, each stretch ends exactly where the next begins, all the way round.
pub proof fn stretches_join(board: Board, stretch: Int, next: Int, out: Int) {
  require 0 <= stretch < board.stretches()
  require next == if stretch == board.stretches() - 1 { 0 } else { stretch + 1 }
  claim board.place_in(stretch, stretch_length, out) == board.place_in(next, 0, out)
}

// Places a line that's given for the first stretch in another one.
pub fn Board.place_line(self, spots: [Spot], stretch: Int) -> List<Point> {
  claim result.size == spots.size
  claim if spots.all(spot => spot.out >= 0) {
    every point in result { @room_for_words().is_clear_of(point, clearance) }
  }

  spots.map(spot => @place(Spot { ..spot, along: spot.along + stretch * stretch_length }))
}

// Repeats a line in every stretch, as one ring around the island.
pub fn Board.ring(self, spots: [Spot]) -> List<Point> {
  claim if spots.all(spot => spot.out >= 0) {
    every point in result { @room_for_words().is_clear_of(point, clearance) }
  }

  var points = List<Point>()
  for stretch in 0..@stretches() { points.append(@place_line(spots, stretch)) }
  points
}

pub fn closed_path(points: [Point]) -> Text {
  "M{points.map(point => "{point.x},{point.y}").join(" ")}Z"
}
