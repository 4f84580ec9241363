// Wraps the stretch of seabed around the island. Stretches run clockwise from the top left, and
// each corner is one whole stretch that's bent through a quarter turn.
import ./corner { a_corner_never_tears, a_corner_stands_out, round_corner }
import ./measures { border_depth, clearance, corner_radius, line_clearance, room_margin, scale }
import ./reef { Spot, sea_width, stretch_length }
import ./side { Side, a_side_never_tears, a_spot_keeps_its_column }
import ./sizes { BoardSize, Border }
import ./wading { longest_stride }

// A point on the board, from its center, with y pointing down.
pub data Point { x: Int, y: Int }

// A rectangle that's centered on the board.
pub data Area { half_width: Int, half_height: Int }

// The straight parts of the top and bottom, and of the left and right.
pub data Board { across: Side, down: Side }

pub fn Board.new(size: BoardSize, border: Border) -> Board {
  // A short side has the border's own stretches, at their usual length.
  spec short = if size.width < size.height { result.across } else { result.down }
  claim short.stretches == border.stretches and short.half_length == border.stretches * 1200

  // The board has the size's proportions, to within half a unit at each end of its long side.
  claim 2 * (result.edge().half_width * size.height - result.edge().half_height * size.width).abs()
    <= size.shorter()

  Board {
    across: Side(size.width, size.shorter(), border),
    down: Side(size.height, size.shorter(), border),
  }
}

pub fn Board.stretches(self) -> Int { 2 * (@across.stretches + @down.stretches + 2) }

// The rectangle that reaches `margin` past the centers of the four corners.
pub fn Board.area(self, margin: Int) -> Area {
  Area { half_width: @across.half_length + margin, half_height: @down.half_length + margin }
}

pub fn Board.edge(self) -> Area { @area(border_depth) }

pub fn Board.room_for_words(self) -> Area { @area(room_margin) }

pub fn Area.shorter_half(self) -> Int { min(@half_width, @half_height) }

pub fn Area.is_clear_of(self, point: Point, gap: Int) -> Bool {
  point.x.abs() >= @half_width + gap or point.y.abs() >= @half_height + gap
}

// Where a spot is on the board. Its `along` counts from the first stretch, and may go round again.
pub fn Board.place(self, spot: Spot) -> Point {
  claim if spot.out >= 0 { @room_for_words().is_clear_of(result, clearance) }

  @place_in(@stretch_of(spot), spot.along.floor_mod(stretch_length), spot.out)
}

fn Board.stretch_of(self, spot: Spot) -> Int {
  spot.along.floor_div(stretch_length).floor_mod(@stretches())
}

fn Board.place_in(self, stretch: Int, along: Int, out: Int) -> Point {
  half_lap = @stretches() / 2
  if stretch < half_lap { return @place_in_first_half(stretch, along, out) }
  opposite = @place_in_first_half(stretch - half_lap, along, out)
  Point { x: -opposite.x, y: -opposite.y }
}

// The first half of a lap is the top, a corner, the right side and another corner.
fn Board.place_in_first_half(self, stretch: Int, along: Int, out: Int) -> Point {
  (right, bottom) = (@across.half_length, @down.half_length)
  radius = corner_radius + out / scale
  past_corner = stretch - @across.stretches - 1
  if stretch < @across.stretches {
    Point { x: @across.distance(stretch * stretch_length + along) - right, y: -bottom - radius }
  } else if stretch == @across.stretches {
    (forward, outward) = round_corner(along, out)
    Point { x: right + forward, y: -bottom - outward }
  } else if past_corner < @down.stretches {
    Point { x: right + radius, y: @down.distance(past_corner * stretch_length + along) - bottom }
  } else {
    (forward, outward) = round_corner(along, out)
    Point { x: right + outward, y: bottom + forward }
  }
}

// Places a line that's given for the first stretch in another one.
pub fn Board.place_line(self, spots: [Spot], stretch: Int) -> List<Point> {
  claim result.size == spots.size
  claim every at in 0..spots.size { result[at] == @place(spots[at].repeat(stretch)) }
  claim if spots.all(spot => spot.out >= 0) {
    every point in result { @room_for_words().is_clear_of(point, clearance) }
  }

  spots.map(spot => @place(spot.repeat(stretch)))
}

// Repeats a line in every stretch, as one ring around the island that begins in stretch `first`.
pub fn Board.ring(self, spots: [Spot], first: Int = 0) -> List<Point> {
  claim result.size == @stretches() * spots.size
  claim every index in 0..result.size {
    result[index] == @place(spots[index % spots.size].repeat(first + index / spots.size))
  }

  claim if spots.all(spot => spot.out >= 0) {
    every point in result { @room_for_words().is_clear_of(point, clearance) }
  }

  var points = List<Point>()
  for stretch in 0..@stretches() {
    invariant points.size == stretch * spots.size
    invariant every index in 0..points.size {
      points[index] == @place(spots[index % spots.size].repeat(first + index / spots.size))
    }

    points.append(@place_line(spots, first + stretch))
  }

  points
}

// The rest of this file proves that the border never tears, that it keeps clear of the words, and
// that each spot is drawn over its own cell.

spec fn Point.touches(self, other: Point) -> Bool {
  (@x - other.x).abs() <= 2 and (@y - other.y).abs() <= 2
}

// For a straight stretch, its side, and how far along the shore a spot is from the start of that.
spec fn Board.on_a_side(self, stretch: Int, along: Int) -> (Side, Int)? {
  in_half = if stretch < @stretches() / 2 { stretch } else { stretch - @stretches() / 2 }
  past_corner = in_half - @across.stretches - 1
  if past_corner < -1 { return (@across, in_half * stretch_length + along) }
  if 0 <= past_corner < @down.stretches {
    (@down, past_corner * stretch_length + along)
  } else {
    none
  }
}

proof fn a_stretch_never_tears(board: Board, stretch: Int, along: Int, out: Int) {
  require 0 <= stretch < board.stretches() and 0 <= along < stretch_length and 0 <= out <= sea_width
  claim board.place_in(stretch, along, out).touches(board.place_in(stretch, along + 1, out))

  a_corner_never_tears(along, out)
  if board.on_a_side(stretch, along) is some((side, from_start)) {
    a_side_never_tears(side, from_start)
  }
}

// Carried on to its full length, each stretch would end exactly where the next begins.
proof fn stretches_join(board: Board, stretch: Int, next: Int, out: Int) {
  require 0 <= stretch < board.stretches() and 0 <= out <= sea_width
  require next == if stretch == board.stretches() - 1 { 0 } else { stretch + 1 }
  claim board.place_in(stretch, stretch_length, out) == board.place_in(next, 0, out)
}

// Spots that are a millimeter apart along the shore are drawn together, at any distance from it.
// That covers each join between stretches, the middle of each corner, and the end of the lap.
pub proof fn the_border_never_tears(board: Board, here: Spot, next: Spot) {
  require next.along == here.along + 1 and next.out == here.out and 0 <= here.out <= sea_width
  claim board.place(here).touches(board.place(next))

  (stretch, along) = (board.stretch_of(here), here.along.floor_mod(stretch_length))
  a_stretch_never_tears(board, stretch, along, here.out)
  if along + 1 == stretch_length {
    stretches_join(board, stretch, board.stretch_of(next), here.out)
  } else {
    prove board.stretch_of(next) == stretch
  }

  prove board.place(next) == board.place_in(stretch, along + 1, here.out)
}

pub proof fn goes_round_again(board: Board, spot: Spot, a_lap_on: Spot) {
  require a_lap_on.along == spot.along + board.stretches() * stretch_length
  require a_lap_on.out == spot.out and 0 <= spot.out <= sea_width
  claim board.place(a_lap_on) == board.place(spot)

  prove a_lap_on.along.floor_div(stretch_length)
    == spot.along.floor_div(stretch_length) + board.stretches()
  prove a_lap_on.along.floor_mod(stretch_length) == spot.along.floor_mod(stretch_length)
  prove board.stretch_of(a_lap_on) == board.stretch_of(spot)
}

// Both ends are beyond the same side of the area, so all of the line between them is too.
pub spec fn Area.is_clear_of_line(self, from: Point, to: Point, gap: Int) -> Bool {
  min(from.x, to.x) >= @half_width + gap
    or max(from.x, to.x) <= -@half_width - gap
    or min(from.y, to.y) >= @half_height + gap
    or max(from.y, to.y) <= -@half_height - gap
}

pub proof fn a_stride_keeps_clear(board: Board, from: Spot, to: Spot) {
  require 0 <= from.out <= sea_width and 0 <= to.out <= sea_width
  require 0 <= to.along - from.along <= longest_stride
  claim board.room_for_words().is_clear_of_line(board.place(from), board.place(to), line_clearance)

  (stretch, next) = (board.stretch_of(from), board.stretch_of(to))
  (start, end) = (from.along.floor_mod(stretch_length), to.along.floor_mod(stretch_length))

  // A stride that crosses the middle of a corner has both ends beyond both sides.
  a_corner_stands_out(start, from.out)
  a_corner_stands_out(end, to.out)  // The same goes for its other end.
  if start <= end {
    prove next == stretch and end - start <= longest_stride
  } else {
    prove start >= stretch_length - longest_stride and end <= longest_stride
    prove next == if stretch == board.stretches() - 1 { 0 } else { stretch + 1 }
  }
}

// Reads a point on the board back to the seabed, if it's beside one of the four straight sides.
// Each of those starts at the beginning of a stretch.
pub spec fn Board.cell_under(self, point: Point) -> (Int, Int)? {
  (right, bottom) = (@across.half_length, @down.half_length)
  (side, along, from_island) = if point.x.abs() < right {
    (@across, if point.y < 0 { right + point.x } else { right - point.x }, point.y.abs() - bottom)
  } else if point.y.abs() < bottom {
    (@down, if point.x > 0 { bottom + point.y } else { bottom - point.y }, point.x.abs() - right)
  } else {
    return none
  }

  (side.column_at(along) % 48, (from_island - 800) / 50)
}

pub proof fn a_spot_is_drawn_over_its_cell(board: Board, spot: Spot) {
  require 0 <= spot.out <= sea_width
  claim if board.cell_under(board.place(spot)) is some((column, row)) {
    column == spot.cell().column.floor_mod(48) and row == spot.cell().row
  }

  (stretch, along) = (board.stretch_of(spot), spot.along.floor_mod(stretch_length))
  prove spot.cell().column.floor_mod(48) == along / 500
  a_stretch_is_drawn_over_its_cells(board, stretch, along, spot.out)
}

proof fn a_stretch_is_drawn_over_its_cells(board: Board, stretch: Int, along: Int, out: Int) {
  require 0 <= stretch < board.stretches() and 0 <= along < stretch_length and 0 <= out <= sea_width
  claim if board.cell_under(board.place_in(stretch, along, out)) is some((column, row)) {
    column == along / 500 and row == out / 500
  }

  if board.on_a_side(stretch, along) is some((side, from_start)) {
    a_spot_keeps_its_column(side, from_start)
  }
}
