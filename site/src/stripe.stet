// The enamel that one pig leaves all the way round the board, and where the pig is along it.
import ./board {
  Board, Point, a_spot_is_drawn_over_its_cell, a_stride_keeps_clear, goes_round_again,
}
import ./measures { clearance, line_clearance }
import ./pigs { Pig }
import ./reef { Cell }
import ./trail { Trail }
import ./wading { Wader, is_between, is_within_depth }

pub type Stripe {
  pub readonly pig: Pig,
  pub readonly points: List<Point>,
  // How far it is from the first point to each of them, and last of all back to the first.
  distances: List<F64>,
  // After its lap, the pig walks this much farther, to rest at the tip of its longest trip.
  distance_to_rest: F64,
}

// The heading is in degrees. `painted` is the length painted so far, or none once the lap is done.
pub data Pose { x: F64, y: F64, heading: F64, to_go: F64, painted: F64? }

pub fn Stripe.new(trail: Trail, board: Board) -> Stripe {
  claim result.pig == trail.wader.pig

  // Each line of the stripe is the trail's next stride, and so is the one that closes the ring.
  claim result.points.size == board.stretches() * (trail.spots.size - 1)
  claim every index in 0..result.points.size { draws_stride(trail, board, result.points, index) }

  // Beside a straight side, no point is drawn over water that's above the pig's chin.
  claim every point in result.points { is_over_shallows(trail.wader, board, point) }

  // Neither its points nor the lines between them come near the words.
  claim every point in result.points { board.room_for_words().is_clear_of(point, clearance) }
  claim every index in 0..result.points.size { clears_the_words(board, result.points, index) }

  pig = trail.wader.pig
  points = lap(trail, board)
  prove every index in 0..points.size { draws_stride(trail, board, points, index) } by {
    strides_follow_on(trail, board, points, index)
  }

  prove every index in 0..points.size { is_over_shallows(trail.wader, board, points[index]) } by {
    stays_over_shallows(trail, board, points, index)
  }

  prove every index in 0..points.size { clears_the_words(board, points, index) } by {
    stays_clear(trail, board, points, index)
  }

  distances = distances_around(points)
  Stripe { pig, points, distance_to_rest: distances[trail.tip_index()], distances }
}

fn lap(trail: Trail, board: Board) -> List<Point> {
  claim result.size == board.stretches() * (trail.spots.size - 1)
  claim every index in 0..result.size { is_footprint(trail, board, result[index], index) }
  claim every point in result { board.room_for_words().is_clear_of(point, clearance) }

  // A trail's last footprint is the first of the next stretch.
  board.ring(trail.spots[..trail.spots.size - 1], first: first_stretch(trail.wader.pig, board))
}

// The family spreads out around the island.
fn first_stretch(pig: Pig, board: Board) -> Int {
  bottom_right = board.stretches() / 2
  match pig {
    :sow => board.stretches() - 1
    :yearling => bottom_right
    :piglet => board.across.stretches - 1
    :runt => bottom_right + board.across.stretches
  }
}

fn distances_around(points: [Point]) -> List<F64> {
  var distances: List<F64> = [0.0]
  for index, from in points {
    to = points[(index + 1) % points.size]
    distances.push(distances[index] + F64(to.x - from.x).hypot(F64(to.y - from.y)))
  }

  distances
}

// `progress` runs from 0, as the pig leaves the beach, to 1, when it comes to rest.
pub fn Stripe.pose(self, progress: F64) -> Pose {
  lap = @distances[@points.size]
  walked = progress * (lap + @distance_to_rest)
  distance = walked.floor_mod(lap)
  index = @distances.partition_point(passed => passed <= distance) - 1
  share = (distance - @distances[index]) / (@distances[index + 1] - @distances[index])
  (from, to) = (@points[index], @points[(index + 1) % @points.size])
  (across, down) = (F64(to.x - from.x), F64(to.y - from.y))
  Pose {
    x: F64(from.x) + across * share,
    y: F64(from.y) + down * share,
    heading: down.atan2(across).to_degrees(),
    to_go: lap + @distance_to_rest - walked,
    painted: if walked < lap { walked } else { none },
  }
}

// The rest of this file defines what `Stripe.new` claims, and proves it.

// Which stretch a stripe's point is in, and which of the trail's footprints it stands for.
spec fn position(trail: Trail, board: Board, index: Int) -> (Int, Int) {
  strides = trail.spots.size - 1
  (first_stretch(trail.wader.pig, board) + index / strides, index % strides)
}

spec fn is_footprint(trail: Trail, board: Board, point: Point, index: Int) -> Bool {
  (stretch, at) = position(trail, board, index)
  trail.spots[at].repeat(stretch) returns _
    and point == board.place(trail.spots[at].repeat(stretch))
}

spec fn draws_stride(trail: Trail, board: Board, points: [Point], index: Int) -> Bool {
  (stretch, at) = position(trail, board, index)
  points[index] == board.place(trail.spots[at].repeat(stretch))
    and points[(index + 1) % points.size] == board.place(trail.spots[at + 1].repeat(stretch))
}

proof fn strides_follow_on(trail: Trail, board: Board, points: [Point], index: Int) {
  require points.size == board.stretches() * (trail.spots.size - 1) and 0 <= index < points.size
  require is_footprint(trail, board, points[index], index)
  require is_footprint(trail, board, points[(index + 1) % points.size], (index + 1) % points.size)
  claim draws_stride(trail, board, points, index)

  (stretch, at) = position(trail, board, index)
  next = position(trail, board, (index + 1) % points.size)
  if index + 1 == points.size {
    prove at + 2 == trail.spots.size and next == (stretch + 1 - board.stretches(), 0)
    goes_round_again(board, trail.spots[0].repeat(next.0), trail.spots[at + 1].repeat(stretch))
  } else if at + 2 == trail.spots.size {
    prove next == (stretch + 1, 0)
  } else {
    prove next == (stretch, at + 1)
  }
}

spec fn is_over_shallows(wader: Wader, board: Board, point: Point) -> Bool {
  every cell: Cell {
    if board.cell_under(point) == some((cell.column, cell.row)) {
      wader.tide * 10 - wader.reef.height(cell) <= wader.pig.chin
    }
  }
}

proof fn stays_over_shallows(trail: Trail, board: Board, points: [Point], index: Int) {
  require 0 <= index < points.size and is_footprint(trail, board, points[index], index)
  claim is_over_shallows(trail.wader, board, points[index])

  (stretch, at) = position(trail, board, index)
  (spot, drawn) = (trail.spots[at], trail.spots[at].repeat(stretch))
  prove is_within_depth(trail.wader, spot)
  prove drawn.cell().column.floor_mod(48) == spot.cell().column.floor_mod(48)
  a_spot_is_drawn_over_its_cell(board, drawn)
}

spec fn clears_the_words(board: Board, points: [Point], index: Int) -> Bool {
  (from, to) = (points[index], points[(index + 1) % points.size])
  board.room_for_words().is_clear_of_line(from, to, line_clearance)
}

proof fn stays_clear(trail: Trail, board: Board, points: [Point], index: Int) {
  require 0 <= index < points.size and draws_stride(trail, board, points, index)
  claim clears_the_words(board, points, index)

  (stretch, at) = position(trail, board, index)
  (from, to) = (trail.spots[at], trail.spots[at + 1])
  if from.along <= to.along {
    a_stride_keeps_clear(board, from.repeat(stretch), to.repeat(stretch))
  } else {
    a_stride_keeps_clear(board, to.repeat(stretch), from.repeat(stretch))
  }
}
