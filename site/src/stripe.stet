// The enamel that one pig leaves all the way round the board, and where the pig is along it.
import ./board { Board, Point, clearance }
import ./pigs { Pig }
import ./reef { Spot, stretch_length }
import ./trail { Trail }

pub table brush_width(pig: Pig) -> Int {
  :sow      => 84
  :yearling => 62
  :piglet   => 48
  :runt     => 36
}

pub type Stripe {
  pub readonly pig: Pig,
  pub readonly points: List<Point>,
  // How far it is from the first point to each of them, and last of all back to the first.
  distances: List<F64>,
  // After its lap, the pig walks this much farther, to rest at the tip of its longest trip.
  distance_to_rest: F64,
}

// The heading is in degrees. `painted` is the length painted so far, or none once the lap is done.
pub data Pose { x: F64, y: F64, heading: F64, to_go: F64, painted: F64? }

pub fn Stripe.new(trail: Trail, board: Board) -> Stripe {
  claim every point in result.points { board.room_for_words().is_clear_of(point, clearance) }

  pig = trail.wader.pig
  offset = first_stretch(pig, board) * stretch_length

  // A trail's last footprint is the first of the next stretch.
  spots = trail.spots[..trail.spots.size - 1]
  points = board.ring(spots.map(spot => Spot { ..spot, along: spot.along + offset }))
  distances = distances_around(points)
  Stripe { pig, points, distance_to_rest: distances[trail.tip_index()], distances }
}

// The family spreads out around the island.
fn first_stretch(pig: Pig, board: Board) -> Int {
  bottom_right = board.stretches() / 2
  match pig {
    :sow => board.stretches() - 1
    :yearling => bottom_right
    :piglet => board.across - 1
    :runt => bottom_right + board.across
  }
}

fn distances_around(points: [Point]) -> List<F64> {
  var distances: List<F64> = [0.0]
  for index, from in points {
    to = points[(index + 1) % points.size]
    distances.push(distances[index] + F64(to.x - from.x).hypot(F64(to.y - from.y)))
  }

  distances
}

// `progress` runs from 0, as the pig leaves the beach, to 1, when it comes to rest.
pub fn Stripe.pose(self, progress: F64) -> Pose {
  lap = @distances[@points.size]
  walked = progress * (lap + @distance_to_rest)
  distance = walked.floor_mod(lap)
  index = @distances.partition_point(passed => passed <= distance) - 1
  share = (distance - @distances[index]) / (@distances[index + 1] - @distances[index])
  (from, to) = (@points[index], @points[(index + 1) % @points.size])
  (across, down) = (F64(to.x - from.x), F64(to.y - from.y))
  Pose {
    x: F64(from.x) + across * share,
    y: F64(from.y) + down * share,
    heading: down.atan2(across).to_degrees(),
    to_go: lap + @distance_to_rest - walked,
    painted: if walked < lap { walked } else { none },
  }
}
