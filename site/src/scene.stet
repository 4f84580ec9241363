// Works out the shapes that the sign is drawn from.
import ./board { Board, Point, clearance }
import ./contours
import ./pigs { Pig }
import ./reef { Reef }
import ./trail { Trail }
import ./wading { Tide, water_level }

// SVG paths for the dry sand, and for the water that each pig can stand in.
pub data Chart { sand: Text, shallows: List<Text> }

pub fn Chart.new(reef: Reef, tide: Tide, board: Board) -> Chart {
  level = water_level(tide)
  Chart {
    sand: seabed_above(level, reef, board),
    shallows: Pig.all.map(pig => seabed_above(level - pig.chin, reef, board)),
  }
}

fn seabed_above(height: Int, reef: Reef, board: Board) -> Text {
  contours.outlines(reef, height, board).map(outline => closed_path(outline)).join("")
}

// The enamel that one pig leaves, all the way round the board.
pub data Stripe { key pig: Pig, points: List<Point>, path: Text }

pub fn Stripe.new(trail: Trail, board: Board) -> Stripe {
  claim every point in result.points { board.room_for_words().is_clear_of(point, clearance) }

  // A trail's last footprint is the first of the next stretch.
  points = board.ring(trail.spots[..trail.spots.size - 1])
  Stripe { pig: trail.wader.pig, path: closed_path(points), points }
}

pub table brush_width(pig: Pig) -> Int {
  :sow      => 84
  :yearling => 62
  :piglet   => 48
  :runt     => 36
}

fn closed_path(points: [Point]) -> Text {
  "M{points.map(point => "{point.x},{point.y}").join(" ")}Z"
}
