// The shapes that the sea is drawn from. Each shade of water ends at one pig's chin.
import ./board { Board, Point }
import ./contours
import ./pigs { Pig }
import ./reef { Reef }
import ./wading { Tide, water_level }

// SVG paths for the dry sand, and for the water that each pig can stand in.
pub data Chart { sand: Text, shallows: List<Text> }

pub fn Chart.new(reef: Reef, tide: Tide, board: Board) -> Chart {
  level = water_level(tide)
  Chart {
    sand: seabed_above(level, reef, board),
    shallows: Pig.all.map(pig => seabed_above(level - pig.chin, reef, board)),
  }
}

fn seabed_above(height: Int, reef: Reef, board: Board) -> Text {
  contours.outlines(reef, height, board).map(outline => closed_path(outline)).join("")
}

pub fn closed_path(points: [Point]) -> Text {
  "M{points.map(point => "{point.x},{point.y}").join(" ")}Z"
}
