// What there is to tell about a pig's trail.
import ./reef { beach_rows }
import ./trail { Trail }

// A sandbar stands at least this many millimeters above the channel that leads to it.
const sandbar_rise = 80

// `reach` is how far from shore it got, and `deepest` is the deepest water that it stood in.
pub data Outing { reach: Int, deepest: Int, has_sandbar: Bool }

pub fn Outing.new(trail: Trail) -> Outing {
  var deepest = 0
  for spot in trail.spots { deepest = max(deepest, trail.wader.depth(spot.cell())) }
  Outing { reach: trail.spots[trail.tip_index()].out, deepest, has_sandbar: crosses_channel(trail) }
}

// Retraces the longest trip from its tip, looking for deeper water on the shore's side.
fn crosses_channel(trail: Trail) -> Bool {
  var shallowest = trail.wader.pig.chin
  for spot in reverse trail.spots[..trail.tip_index()] {
    if spot.cell().row < beach_rows { break }
    depth = trail.wader.depth(spot.cell())
    if depth > 0 and depth >= shallowest + sandbar_rise { return true }
    shallowest = min(shallowest, depth)
  }

  false
}
