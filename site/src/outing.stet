// What there is to tell about a pig's trail.
import ./reef { Cell, columns, rows }
import ./trail { Trail }
import ./wading { Wader }

// A sandbar stands at least this many millimeters above the channel that leads to it.
const sandbar_rise = 80

// `reach` is how far from shore it got, and `deepest` is the deepest water that it stood in.
pub data Outing { reach: Int, deepest: Int, has_sandbar: Bool }

pub fn Outing.new(trail: Trail) -> Outing {
  var deepest = 0
  for spot in trail.spots { deepest = max(deepest, trail.wader.depth(spot.cell())) }
  Outing {
    reach: trail.spots[trail.tip_index()].out,
    deepest,
    has_sandbar: steps_on_sandbar(trail),
  }
}

fn steps_on_sandbar(trail: Trail) -> Bool {
  channels = channel_depths(trail.wader)
  trail.spots.any(spot => {
    channel = channels[spot.cell().index()] else panic("a pig can wade to all of its trail")
    channel > 0 and channel >= trail.wader.depth(spot.cell()) + sandbar_rise
  })
}

// For each cell that the pig can wade to, the deepest water that it can't avoid on the way there.
fn channel_depths(wader: Wader) -> List<Int?> {
  var channels: List<Int?> = List.filled(columns * rows, none)
  var frontier = Heap<Ford>()
  frontier.push(Ford { cell: wader.pig.home(0), depth: 0 }, is_shallower)
  while frontier.pop(is_shallower) is some(here) {
    for (along, out) in [(0, 1), (1, 0), (0, -1), (-1, 0)] {
      cell = Cell { column: here.cell.column + along, row: here.cell.row + out }
      if not wader.can_stand(cell) or channels[cell.index()] is not none { continue }
      depth = max(here.depth, wader.depth(cell))
      channels[cell.index()] = depth
      frontier.push(Ford { cell, depth }, is_shallower)
    }
  }

  channels
}

data Ford { cell: Cell, depth: Int }

fn is_shallower(a: Ford, b: Ford) -> Bool { a.depth < b.depth }
