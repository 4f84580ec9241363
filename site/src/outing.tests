import ./coasts { Coast }
import ./pigs { Pig }
import ./reef { Cell, Reef }
import ./rough
import ./wading { Tide, Wader }

test "a piglet crosses a channel to a shelf that ends 15 meters out" {
  reef = Reef.shaped(cell => if cell.row >= 30 { -900 } else if cell.row == 15 { 0 } else { 200 })
  outing = Outing(Trail(Wader { pig: :piglet, reef, tide: 30 }))
  expect outing.deepest == 300 and outing.has_sandbar and 14_500 < outing.reach < 15_000
}

test "a plain slope has no sandbar" {
  wader = Wader { pig: each(Pig.all), reef: Coast.slope.reef(), tide: each(0, 20, 40, 50, 60) }
  expect not Outing(Trail(wader)).has_sandbar
}

test "the sow finds no sandbar on the spit, which slopes down all the way" {
  expect not Outing(Trail(Wader { pig: :sow, reef: Coast.spit.reef(), tide: 45 })).has_sandbar
}

// Whether any way leads from the cell to the beach, through water that's no deeper than `limit`.
fn has_way_ashore(wader: Wader, start: Cell, limit: Int) -> Bool {
  var seen = Set<Int>(), waiting: List<Cell> = [start]
  while waiting.pop() is some(cell) {
    if cell.row < 4 { return true }
    if wader.depth(cell) > limit or seen.has(cell.index()) { continue }
    seen.add(cell.index())
    for (along, out) in [(0, 1), (1, 0), (-1, 0), (0, -1)] {
      waiting.push(Cell { column: cell.column + along, row: cell.row + out })
    }
  }

  false
}

test "a pig has a sandbar just when it steps where a channel cuts it off from the beach" (
  pig: Pig,
  tide: Tide,
  seed: u16,
) {
  wader = Wader { pig, reef: rough.of_any_kind(seed), tide }
  trail = Trail(wader)
  is_cut_off = trail.spots.any(spot => {
    not has_way_ashore(wader, spot.cell(), max(wader.depth(spot.cell()) + 79, 0))
  })

  expect Outing(trail).has_sandbar == is_cut_off
}
