import ./pigs { Pig }
import ./reef { Reef }
import ./rough { rubble }
import ./wading { Tide }

const home = Cell { column: 0, row: 1 }

fn piglet_routes(reef: Reef, tide: Tide) -> Routes {
  Routes(Wader { pig: :piglet, reef, tide }, home, Lane { first: 0, last: 16 })
}

test "a pig goes round by a ridge, though it could wade straight across" {
  reef = Reef.shaped(cell => if cell.column == 8 or cell.row == 30 { 300 } else { 0 })
  way = piglet_routes(reef, 30).way_home(Cell { column: 0, row: 30 })
  expect way.first() == Cell { column: 0, row: 30 } and way.last() == home
  expect way.filter(cell => 10 <= cell.row < 29).map(cell => cell.column) == List.filled(19, 8)
}

test "a channel cuts a sandbar off until the tide drops" {
  reef = Reef.shaped(cell => if cell.row == 15 { 0 } else { 600 })
  sandbar = Cell { column: 4, row: 20 }
  expect piglet_routes(reef, 33).way_home(sandbar).is_empty()
  expect piglet_routes(reef, 32).reaches(sandbar)
}

test "a route stays in its lane" {
  routes = piglet_routes(Reef.shaped(_ => 600), 0)
  expect routes.reaches(Cell { column: each(0, 16), row: 9 })
  expect not routes.reaches(Cell { column: each(-1, 17), row: 9 })
}

test "a route goes round a pen" {
  lane = Lane { first: 0, last: 16, pen: Pen { first: 3, last: 5, last_row: 6 } }
  routes = Routes(Wader { pig: :piglet, reef: Reef.shaped(_ => 600), tide: 0 }, home, lane)
  way = routes.way_home(Cell { column: 8, row: 1 })
  expect way.filter(cell => 3 <= cell.column <= 5).map(cell => cell.row) == [7, 7, 7]
}

// What a step to a neighboring cell costs, or none if it would enter deep water or cut its corner.
fn model_step(wader: Wader, from: Cell, to: Cell) -> Int? {
  (across, out) = ((to.column - from.column).abs(), (to.row - from.row).abs())
  depths = [to, Cell { ..from, row: to.row }, Cell { ..to, row: from.row }].map(
    cell => wader.tide * 10 - wader.reef.height(cell)
  )
  if max(across, out) != 1 or depths.any(depth => depth > wader.pig.chin) { return none }
  (200 + max(depths[0], 0)) * if across == out { 7 } else { 5 }
}

// Tries every step, over and over, until none gives an easier way to any cell.
fn model_efforts(wader: Wader, cells: [Cell]) -> Map<Cell, Int> {
  var efforts = Map<Cell, Int>(), is_settled = false
  efforts[home] = 0
  while not is_settled {
    is_settled = true
    for to in cells {
      for side in 0..9 {
        from = Cell { column: to.column + side % 3 - 1, row: to.row + side / 3 - 1 }
        (some(so_far), some(more)) = (efforts.get(from), model_step(wader, from, to)) else continue
        if efforts.get(to) is some(known) and known <= so_far + more { continue }
        efforts[to] = so_far + more
        is_settled = false
      }
    }
  }

  efforts
}

test "a pig gets to every cell that it could, by the way with the least wading" (
  pig: Pig,
  tide: Tide,
  seed: u16,
) {
  wader = Wader { pig, reef: rubble(seed, 1 + seed % 3), tide }
  cells = List.filled_by(10 * rows, index => Cell { column: index % 10, row: index / 10 })
  (routes, efforts) = (Routes(wader, home, Lane { first: 0, last: 9 }), model_efforts(wader, cells))
  for cell in cells {
    way = routes.way_home(cell)
    expect routes.reaches(cell) == efforts.has(cell)
    least = efforts.get(cell) else continue
    steps = List.filled_by(way.size - 1, at => model_step(wader, way[at + 1], way[at]))
    expect way.first() == cell and way.last() == home
    expect steps.sum(effort => effort else panic("the way has a step that can't be taken")) == least
  }
}
