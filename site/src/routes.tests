import ./reef { Reef }
import ./wading { Tide }

const home = Cell { column: 0, row: 1 }

fn piglet_routes(reef: Reef, tide: Tide) -> Routes {
  Routes(Wader { pig: :piglet, reef, tide }, home, Lane { first: 0, last: 16 })
}

test "a pig goes round by a ridge, though it could wade straight across" {
  reef = Reef.shaped(cell => if cell.column == 8 or cell.row == 30 { 300 } else { 0 })
  way = piglet_routes(reef, 30).way_home(Cell { column: 0, row: 30 })
  expect way.first() == Cell { column: 0, row: 30 } and way.last() == home
  expect way.filter(cell => 10 <= cell.row < 29).map(cell => cell.column) == List.filled(19, 8)
}

test "a channel cuts a sandbar off until the tide drops" {
  reef = Reef.shaped(cell => if cell.row == 15 { 0 } else { 600 })
  sandbar = Cell { column: 4, row: 20 }
  expect piglet_routes(reef, 33).way_home(sandbar).is_empty()
  expect piglet_routes(reef, 32).reaches(sandbar)
}

test "a route stays in its lane" {
  routes = piglet_routes(Reef.shaped(_ => 600), 0)
  expect routes.reaches(Cell { column: each(0, 16), row: 9 })
  expect not routes.reaches(Cell { column: each(-1, 17), row: 9 })
}

test "a route goes round a pen" {
  lane = Lane { first: 0, last: 16, pen: Pen { first: 3, last: 5, last_row: 6 } }
  routes = Routes(Wader { pig: :piglet, reef: Reef.shaped(_ => 600), tide: 0 }, home, lane)
  way = routes.way_home(Cell { column: 8, row: 1 })
  expect way.filter(cell => 3 <= cell.column <= 5).map(cell => cell.row) == [7, 7, 7]
}
