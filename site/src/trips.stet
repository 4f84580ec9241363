// Decides where each of a pig's trips goes: how far out it gets, and where it roots around.
import ./pigs { Pig }
import ./reef { Cell, cell_size, columns, rows }
import ./routes { Lane, Pen, Routes }
import ./wading { Wader }

// The circle that a pig roots around.
pub data Curl { cell: Cell, radius: Int }

// The way out ends at the curl's center, and the way home begins there.
pub data Trip { way_out: List<Cell>, curl: Curl, way_home: List<Cell> }

// A curl keeps this far from a deep cell, which is as far as the drawn chin line can be from one.
const toe_room = cell_size / 2
const tightest_curl = 500

// A pig leaves its lane only to get this much farther out.
const worth_roaming = 2500

fn Curl.reach(self) -> Int { @cell.center().out + @radius }

// Each trip keeps to its own lane, which spaces the curls out. Only the one that gets farthest may
// roam, so that it can follow a spit that bends.
pub fn plan(wader: Wader) -> List<Trip> {
  room = room_for_curls(wader)
  var trips = List.filled_by(wader.pig.trips, number => plan_trip(wader, room, number, leeway: 0))
  var boldest = 0
  for number, trip in trips {
    if trip.curl.reach() > trips[boldest].curl.reach() { boldest = number }
  }

  roaming = plan_trip(wader, room, boldest, leeway: columns / 2)
  if roaming.curl.reach() >= trips[boldest].curl.reach() + worth_roaming {
    trips[boldest] = roaming
  }

  trips
}

fn plan_trip(wader: Wader, room: [Int], number: Int, leeway: Int = 0) -> Trip {
  (from, to) = (wader.pig.home(number), wader.pig.home(number + 1))
  start = Cell { ..from, column: from.column + wader.pig.turning_room() }
  end = Cell { ..to, column: to.column - wader.pig.turning_room() }
  lane = Lane { first: start.column - leeway, last: end.column + leeway }
  outward = Routes(wader, start, Lane { ..lane, pen: inside_of_turn(wader.pig, from) })
  homeward = Routes(wader, end, Lane { ..lane, pen: inside_of_turn(wader.pig, to) })
  curl = best_curl(outward, homeward, lane, cell => {
    min(
      room[cell.index()],
      min(gap_to_turn(wader.pig, from, cell), gap_to_turn(wader.pig, to, cell)),
    )
  })

  way_out = outward.way_home(curl.cell).reversed()
  way_home = homeward.way_home(curl.cell)
  Trip { way_out: [from] + way_out, curl, way_home: way_home + [to] }
}

// A pig that roams past its home has to swing round its turn there. If it cut along the beach
// instead, its stripe would double back in a spike.
fn inside_of_turn(pig: Pig, home: Cell) -> Pen {
  room = pig.turning_room()
  Pen { first: home.column - room + 1, last: home.column + room - 1, last_row: home.row + room }
}

// A curl that overlapped a turn would push the pig off its line, and kink the join at that home.
fn gap_to_turn(pig: Pig, home: Cell, cell: Cell) -> Int {
  room = pig.turning_room()
  middle = Cell { ..home, row: home.row + room }
  middle.center().distance_to(cell.center()).to_int_clamped() - room * cell_size
}

fn best_curl(outward: Routes, homeward: Routes, lane: Lane, room_at: fn(Cell) -> Int) -> Curl {
  middle = (lane.first + lane.last) / 2

  // There's always room for the tightest curl on the beach.
  var best = Curl { cell: Cell { column: middle, row: 2 }, radius: tightest_curl }
  for row in 0..rows {
    for column in lane.first..=lane.last {
      cell = Cell { column, row }
      if not (outward.reaches(cell) and homeward.reaches(cell)) { continue }
      curl = Curl { cell, radius: room_at(cell) }
      if curl.radius < tightest_curl { continue }
      if appeal(curl, lane) > appeal(best, lane) { best = curl }
    }
  }

  best
}

// A pig mostly wants to be far out. It also likes a roomy curl, and the middle of its lane.
fn appeal(curl: Curl, lane: Lane) -> Int {
  off_center = (2 * curl.cell.column - lane.first - lane.last) * 100 / lane.width()
  curl.reach() + curl.radius * 2 - off_center * off_center / 5
}

// For each cell of a stretch, the radius of the widest curl that the pig can make around it.
fn room_for_curls(wader: Wader) -> List<Int> {
  gaps = rows_from_deep_water(wader)
  span = wader.pig.curl / cell_size + 1
  List.filled_by(columns * rows, index => {
    cell = Cell.at_index(index)
    var radius = wader.pig.curl
    for across in -span..=span {
      out = gaps[Cell { ..cell, column: cell.column + across }.index()]
      radius = min(radius, distance_to_edge(across.abs(), out) - toe_room)
    }

    radius
  })
}

// From the center of one cell to the nearest edge of another.
fn distance_to_edge(columns_away: Int, rows_away: Int) -> Int {
  along = max(columns_away * cell_size - cell_size / 2, 0)
  out = max(rows_away * cell_size - cell_size / 2, 0)
  F64(along * along + out * out).sqrt().to_int_clamped()
}

// For each cell, how many rows it is from the nearest in its column where the pig can't stand.
fn rows_from_deep_water(wader: Wader) -> List<Int> {
  var gaps = List.filled(columns * rows, 0)
  for index in 0..gaps.size {
    inland = if index < columns { 0 } else { gaps[index - columns] }
    if wader.can_stand(Cell.at_index(index)) { gaps[index] = inland + 1 }
  }

  for index in reverse 0..gaps.size - columns {
    gaps[index] = min(gaps[index], gaps[index + columns] + 1)
  }

  gaps
}
