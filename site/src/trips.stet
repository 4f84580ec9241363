// Decides where each of a pig's trips goes: how far out it gets, and where it roots around.
import ./patches { farthest_patch }
import ./pigs { Pig }
import ./reef { Cell, cell_size, columns, rows }
import ./routes { Lane, Pen, Routes }
import ./wading { Wader }

// The circle that a pig roots around.
pub data Curl { cell: Cell, radius: Int }

// The way out ends at the curl's center, and the way home begins there. The turn at each end has a
// radius of `turn_cells` cells.
pub data Trip { way_out: List<Cell>, curl: Curl, way_home: List<Cell>, turn_cells: Int }

// A trip may go `leeway` columns outside its lane, and its curl has to reach `goal`.
data Terms { turn_cells: Int, leeway: Int = 0, goal: Int = 0 }

// A curl keeps this far from a deep cell, which is as far as the drawn chin line can be from one.
const toe_gap = cell_size / 2
const tightest_curl = 500
const tightest_turn = 2

// The trip that gets farthest in its lane is the first choice to roam, if it gains this much.
const worth_roaming = 2500
const roaming_leeway = columns / 2

// A trail comes within 2 m of the farthest patch, and its strides cut a little off its curl.
const most_given_up = 2000 - 50

fn Curl.reach(self) -> Int { @cell.center().out + @radius }

// Each trip keeps to its own lane, which spaces the curls out. If none of them gets near the
// farthest patch, one trip leaves its lane, in one of two ways. Roaming comes first, since it plans
// just one trip, with the usual turns and the curl that the pig likes best. That's often enough,
// but nothing draws it to the patch. Venturing insists on getting there, at the cost of planning
// every trip again, and perhaps of a tighter curl or turn.
pub fn plan(wader: Wader) -> List<Trip> {
  widest = widest_curls(wader)
  usual = Terms { turn_cells: wader.pig.turn_cells() }
  var trips = List.filled_by(wader.pig.trips, number => plan_trip(wader, widest, number, usual))
  boldest = trips.find_max_by(trip => trip.curl.reach()) else panic("every pig makes a trip")
  patch = farthest_patch(wader)
  goal = patch.edge - most_given_up
  if trips[boldest].curl.reach() >= goal { return trips }

  far_enough = max(goal, trips[boldest].curl.reach() + worth_roaming)
  if roam(wader, widest, boldest, far_enough) is some(trip) {
    trips[boldest] = trip
  } else if venture(wader, widest, goal, roaming_leeway + patch.drift) is some((number, trip)) {
    trips[number] = trip
  }

  trips
}

// Widens one trip's lane, so that it can follow a spit that bends. It's none if the curl that the
// pig then picks isn't far enough out, or if the trip is squeezed.
fn roam(wader: Wader, widest: [Int], number: Int, far_enough: Int) -> Trip? {
  terms = Terms { turn_cells: wader.pig.turn_cells(), leeway: roaming_leeway }
  trip = plan_trip(wader, widest, number, terms)
  if trip.curl.reach() < far_enough or trip.is_squeezed(wader.pig, widest) { return none }
  trip
}

// Tries each of the pig's trips, and returns the one with the best curl that reaches the goal, and
// its number. The turns at the beach are tightened only if they're in the way.
fn venture(wader: Wader, widest: [Int], goal: Int, leeway: Int) -> (Int, Trip)? {
  for turn_cells in reverse tightest_turn..=wader.pig.turn_cells() {
    terms = Terms { turn_cells, leeway, goal }
    var choices = List<(Int, Trip)>()
    for number in 0..wader.pig.trips {
      trip = plan_trip(wader, widest, number, terms)
      if trip.curl.reach() < goal or trip.is_squeezed(wader.pig, widest) { continue }
      choices.push((number, trip))
    }

    best = choices.max_by(((_, trip)) => (trip.curl.appeal(), -trip.steps())) else continue
    return best
  }

  none
}

fn Trip.steps(self) -> Int { @way_out.size + @way_home.size }

// Whether either way cuts through a turn that deep water reaches into. The pig couldn't swing
// round there, and its stripe could double back.
fn Trip.is_squeezed(self, pig: Pig, widest: [Int]) -> Bool {
  [@way_out, @way_home.reversed()].any(way => {
    home = way[0]
    widest[middle_of_turn(home, @turn_cells).index()] < min(@turn_cells * cell_size, pig.curl)
      and way.any(cell => gap_to_turn(home, @turn_cells, cell) < 0)
  })
}

fn plan_trip(wader: Wader, widest: [Int], number: Int, terms: Terms) -> Trip {
  (from, to) = (wader.pig.home(number), wader.pig.home(number + 1))
  turn_cells = terms.turn_cells
  start = Cell { ..from, column: from.column + turn_cells }
  end = Cell { ..to, column: to.column - turn_cells }
  lane = Lane { first: start.column - terms.leeway, last: end.column + terms.leeway }
  outward = Routes(wader, start, Lane { ..lane, pen: inside_of_turn(from, turn_cells) })
  homeward = Routes(wader, end, Lane { ..lane, pen: inside_of_turn(to, turn_cells) })
  curl = best_curl(outward, homeward, lane, terms.goal, cell => {
    min(
      widest[cell.index()],
      min(gap_to_turn(from, turn_cells, cell), gap_to_turn(to, turn_cells, cell)),
    )
  })

  way_out = outward.way_home(curl.cell).reversed()
  way_home = homeward.way_home(curl.cell)
  Trip { way_out: [from] + way_out, curl, way_home: way_home + [to], turn_cells }
}

// A pig that goes past its home has to swing round its turn there. If it cut along the beach
// instead, its stripe would double back in a spike.
fn inside_of_turn(home: Cell, turn_cells: Int) -> Pen {
  Pen {
    first: home.column - turn_cells + 1,
    last: home.column + turn_cells - 1,
    last_row: home.row + turn_cells,
  }
}

// A curl that overlapped a turn would push the pig off its line, and kink the join at that home.
fn gap_to_turn(home: Cell, turn_cells: Int, cell: Cell) -> Int {
  middle_of_turn(home, turn_cells).center().distance_to(cell.center()).to_int_clamped()
    - turn_cells * cell_size
}

fn middle_of_turn(home: Cell, turn_cells: Int) -> Cell {
  Cell { ..home, row: home.row + turn_cells }
}

// It returns a curl on the beach if none reaches the goal.
fn best_curl(
  outward: Routes,
  homeward: Routes,
  lane: Lane,
  goal: Int,
  widest_at: fn(Cell) -> Int,
) -> Curl {
  middle = (lane.first + lane.last) / 2

  // The tightest curl always fits on the beach.
  var best = Curl { cell: Cell { column: middle, row: 2 }, radius: tightest_curl }
  for row in 0..rows {
    for column in lane.first..=lane.last {
      cell = Cell { column, row }
      if not (outward.reaches(cell) and homeward.reaches(cell)) { continue }
      curl = Curl { cell, radius: widest_at(cell) }
      if curl.radius < tightest_curl or curl.reach() < goal { continue }
      if best.reach() < goal or appeal_in(lane, curl) > appeal_in(lane, best) { best = curl }
    }
  }

  best
}

// A pig mostly wants to be far out, but it also likes a roomy curl.
fn Curl.appeal(self) -> Int { @reach() + @radius * 2 }

// It likes the middle of its lane too.
fn appeal_in(lane: Lane, curl: Curl) -> Int {
  off_center = (2 * curl.cell.column - lane.first - lane.last) * 100 / lane.width()
  curl.appeal() - off_center * off_center / 5
}

// For each cell of a stretch, the radius of the widest curl that the pig can make around it.
fn widest_curls(wader: Wader) -> List<Int> {
  gaps = rows_from_deep_water(wader)
  span = wader.pig.curl / cell_size + 1
  List.filled_by(columns * rows, index => {
    cell = Cell.at_index(index)
    var radius = wader.pig.curl
    for across in -span..=span {
      out = gaps[Cell { ..cell, column: cell.column + across }.index()]
      radius = min(radius, distance_to_edge(across.abs(), out) - toe_gap)
    }

    radius
  })
}

// From the center of one cell to the nearest edge of another.
fn distance_to_edge(columns_away: Int, rows_away: Int) -> Int {
  along = max(columns_away * cell_size - cell_size / 2, 0)
  out = max(rows_away * cell_size - cell_size / 2, 0)
  F64(along * along + out * out).sqrt().to_int_clamped()
}

// For each cell, how many rows it is from the nearest in its column where the pig can't stand.
fn rows_from_deep_water(wader: Wader) -> List<Int> {
  var gaps = List.filled(columns * rows, 0)
  for index in 0..gaps.size {
    inland = if index < columns { 0 } else { gaps[index - columns] }
    if wader.can_stand(Cell.at_index(index)) { gaps[index] = inland + 1 }
  }

  for index in reverse 0..gaps.size - columns {
    gaps[index] = min(gaps[index], gaps[index + columns] + 1)
  }

  gaps
}
