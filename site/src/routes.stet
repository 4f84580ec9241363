// Finds the shallowest way from a place on the beach to each cell that a pig can wade to.
import ./reef { Cell, rows }
import ./wading { Wader }

// A strip of columns that runs out from the shore. It includes both `first` and `last`.
pub data Lane { first: Int, last: Int, pen: Pen? = none }

// A block of cells that a route has to go round, from the shore out to `last_row`.
pub data Pen { first: Int, last: Int, last_row: Int }

fn Pen.has(self, cell: Cell) -> Bool { @first <= cell.column <= @last and cell.row <= @last_row }

pub fn Lane.width(self) -> Int { @last - @first + 1 }

fn Lane.has(self, cell: Cell) -> Bool {
  if @pen is some(pen) and pen.has(cell) { return false }
  @first <= cell.column <= @last and 0 <= cell.row < rows
}

fn Lane.index(self, cell: Cell) -> Int { cell.row * @width() + cell.column - @first }

data Arrival { cell: Cell, from: Cell, effort: Int }

pub type Routes { lane: Lane, arrivals: List<Arrival?> }

// Dry sand takes some effort too, or a pig would make any detour to keep its feet dry.
const dry_effort = 200

const neighbors = [(0, 1), (1, 0), (-1, 0), (0, -1), (1, 1), (-1, 1), (1, -1), (-1, -1)]

// This is Dijkstra's search, where a step costs more the deeper the water is.
pub fn Routes.new(wader: Wader, home: Cell, lane: Lane) -> Routes {
  var routes = Routes { lane, arrivals: List.filled(lane.width() * rows, none) }
  var frontier = Heap<Arrival>()
  start = Arrival { cell: home, from: home, effort: 0 }
  routes.arrivals[lane.index(home)] = start
  frontier.push(start, is_easier)

  while frontier.pop(is_easier) is some(here) {
    if routes.arrival(here.cell) != here { continue }
    for (across, out) in neighbors {
      cell = Cell { column: here.cell.column + across, row: here.cell.row + out }
      next = step(wader, here, cell)
      if routes.is_improved_by(next) and wader.can_stride(here.cell.center(), cell.center()) {
        routes.arrivals[lane.index(cell)] = next
        frontier.push(next, is_easier)
      }
    }
  }

  routes
}

fn is_easier(a: Arrival, b: Arrival) -> Bool { a.effort < b.effort }

fn step(wader: Wader, here: Arrival, cell: Cell) -> Arrival {
  is_diagonal = cell.column != here.cell.column and cell.row != here.cell.row
  length = if is_diagonal { 7 } else { 5 }
  effort = length * (dry_effort + max(wader.depth(cell), 0))
  Arrival { cell, from: here.cell, effort: here.effort + effort }
}

fn Routes.arrival(self, cell: Cell) -> Arrival? {
  if @lane.has(cell) { @arrivals[@lane.index(cell)] } else { none }
}

fn Routes.is_improved_by(self, next: Arrival) -> Bool {
  known = @arrival(next.cell) else return @lane.has(next.cell)
  next.effort < known.effort
}

pub fn Routes.reaches(self, cell: Cell) -> Bool { @arrival(cell) is not none }

// The cells from `start` back to the beach. It's empty if the pig can't get there.
pub fn Routes.way_home(self, start: Cell) -> List<Cell> {
  var way = List<Cell>(), cell = start
  while @arrival(cell) is some(arrival) {
    way.push(cell)
    if arrival.from == cell { break }
    cell = arrival.from
  }

  way
}
