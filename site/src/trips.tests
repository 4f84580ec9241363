import ./pigs { Pig }
import ./reef { Reef }
import ./rough
import ./wading { Tide }

test "on an even slope, each pig roots where the water reaches its chin" {
  // At this tide the water deepens by 25 mm a row, from nothing at row 7.
  reef = Reef.shaped(cell => 475 - 25 * cell.row)
  (pig, last_row) = each((Pig.runt, 15), (Pig.piglet, 19), (Pig.yearling, 27), (Pig.sow, 37))
  chin_line = (last_row + 1) * 500
  trips = plan(Wader { pig, reef, tide: 30 })
  expect trips.size == pig.trips
  for number, trip in trips {
    expect chin_line - 700 < trip.curl.reach() < chin_line
    expect trip.way_out.first() == pig.home(number) and trip.way_home.last() == pig.home(number + 1)
  }
}

test "one trip follows a spit out of its lane, and the others stay by the shore" {
  reef = Reef.shaped(cell => {
    is_spit = cell.row <= 30 and (cell.column - max(cell.row - 4, 8)).abs() <= 3
    if is_spit { 300 } else { -900 }
  })

  reaches = plan(Wader { pig: :piglet, reef, tide: 30 }).map(trip => trip.curl.reach())
  expect reaches[0] > 14_500 and reaches[1] < 4000 and reaches[2] < 4000
}

test "a curl tightens to fit a narrow spit" {
  reef = Reef.shaped(cell => if 22 <= cell.column <= 26 { 300 } else { -900 })
  curl = plan(Wader { pig: :sow, reef, tide: 30 })[0].curl
  expect curl.cell.column == 24 and curl.radius == 1250 - toe_gap
}

test "at most one trip leaves its lane" (pig: Pig, tide: Tide, seed: u16) {
  reef = if seed % 5 == 0 { rough.causeway(seed) } else { rough.of_any_kind(seed) }
  var strays = 0
  for number, trip in plan(Wader { pig, reef, tide }) {
    (first, last) = (pig.home(number).column, pig.home(number + 1).column)
    if (trip.way_out + trip.way_home).any(cell => not (first <= cell.column <= last)) {
      strays += 1
    }
  }

  expect strays <= 1
}

test "of the curls that are far enough out, a pig takes a roomy one over the farthest" {
  // A wide bank is too near to shore. Beyond it are a smaller one, and a pinched tip at 17.5 m.
  reef = Reef.shaped(cell => {
    half_width = if cell.row <= 24 { 10 } else if cell.row <= 31 { 3 } else { 1 }
    if cell.row <= 34 and (cell.column - 24).abs() <= half_width { 300 } else { -900 }
  })

  curl = plan(Wader { pig: :sow, reef, tide: 30 })[0].curl
  expect curl.reach() > 15_500 and curl.radius == 1500
}

test "the sow tightens her turn for a causeway that begins right in front of her home" {
  reef = Reef.shaped(cell => if cell.column <= 2 and cell.row <= 30 { 300 } else { -900 })
  trip = plan(Wader { pig: :sow, reef, tide: 60 })[0]
  expect trip.curl.reach() == 15_250 and trip.turn_cells < 5
}
