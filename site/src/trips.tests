import ./pigs { Pig }
import ./reef { Reef }

test "on an even slope, each pig roots where the water reaches its chin" {
  // At this tide the water deepens by 25 mm a row, from nothing at row 7.
  reef = Reef.shaped(cell => 475 - 25 * cell.row)
  (pig, last_row) = each((Pig.runt, 15), (Pig.piglet, 19), (Pig.yearling, 27), (Pig.sow, 37))
  chin_line = (last_row + 1) * 500
  trips = plan(Wader { pig, reef, tide: 30 })
  expect trips.size == pig.trips
  for number, trip in trips {
    expect chin_line - 700 < trip.curl.reach() < chin_line
    expect trip.way_out.first() == pig.home(number) and trip.way_home.last() == pig.home(number + 1)
  }
}

test "one trip follows a spit out of its lane, and the others stay by the shore" {
  reef = Reef.shaped(cell => {
    is_spit = cell.row <= 30 and (cell.column - max(cell.row - 4, 8)).abs() <= 3
    if is_spit { 300 } else { -900 }
  })

  reaches = plan(Wader { pig: :piglet, reef, tide: 30 }).map(trip => trip.curl.reach())
  expect reaches[0] > 14_500 and reaches[1] < 4000 and reaches[2] < 4000
}

test "a curl tightens to fit a narrow spit" {
  reef = Reef.shaped(cell => if 22 <= cell.column <= 26 { 300 } else { -900 })
  curl = plan(Wader { pig: :sow, reef, tide: 30 })[0].curl
  expect curl.cell.column == 24 and curl.radius == 1250 - toe_room
}
