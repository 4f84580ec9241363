import json
import ./coasts { Coast }
import ./reef { Reef }
import ./rough { molded, rubble }
import ./wading { Tide }

fn reach(pig: Pig, reef: Reef, tide: Tide) -> Int {
  Trail(Wader { pig, reef, tide }).spots.map(spot => spot.out).max() else 0
}

test "a proposed walk is never refused" (pig: Pig, tide: Tide, seed: u16) {
  reef = if seed % 5 == 0 { coasts.surprise(seed) } else { rubble(seed, seed % 5) }
  wader = Wader { pig, reef, tide }
  expect can_walk(wader, propose(wader))
}

test "a walk on a molded reef is never refused" (pig: Pig, tide: Tide, seed: u16) {
  wader = Wader { pig, reef: molded(seed), tide }
  expect can_walk(wader, propose(wader))
}

test "a walk isn't refused when the sea is dug out or filled in" {
  height = each(-5000, 5000)
  wader = Wader { pig: each(Pig.all), reef: Reef.shaped(_ => height), tide: each(0, 60) }
  expect can_walk(wader, propose(wader))
}

test "each trip comes within a meter of water that's over the chin" (
  pig: Pig,
  tide: Tide,
  seed: u16,
) {
  wader = Wader { pig, reef: coasts.surprise(seed), tide }
  cells = List.filled_by(columns * reef.rows, Cell.at_index)
  too_deep = cells.filter(cell => tide * 10 - wader.reef.height(cell) > pig.chin)
  for trip in trips.plan(wader) {
    spots = footwork.footprints(wader, trip)
    expect too_deep.any(cell => spots.any(spot => spot.distance_to_repeat(cell.center()) < 1250.0))
  }
}

test "a walk through deep water is refused" {
  at_low_tide = Wader { pig: :piglet, reef: Coast.sandbar.reef(), tide: 0 }
  expect not can_walk(Wader { ..at_low_tide, tide: 40 }, propose(at_low_tide))
}

test "a held pig keeps its trail as the tide falls" (pig: Pig, one: Tide, other: Tide, seed: u16) {
  held = Wader { pig, reef: rough.of_any_kind(seed), tide: max(one, other) }
  expect Trail.held_at(held.tide, Wader { ..held, tide: min(one, other) }) == Trail(held)
}

fn deepest_footprint(trail: Trail, tide: Tide) -> Int {
  depths = trail.spots.map(spot => tide * 10 - trail.wader.reef.height(spot.cell()))
  depths.max() else panic("a trail has footprints")
}

test "a held pig keeps its trail as the tide rises, until that's over its chin" {
  (pig, hold, last_safe) = each((Pig.sow, 5, 10), (Pig.yearling, 26, 29), (Pig.runt, 26, 26))
  wader = Wader { pig, reef: Coast.sandbar.reef(), tide: hold }
  held = Trail(wader)
  for tide in hold..=last_safe { expect Trail.held_at(hold, Wader { ..wader, tide }) == held }
  for tide in [last_safe + 1, 60] {
    flooded = Wader { ..wader, tide }
    expect deepest_footprint(held, tide) > pig.chin
    expect Trail.held_at(hold, flooded) == Trail(flooded)
  }
}

test "a held trail that's safe at the highest tide is kept there" {
  wader = Wader { pig: each(Pig.all), reef: Reef.shaped(_ => -5000), tide: 60 }
  expect Trail.held_at(59, wader).wader.tide == 59
}

test "a bigger pig goes farther out" {
  reaches = Pig.all.map(pig => reach(pig, Coast.slope.reef(), 30))
  expect reaches[0] > reaches[1] > reaches[2] > reaches[3]
}

test "one centimeter of tide gives the piglet the sandbar" {
  reaches = List.filled_by(31, tide => reach(:piglet, Coast.sandbar.reef(), tide))
  expect any tide in 15..30 { reaches[tide] > reaches[tide + 1] + 7000 }
}

test "one stretch flows into the next without a kink" {
  spots =
    Trail(Wader { pig: each(Pig.all), reef: each(Coast.all).reef(), tide: each(0, 30, 60) }).spots
  last = spots.size - 1
  for (from, to) in [(spots[0], spots[1]), (spots[last - 1], spots[last])] {
    expect (to.out - from.out).abs() * 3 < to.along - from.along
  }
}

fn expect_trips_begin_and_end_along_the_beach(wader: Wader) {
  for trip in trips.plan(wader) {
    spots = footwork.footprints(wader, trip)
    last = spots.size - 1
    for (from, to) in [(spots[0], spots[1]), (spots[last - 1], spots[last])] {
      expect F64(to.out - from.out).atan2(F64(to.along - from.along)).to_degrees().abs() < 20.0
    }
  }
}

test "every trip leaves and arrives along the beach" (pig: Pig, tide: Tide, seed: u16) {
  reef = if seed % 2 == 0 { molded(seed) } else { rubble(seed, 1 + seed % 3) }
  expect_trips_begin_and_end_along_the_beach(Wader { pig, reef, tide })
}

test "a wide curl by the sow's home doesn't kink her stripe at the corner" {
  (seed, tide) = each((6, 54), (50, 56), (786, 56), (1828, 49))
  expect_trips_begin_and_end_along_the_beach(Wader { pig: :sow, reef: molded(seed), tide })
}

test "the sow doesn't give up a spit when the tide falls" {
  expect reach(:sow, coasts.surprise(10), each(49, 48)) >= 16_000
}

test "the piglet doesn't give up ground that's beyond her boldest trip's reach" {
  expect reach(:piglet, coasts.surprise(5), each(48, 47)) >= 6500
}

test "the sow goes on along the ready-made spit, and still makes a roomy curl" {
  expect reach(:sow, Coast.spit.reef(), 55) >= 14_500
  expect 2 * trips.plan(Wader { pig: :sow, reef: Coast.spit.reef(), tide: 55 })[0].curl.radius
    >= 3500
}

test "the piglet wins the ready-made sandbar at a tide of 24" {
  tenths = [26, 25, 24].map(tide => (reach(:piglet, Coast.sandbar.reef(), tide) + 50) / 100)
  expect tenths == [77, 77, 157]
}

// How far out the farthest patch of three by three cells ends, of those that the pig can wade to.
fn model_farthest_patch(wader: Wader) -> Int {
  var wadable = Set<Cell>(), waiting: List<Cell> = [Cell { column: 0, row: 0 }]
  while waiting.pop() is some(cell) {
    is_too_deep = wader.tide * 10 - wader.reef.height(cell) > wader.pig.chin
    if cell.row < 0 or is_too_deep or wadable.has(cell) { continue }
    wadable.add(cell)
    for (along, out) in [(0, 1), (1, 0), (47, 0), (0, -1)] {
      waiting.push(Cell { column: (cell.column + along) % 48, row: cell.row + out })
    }
  }

  var edge = 0
  for corner in wadable {
    is_patch = every at in 0..9 {
      wadable.has(Cell { column: (corner.column + at % 3) % 48, row: corner.row + at / 3 })
    }

    if is_patch { edge = max(edge, (corner.row + 3) * 500) }
  }

  edge
}

expect model_farthest_patch(Wader { pig: :sow, reef: coasts.surprise(10), tide: 48 }) == 18_000
expect model_farthest_patch(Wader { pig: :piglet, reef: coasts.surprise(5), tide: 47 }) == 8500
expect model_farthest_patch(Wader { pig: :sow, reef: Coast.spit.reef(), tide: 55 }) == 16_500

fn expect_near_the_farthest_patch(wader: Wader) {
  expect reach(wader.pig, wader.reef, wader.tide) >= model_farthest_patch(wader) - 2000
}

test "every pig gets within 2 m of its farthest patch" (tide: Tide, seed: u16) {
  reef = rough.of_any_kind(seed)
  for pig in Pig.all { expect_near_the_farthest_patch(Wader { pig, reef, tide }) }
}

test "a pig follows a causeway to its farthest patch" (pig: Pig, tide: Tide, seed: u16) {
  expect_near_the_farthest_patch(Wader { pig, reef: rough.causeway(seed), tide })
}

test "on a ready-made reef, every pig gets within 2 m of its farthest patch at every tide" {
  (pig, reef) = (each(Pig.all), each(Coast.all).reef())
  for tide in 0..=60 { expect_near_the_farthest_patch(Wader { pig, reef, tide }) }
}

test "a pig follows a causeway that winds past several stretches" {
  // Each lap of the spiral is five rows farther out, and it ends in the only patch.
  reef = Reef.shaped(cell => {
    along = List.filled_by(4, lap => cell.column + lap * columns)
    is_way = along.any(column => column <= 150 and 0 <= cell.row - (8 + column * 5 / columns) <= 1)
    is_patch = 6 <= cell.column <= 8 and 23 <= cell.row <= 25
    if is_way or is_patch { 600 } else { -900 }
  })

  expect 12_500 < reach(:sow, reef, 60) < 13_000
}

test "on a causeway too, every trip leaves and arrives along the beach" (
  pig: Pig,
  tide: Tide,
  seed: u16,
) {
  expect_trips_begin_and_end_along_the_beach(Wader { pig, reef: rough.causeway(seed), tide })
}

test "the sow misses a patch that a hand-made cliff leaves her no room to turn toward" {
  heights = List.filled_by(columns * reef.rows, index => {
    cell = Cell.at_index(index)
    if cell.column == 0 or (cell.column <= 2 and 20 <= cell.row <= 22) { 600 } else { -900 }
  })

  cliff = json.decode<Reef>("\{\"heights\":{json.encode(heights)}}")
  wader = Wader { pig: :sow, reef: cliff, tide: 30 }
  expect model_farthest_patch(wader) == 11_500 and reach(:sow, cliff, 30) < 2000
  expect can_walk(wader, propose(wader))
}
