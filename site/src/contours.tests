import ./boards
import ./coasts { Coast }
import ./pigs { Pig }
import ./rough
import ./stripe { Stripe }
import ./trail { Trail }
import ./wading { Tide, Wader }

test "a straight shore is one line, between the rows that it separates" {
  contours = trace_all(Reef.shaped(cell => if cell.row <= 12 { 100 } else { -300 }), 0)
  expect contours.size == 1 and contours[0].runs_on
  expect contours[0].spots
    == List.filled_by(48, column => Spot { along: column * 500 + 250, out: 6375 })
}

test "both sides of a barrier reef run forward" {
  contours = trace_all(Reef.shaped(cell => if cell.row == 25 { 100 } else { -300 }), 0)
  expect contours.size == 3
  expect contours.all(
    contour => contour.runs_on and contour.spots[0].along < contour.spots[1].along
  )
}

fn is_filled(rings: [List<Point>], point: Point) -> Bool {
  var crossings = 0
  for ring in rings {
    for index, from in ring {
      to = ring[(index + 1) % ring.size]
      if (from.y > point.y) == (to.y > point.y) { continue }
      x = F64(from.x) + F64((to.x - from.x) * (point.y - from.y)) / F64(to.y - from.y)
      if x > F64(point.x) { crossings += 1 }
    }
  }

  crossings % 2 == 1
}

test "the outlines fill just the cells that are high enough" {
  (reef, board, height) = (coasts.surprise(each(1..4)), each(boards.samples), each(-400, 0))
  rings = outlines(reef, height, board)
  for column in 0..columns * board.stretches() by 7 {
    for row in 0..rows {
      cell = Cell { column, row }

      // A cell at just this height has its center on the line itself.
      if (reef.height(cell) - height).abs() < 20 { continue }
      expect is_filled(rings, board.place(cell.center())) == (reef.height(cell) > height)
    }
  }
}

fn distance_to_outline(rings: [List<Point>], point: Point) -> F64 {
  distances = rings.flat_map(ring => List.filled_by(ring.size, index => {
    (from, to) = (ring[index], ring[(index + 1) % ring.size])
    (across, down) = (F64(to.x - from.x), F64(to.y - from.y))
    (x, y) = (F64(point.x - from.x), F64(point.y - from.y))
    share = ((x * across + y * down) / max(across * across + down * down, 1.0)).clamp(0.0, 1.0)
    (x - share * across).hypot(y - share * down)
  }))

  distances.min() else panic("there's no outline")
}

// Looks at the ends and the middle of each line in half a lap, which the other half repeats. Both
// the stripe and the outline are drawn as straight lines between whole units, which can move them a
// little.
fn expect_stripe_within_chin_line(wader: Wader, board: Board = boards.square, hold: Tide? = none) {
  rings = outlines(wader.reef, wader.tide * 10 - wader.pig.chin, board)
  points = Stripe(Trail.held_at(hold, wader), board).points
  for index in 0..points.size / 2 {
    (from, to) = (points[index], points[index + 1])
    for point in [from, Point { x: (from.x + to.x) / 2, y: (from.y + to.y) / 2 }] {
      expect is_filled(rings, point) or distance_to_outline(rings, point) < 3.0
    }
  }
}

test "the piglet doesn't cross her chin line between two islets" {
  expect_stripe_within_chin_line(Wader { pig: :piglet, reef: Coast.islets.reef(), tide: 29 })
}

test "no stripe is drawn past its pig's chin line" (pig: Pig, tide: Tide, seed: u16) {
  expect_stripe_within_chin_line(Wader { pig, reef: rough.of_any_kind(seed), tide })
}

test "nor is one on the longest and the shortest stretches" {
  board = Board(boards.in_mm(each(1180, 1181), 1080), :bold)
  (reef, tide) = each((Coast.islets.reef(), 8), (Coast.islets.reef(), 29), (rough.rubble(5, 2), 40))
  expect_stripe_within_chin_line(Wader { pig: each(Pig.all), reef, tide }, board)
}

test "nor is a held pig's, once the tide has risen" (pig: Pig, hold: Tide, rise: u8, seed: u16) {
  wader = Wader { pig, reef: rough.of_any_kind(seed), tide: min(hold + 1 + rise % 4, 60) }
  expect_stripe_within_chin_line(wader, hold: hold)
}

test "a held trail is given up if it's past the chin line, though no cell of it is too deep" {
  wader = Wader { pig: :yearling, reef: Coast.islets.reef(), tide: 11 }
  held = Trail(Wader { ..wader, tide: 10 }).spots
  expect every at in 1..held.size { wader.can_stride(held[at - 1], held[at]) }
  expect Trail.held_at(10, wader) == Trail(wader)
}
