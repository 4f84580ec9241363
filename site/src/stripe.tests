import ./boards { any_board }
import ./coasts { Coast }
import ./enamel { brush_width }
import ./reef { Reef }
import ./rough { molded, pitted, rubble }
import ./wading { Tide, Wader }

fn yearling_stripe() -> Stripe {
  Stripe(Trail(Wader { pig: :yearling, reef: Coast.sandbar.reef(), tide: 30 }), boards.square)
}

test "a stripe has no gap, and its paint stays off the words" (
  pig: Pig,
  shape: u16,
  tide: Tide,
  seed: u16,
) {
  board = any_board(shape)
  points = Stripe(Trail(Wader { pig, reef: coasts.surprise(seed), tide }), board).points
  for index, from in points {
    to = points[(index + 1) % points.size]
    expect (to.x - from.x).abs() < 150 and (to.y - from.y).abs() < 150
    halfway = Point { x: (from.x + to.x) / 2, y: (from.y + to.y) / 2 }
    expect board.room_for_words().is_clear_of(halfway, brush_width(pig))
  }
}

// The most that a stripe turns at any one point, in degrees. No point may come twice in a row.
fn sharpest_turn(wader: Wader, board: Board) -> F64 {
  points = Stripe(Trail(wader), board).points
  var sharpest = 0.0
  for index, before in points {
    (here, after) = (points[(index + 1) % points.size], points[(index + 2) % points.size])
    expect here != before
    arriving = F64(here.y - before.y).atan2(F64(here.x - before.x))
    leaving = F64(after.y - here.y).atan2(F64(after.x - here.x))
    sharpest = max(sharpest, (leaving - arriving).cos().acos().to_degrees())
  }

  sharpest
}

test "a stripe never doubles back on a molded reef" (pig: Pig, shape: u16, tide: Tide, seed: u16) {
  expect sharpest_turn(Wader { pig, reef: molded(seed), tide }, any_board(shape)) < 90.0
}

test "a stripe never doubles back in rubble" (pig: Pig, shape: u16, tide: Tide, seed: u16) {
  expect sharpest_turn(Wader { pig, reef: rubble(seed, 1 + seed % 4), tide }, any_board(shape))
    < 90.0
}

test "a stripe never doubles back among pits" (pig: Pig, shape: u16, tide: Tide, seed: u16) {
  expect sharpest_turn(Wader { pig, reef: pitted(seed), tide }, any_board(shape)) < 90.0
}

test "a stripe has no sharp corner on a ready-made reef" {
  wader = Wader { pig: each(Pig.all), reef: each(Coast.all).reef(), tide: each(0, 19, 26, 45, 60) }
  expect sharpest_turn(wader, boards.square) < 90.0
}

test "a pig that roams past its home swings round, and leaves no spike there" {
  (pig, seed, tide) = each((Pig.runt, 88, 27), (Pig.piglet, 162, 40), (Pig.runt, 167, 45))
  expect sharpest_turn(Wader { pig, reef: molded(seed), tide }, boards.square) < 90.0
}

test "a way that cuts through a turn is eased out of it" {
  (seed, tide) = each((44, 44), (53, 53), (592, 43))
  expect sharpest_turn(Wader { pig: :sow, reef: molded(seed), tide }, boards.square) < 90.0
}

test "a pig doesn't overshoot a curl that's beside its home" {
  (seed, tide) = each((784, 52), (1034, 58))
  expect sharpest_turn(Wader { pig: :sow, reef: molded(seed), tide }, boards.square) < 90.0
}

test "a stripe has no spike where it catches on deep water beside a turn" {
  (pig, seed, tide) = each((Pig.yearling, 88, 58), (Pig.sow, 250, 55))
  expect sharpest_turn(Wader { pig, reef: molded(seed), tide }, boards.square) < 90.0
}

test "the yearling sets out westward from the beach at the bottom right" {
  pose = yearling_stripe().pose(0.0)
  expect (pose.x, pose.y, pose.painted) == (575.0, 2125.0, some(0.0))
  expect pose.heading.abs() > 170.0
}

test "he rests at the tip of his loop, with the whole stripe painted" {
  stripe = yearling_stripe()
  pose = stripe.pose(1.0)
  expect pose.painted is none
  expect pose.y.round().to_int()
    == stripe.points.filter(point => point.x.abs() < 1200).map(point => point.y).max()
}

test "the sow leaves no spike where a causeway begins beside her turn" {
  (seed, tide) = each((955, 36), (1379, 15), (1533, 56), (1781, 23))
  expect sharpest_turn(Wader { pig: :sow, reef: rough.causeway(seed), tide }, boards.square) < 90.0
}

test "a stripe never doubles back on a causeway" (pig: Pig, shape: u16, tide: Tide, seed: u16) {
  expect sharpest_turn(Wader { pig, reef: rough.causeway(seed), tide }, any_board(shape)) < 90.0
}

test "a stripe never doubles back, wherever a narrow way leaves the shore near a home" {
  (pig, tide) = (each(Pig.all), each(23, 36, 56))
  for offset in -6..=6 {
    column = pig.home(0).column + offset
    reef = Reef.shaped(cell => {
      away = (cell.column - column + 24).floor_mod(48) - 24
      is_ground = (away == 0 and cell.row <= 24) or (away.abs() <= 1 and 22 <= cell.row <= 24)
      if is_ground { 600 } else { -900 }
    })

    expect sharpest_turn(Wader { pig, reef, tide }, boards.square) < 90.0
  }
}
