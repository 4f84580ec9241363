import ./coasts { Coast }
import ./wading { Tide, Wader }

fn yearling_stripe() -> Stripe {
  Stripe(Trail(Wader { pig: :yearling, reef: Coast.sandbar.reef(), tide: 30 }), :square)
}

test "a stripe has no gap, and its paint stays off the words" (
  pig: Pig,
  board: Board,
  tide: Tide,
  seed: u16,
) {
  points = Stripe(Trail(Wader { pig, reef: coasts.surprise(seed), tide }), board).points
  for index, from in points {
    to = points[(index + 1) % points.size]
    expect (to.x - from.x).abs() < 150 and (to.y - from.y).abs() < 150
    halfway = Point { x: (from.x + to.x) / 2, y: (from.y + to.y) / 2 }
    expect board.room_for_words().is_clear_of(halfway, brush_width(pig))
  }
}

test "the yearling sets out westward from the beach at the bottom right" {
  pose = yearling_stripe().pose(0.0)
  expect (pose.x, pose.y, pose.painted) == (575.0, 2125.0, some(0.0))
  expect pose.heading.abs() > 170.0
}

test "he rests at the tip of his loop, with the whole stripe painted" {
  stripe = yearling_stripe()
  pose = stripe.pose(1.0)
  expect pose.painted is none
  expect pose.y.round().to_int()
    == stripe.points.filter(point => point.x.abs() < 1200).map(point => point.y).max()
}
