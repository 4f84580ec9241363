fn at(stretches: F64, out: Int) -> (Int, Int) {
  point = Board.shopfront.place(Spot { along: (stretches * 24_000.0).to_int_clamped(), out })
  (point.x, point.y)
}

test "the middle of each side" {
  expect [1.5, 4.5, 7.5, 10.5].map(stretches => at(stretches, 5000))
    == [(0, -2500), (4900, 0), (0, 2500), (-4900, 0)]
}

test "a quarter of the way round each corner" {
  // At a radius of 1000 and 22.5 degrees, the sine is 382 and the cosine 923.
  expect [3.25, 5.25, 9.25, 11.25].map(stretches => at(stretches, 2000))
    == [(3982, -2123), (4523, 1582), (-3982, 2123), (-4523, -1582)]
}

test "a spot that's before the first stretch or past the last goes round again" {
  expect at(-0.75, 2000) == at(11.25, 2000) and at(13.5, 0) == at(1.5, 0)
}

test "a ring has no jump in it, even where it closes" {
  (board, out) = (each(Board.all), each(0, sea_width))
  ring = board.ring(List.filled_by(240, step => Spot { along: step * 100, out }))
  expect ring.size == 240 * board.stretches()
  for index, point in ring {
    next = ring[(index + 1) % ring.size]
    expect 3.0 < F64(next.x - point.x).hypot(F64(next.y - point.y)) < 21.0
  }
}
