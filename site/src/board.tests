import ./boards
import ./measures { sea_radius }

fn at(stretches: F64, out: Int) -> (Int, Int) {
  point = boards.shopfront.place(Spot { along: (stretches * 24_000.0).to_int_clamped(), out })
  (point.x, point.y)
}

test "the middle of each side" {
  expect [1.5, 4.5, 7.5, 10.5].map(stretches => at(stretches, 5000))
    == [(0, -2500), (4900, 0), (0, 2500), (-4900, 0)]
}

test "a quarter of the way round each corner" {
  // The radius is 800 + 200 * 1.085, and at 22.5 degrees that gives sides of 389 and 939.
  expect [3.25, 5.25, 9.25, 11.25].map(stretches => at(stretches, 2001))
    == [(3989, -2139), (4539, 1589), (-3989, 2139), (-4539, -1589)]
}

test "a spot that's before the first stretch or past the last goes round again" {
  expect at(-0.75, 2000) == at(11.25, 2000) and at(13.5, 0) == at(1.5, 0)
}

test "a ring has no jump in it, even where it closes" {
  (board, out) = (each(boards.samples), each(0, sea_width))
  ring = board.ring(List.filled_by(240, step => Spot { along: step * 100, out }))
  expect ring.size == 240 * board.stretches()
  for index, point in ring {
    next = ring[(index + 1) % ring.size]
    expect 3.0 < F64(next.x - point.x).hypot(F64(next.y - point.y)) < 27.0
  }
}

test "the sea stays inside the frame" {
  board = each(boards.samples)
  ring = board.ring(List.filled_by(240, step => Spot { along: step * 100, out: sea_width }))
  expect not ring.any(point => board.area(sea_radius).is_clear_of(point, 1))
}
