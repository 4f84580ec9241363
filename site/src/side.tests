import ./reef { columns }

// The stretches along a side, and how much longer than usual each is, in tenths of a percent.
fn count_and_change(length: Length, shorter: Length, border: Border) -> (Int, Int) {
  side = Side(length, shorter, border)
  change = F64(2 * side.half_length) / F64(2400 * side.stretches) - 1.0
  (side.stretches, (1000.0 * change).round().to_int_clamped())
}

test "a long side takes a whole number of stretches" {
  expect Border.all.map(border => count_and_change(3_000_000, 600_000, border))
    == [(15, 27), (20, 20), (30, 13)]
  expect count_and_change(1_219_200, 603_250, :medium) == (7, -43)
  expect count_and_change(10_000_000, 1_000_000, :fine).0 == 63
}

test "a short side has the border's own stretches, at their usual length" {
  expect Border.all.map(border => count_and_change(603_250, 603_250, border))
    == [(1, 0), (2, 0), (4, 0)]
}

test "a tie takes the smaller number" {
  expect count_and_change(1_180_000, 1_080_000, :bold) == (1, 333)
  expect count_and_change(1_181_000, 1_080_000, :bold) == (2, -332)
}

test "no other number changes a stretch's length less" (a: Length, b: Length, border: Border) {
  shorter = min(a, b)
  length = min(max(a, b), 10 * shorter)
  straight = F64(2400 * border.stretches + 6240) * F64(length) / F64(shorter) - 6240.0
  counts = List.filled_by(100, count => count + 1)
  side = Side(length, shorter, border)
  expect side.stretches == counts.min_by(count => (straight / F64(count) - 2400.0).abs())
  expect (F64(2 * side.half_length) - straight).abs() <= 1.0
}

test "a spot is drawn within a unit of its share of the side, and over its own cell" {
  side = Side(each(1_080_000, 1_180_000, 1_181_000, 1_777_777), 1_080_000, :bold)
  for along in 0..=side.stretches * 24_000 {
    share = F64(along) / F64(side.stretches * 24_000)
    expect (F64(side.distance(along)) - share * F64(2 * side.half_length)).abs() < 1.0
    expect side.distance(along) * side.stretches * columns / (2 * side.half_length) == along / 500
  }
}
