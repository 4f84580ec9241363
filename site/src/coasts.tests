test "the sandbar stands above the channel behind it" {
  reef = Coast.sandbar.reef()
  expect reef.height(Cell { column: 24, row: 27 }) > 200
  expect reef.height(Cell { column: 24, row: 16 }) < 0
}

test "a surprise depends only on its seed" {
  expect surprise(1) == surprise(1) and surprise(1) != surprise(2)
}

test "a mound at the end of a stretch carries over into the next" {
  reef = slope_with([Mound { column: 0.0, row: 20.0, wide: 4.0, long: 4.0, rise: 500.0 }])
  expect reef.height(Cell { column: 46, row: 20 }) == reef.height(Cell { column: 2, row: 20 })
}
