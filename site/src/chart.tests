import ./boards

test "the sand ends at the waterline, and each shade at its pig's chin" {
  // At this tide the water deepens by 25 mm a row, from nothing at the middle of row 7.
  chart = Chart(Reef.shaped(cell => 475 - 25 * cell.row), 30, boards.shopfront)
  expect chart.sand.starts_with("M-3575,-2375 ")
  expect chart.shallows.map(path => "{path.cut(' ').0}")
    == ["M-3575,-3875", "M-3575,-3415", "M-3575,-3015", "M-3575,-2775"]
}
