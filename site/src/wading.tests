fn center(column: Int, row: Int) -> Spot { Cell { column, row }.center() }

test "a pig stands in water up to its chin, and no deeper" {
  reef = Reef.shaped(_ => 0)
  cell = Cell { column: 5, row: 20 }
  expect Wader { pig: :runt, reef, tide: 20 }.can_stand(cell)
  expect not Wader { pig: :runt, reef, tide: 21 }.can_stand(cell)
  expect Wader { pig: :sow, reef, tide: 60 }.can_stand(cell)
}

test "a stride can't enter a hole, jump it or cut its corner" {
  reef = Reef.shaped(cell => if cell == Cell { column: 5, row: 20 } { -900 } else { 0 })
  wader = Wader { pig: :piglet, reef, tide: 10 }
  expect wader.can_stride(center(4, 20), center(3, 21))
  expect not wader.can_stride(center(4, 20), center(5, 20))
  expect not wader.can_stride(center(4, 20), center(6, 20))
  expect not wader.can_stride(center(4, 20), center(5, 21))
}

test "no pig walks inland or off the reef" (pig: Pig, tide: Tide) {
  wader = Wader { pig, reef: Reef.shaped(_ => 5000), tide }
  expect not wader.can_stand(Cell { column: 0, row: -1 })
  expect not wader.can_stand(Cell { column: 0, row: rows - 1 })
}
