expect Spot { along: -1, out: 500 }.cell() == Cell { column: -1, row: 1 }
expect Cell { column: 2, row: 1 }.center() == Spot { along: 1250, out: 750 }
expect Spot { along: 100, out: 0 }.distance_to_repeat(Spot { along: 23_800, out: 400 }) == 500.0

test "the seabed repeats in both directions" {
  reef = Reef.shaped(cell => cell.column)
  expect reef.height(Cell { column: each(-41, 7, 55), row: 20 }) == 7
}

test "the beach can't be dug away, and slopes into a pit" {
  pit = Reef.shaped(_ => -5000)
  expect [3, 4, 5, 20].map(row => pit.height(Cell { column: 0, row })) == [700, 550, 400, -900]
}

test "the ocean can't be filled, and a heap slopes into it" {
  heap = Reef.shaped(_ => 5000)
  expect [20, 39, 40, 41].map(row => heap.height(Cell { column: 0, row }))
    == [700, -400, -650, -900]
}
