fn at(column: Int) -> Cell { Cell { column, row: 20 } }

fn flat() -> Reef { Reef.shaped(_ => 0) }

test "a dab is strongest at its center, and fades to nothing" {
  (tool, sign) = each((Tool.heap, 1), (Tool.dig, -1))
  reef = tool.dab(flat(), at(10).center())
  expect [10, 14, 17].map(column => sign * reef.height(at(column))) == [60, 22, 0]
}

test "a dab at one end of the stretch shows at the other" {
  expect Tool.heap.dab(flat(), at(1).center()).height(at(45)) == 22
}

test "smoothing spreads a spike over its neighbors" {
  reef = Tool.smooth.dab(Reef.shaped(cell => if cell == at(10) { 450 } else { 0 }), at(10).center())
  expect reef.height(at(10)) == 50 and reef.height(at(11)) == 48
}

test "a quick drag leaves the same ridge as a slow one" {
  var quick = Stroke(:heap, flat(), at(5).center()), slow = Stroke(:heap, flat(), at(5).center())
  quick.move_to(at(35).center())
  for column in 6..=35 { slow.move_to(at(column).center()) }
  expect quick.reef == slow.reef
  expect every column in 10..30 { quick.reef.height(at(column)) > 300 }
}
