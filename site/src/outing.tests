import ./coasts { Coast }
import ./pigs { Pig }
import ./reef { Reef }
import ./wading { Wader }

test "a piglet crosses a channel to a shelf that ends 15 meters out" {
  reef = Reef.shaped(cell => if cell.row >= 30 { -900 } else if cell.row == 15 { 0 } else { 200 })
  outing = Outing(Trail(Wader { pig: :piglet, reef, tide: 30 }))
  expect outing.deepest == 300 and outing.has_sandbar and 14_500 < outing.reach < 15_000
}

test "a plain slope has no sandbar" {
  wader = Wader { pig: each(Pig.all), reef: Coast.slope.reef(), tide: each(0, 20, 40, 50, 60) }
  expect not Outing(Trail(wader)).has_sandbar
}

test "the sow finds no sandbar on the spit, which slopes down all the way" {
  expect not Outing(Trail(Wader { pig: :sow, reef: Coast.spit.reef(), tide: 45 })).has_sandbar
}
