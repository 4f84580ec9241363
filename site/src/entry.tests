fn in_cm(width: Int, height: Int) -> BoardSize {
  BoardSize { width: width * 10_000, height: height * 10_000 }
}

test "a refused width leaves the last good size, and says why" {
  (text, refusal) = each(
    ("wide", Refusal.no_number(:width)),
    ("9.99", Refusal.out_of_range(:width)),
    ("1000.01", Refusal.out_of_range(:width)),
    ("900.01", Refusal.too_narrow),
  )

  var entry = Entry(in_cm(140, 90), :cm)
  entry.write(:width, text)
  expect entry.refusal() == refusal and entry.size == in_cm(140, 90) and entry.text(:width) == text
}

test "the two sides are judged together" {
  var entry = Entry(in_cm(1000, 1000), :cm)
  entry.write(:width, "20")
  expect entry.refusal() == Refusal.too_narrow and entry.size == in_cm(1000, 1000)
  entry.write(:height, "20")
  expect entry.refusal() is none and entry.size == in_cm(20, 20)
}

test "a side that's shown rounded is judged and kept by its exact length" {
  // 3.94 inches would be over a tenth of 100.01 cm, and 10 cm isn't.
  var entry = Entry(in_cm(100, 10), :inches)
  expect entry.text(:height) == "3.94"
  entry.write(:width, "39.38")
  expect entry.refusal() == Refusal.too_narrow
  entry.write(:width, "20")
  expect entry.size == BoardSize { width: 508_000, height: 100_000 }
}
