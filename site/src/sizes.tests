test "a field takes digits, with up to two decimals after a point or a comma" {
  (text, length) = each(
    ("900", 9_000_000),
    (" 59,5 ", 595_000),
    ("\u{a0}118.1\t", 1_181_000),
    ("50.07", 500_700),
    ("59,", 590_000),
    ("000000000000000000000000012", 120_000),
  )

  expect Unit.cm.read(text) == length
}

expect Unit.inches.read("23.75") == 603_250

test "it takes nothing else" {
  text =
    each("", " ", "wide", "-50", "+50", "1e2", "50.123", "1,000", "5 0", "1.2.", ".", "50cm", "٥٠")
  expect Unit.cm.read(text) is none
}

test "a number of any length is too long for a board, and never wraps round" {
  expect (Unit.inches.read("9".repeat(each(4..40))) else 0) > longest_side
}

test "a length is shown to two decimals, without zeros at the end" {
  expect [1_900_000, 900_000, 100_000, 508_000].map(length => Unit.inches.show(length))
    == ["74.8", "35.43", "3.94", "20"]
  expect [603_250, 603_249, 1_000_500, 999_998].map(length => Unit.cm.show(length))
    == ["60.33", "60.32", "100.05", "100"]
}

test "what's shown reads back to within half a hundredth" (unit: Unit, length: Length) {
  read_back = unit.read(unit.show(length)) else panic("it doesn't read")
  expect 2 * (read_back - length).abs() <= unit.hundredth
}

expect in_millimeters(3_000_000) == "3000mm" and in_millimeters(100_076) == "100.076mm"
