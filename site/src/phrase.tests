import ./layouts { even_width }

test "another script falls back on a font" {
  expect Phrase("豚 Bar", even_width).run(0, 2)
    == Run { text: "豚 Bar", hand: :font("豚 Bar"), width: 450 }
}
