test "a ladder shows the step" {
  ours = scales.parse("size: a < b = c < d < e < f")
  shift = Shift { passage: 0, scale: 0, from: 4, to: 2, word: 0 }
  expect shift.arrow(ours) == '▼' and shift.ladder(ours) == "·●─○·"
}
