test "a line that lands on a whole millimetre isn't rounded" {
  line = Line { on_screen: 1200, distance: 4000, height: 1320 }
  expect (line.highest_below(5000), line.lowest_above(5000)) == (1350, 1350)
}

test "a rising line is rounded to each side" {
  line = Line { on_screen: 1000, distance: 3000, height: 1100 }
  expect (line.highest_below(4000), line.lowest_above(4000)) == (1133, 1134)
}

test "a falling line is rounded to each side" {
  line = Line { on_screen: 1000, distance: 3000, height: 900 }
  expect (line.highest_below(4000), line.lowest_above(4000)) == (866, 867)
}
