import ./samples { studio, warehouse }

test "each shape is drawn in its place on the screen" {
  svg = draw(warehouse())
  expect svg.count("<rect class='masking' x='0' y='0' width='6400' height='3200'/>") == 4
  expect svg.contains("<rect class='picture' x='0' y='261' width='6400' height='2677'/>")
  expect svg.contains("Mask 262 at the top and 261 at the bottom.")
  expect svg.contains("<rect class='picture' x='1000' y='0' width='4400' height='3200'/>")
  expect svg.contains("Mask 1000 at the left and 1000 at the right.")
}

test "a picture that fills the screen has no masking to dimension" {
  svg = draw(studio())
  expect svg.contains("No masking is needed.")
  expect svg.count("<text class='measure'") == 2
}

test "names can't become markup" {
  svg = draw(studio([("Studio", "Q&A </title>"), ("Wide", "<script>")]))
  expect svg.contains("<title>Q&amp;A &lt;/title&gt;: screen masking</title>")
  expect not svg.contains("<script>")
}
