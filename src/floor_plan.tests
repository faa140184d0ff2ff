import ./samples { gym, studio }

// Row 2 runs from 4500 to 5500, in a room that's 10000 long and 6000 wide.
test "each platform is drawn under its row, centered across the room" {
  svg = draw(Plan(studio()))
  expect svg.count("class='platform'") == 6
  expect svg.contains("<rect class='platform' x='1000' y='4500' width='2000' height='1000'/>")
  expect svg.contains("<rect class='platform' x='3000' y='4500' width='2000' height='1000'/>")
  expect svg.contains("<rect class='floor-row' x='1000' y='5500' width='4000' height='1000'/>")
}

test "a removed row is only an outline" {
  svg = draw(Plan(studio([("1320", `1320, "headroom": 3101`)])))
  expect svg.count("class='platform'") == 4
  expect svg.contains("<rect class='removed-row' x='1000' y='2500' width='4000' height='1000'/>")
}

test "the room is dimensioned, and the rows are labeled" {
  label = each(
    "Room 22000",
    "Room 12000",
    "Screen 6000",
    "Throw 21000",
    "5000",
    "14 rows of 1000 = 14000",
    "Rows 8000",
    "Row 1: floor",
    "Row 11: 1000",
    "Row 14: removed",
  )
  expect draw(Plan(gym())).contains(">{label}</text>")
}

test "only a large room leaves out the labels of shallow rows" {
  shallow = (`"stock"`, `"depth": 10, "stock"`)
  expect draw(Plan(gym([shallow]))).count("class='row-label") == 14
  expect draw(Plan(gym([shallow, ("22000", "30001")]))).count("class='row-label") == 1
}

test "millions of platforms are the tiles of a pattern" {
  svg = draw(Plan(studio([
    (`"stock"`, `"width": 2, "depth": 1, "stock"`),
    (`"count": 4`, `"count": 4, "depth": 1000`),
    (`"count": 5`, `"count": 2000000`),
  ])))
  expect svg.contains("patternUnits='userSpaceOnUse' x='1000' y='5500' width='2' height='1'")
  expect svg.contains("<rect class='tiled-row' x='1000' y='4500' width='4000' height='1000'/>")
  expect svg.count("class='platform'") == 1
}
