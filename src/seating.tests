import ./sample_venues { cramped_studio, gym, studio }

// Row 2 runs from 4500 to 5500, in a room that's 10000 long and 6000 wide.
test "each platform is drawn under its row, centered across the room" {
  svg = draw(studio().plan())
  expect svg.count("class='platform'") == 6
  expect svg.contains("<rect class='platform' x='1000' y='4500' width='2000' height='1000'/>")
  expect svg.contains("<rect class='platform' x='3000' y='4500' width='2000' height='1000'/>")
  expect svg.contains("<rect class='floor-row' x='1000' y='5500' width='4000' height='1000'/>")
}

test "a removed row is only an outline" {
  svg = draw(cramped_studio().plan())
  expect svg.count("class='platform'") == 4
  expect svg.contains("<rect class='removed-row' x='1000' y='2500' width='4000' height='1000'/>")
}

test "the room is dimensioned, and the rows are labeled" {
  label = each(
    "Room 22000",
    "Room 12000",
    "Screen 6000",
    "Throw 21000",
    "5000",
    "14 rows of 1000 = 14000",
    "Rows 8000",
    "Row 1: floor",
    "Row 11: 1000",
    "Row 14: removed",
  )
  expect draw(gym().plan()).contains(">{label}</text>")
}

test "only a large room leaves out the labels of shallow rows" {
  shallow = gym().set("platforms.depth", 10)
  expect draw(shallow.plan()).count("class='row-label") == 14
  expect draw(shallow.set("room.length", 30_001).plan()).count("class='row-label") == 1
}

test "millions of platforms are the tiles of a pattern" {
  tiny_platforms = studio()
    .set("platforms.width", 2)
    .set("platforms.depth", 1)
    .set("rows.depth", 1000)
    .with_stock(height: 400, count: 2_000_000)
  svg = draw(tiny_platforms.plan())
  expect svg.contains("patternUnits='userSpaceOnUse' x='1000' y='5500' width='2' height='1'")
  expect svg.contains("<rect class='tiled-row' x='1000' y='4500' width='4000' height='1000'/>")
  expect svg.count("class='platform'") == 1
}

test "each seat that's counted is drawn and numbered" {
  svg = draw(gym().plan())
  expect svg.contains(">127 seats, 500 wide, staggered.</text>")
  expect (svg.count("class='seat'"), svg.count("class='seat-number'")) == (127, 127)
  expect svg.contains("<rect class='seat' x='3000' y='16250' width='500' height='500'/>")
  expect svg.contains("<rect class='seat' x='3250' y='15250' width='500' height='500'/>")
}

test "the distance to seat 1 is given for each kind of row, even if it's 0" {
  staggered = draw(gym().plan())
  expect staggered.contains(">Odd rows: end to seat 1 = 1000</text>")
  expect staggered.contains(">Even rows: end to seat 1 = 1250</text>")

  straight = draw(studio().set("seats.width", 500).plan())
  expect straight.contains(">Each row: end to seat 1 = 0</text>") and straight.count("seat 1") == 1
}

test "only a large room leaves out seat numbers, and it still draws the seats" {
  narrow = gym().set("seats.width", 10).plan()
  expect draw(narrow).count("class='seat-number'") == narrow.seat_count()
  expect draw(gym().set("room.length", 200_000).plan()).count("class='seat-number'") == 127

  hangar = draw(gym().set("room.length", 400_000).plan())
  expect (hangar.count("class='seat'"), hangar.count("class='seat-number'")) == (127, 0)
  expect hangar.count("class='row-label") == 14
}
