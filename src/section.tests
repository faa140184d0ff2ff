import ./samples { school_hall, studio, with_seats }

test "a raised row has a platform, a person and a sightline" {
  svg = draw(Plan(studio()))
  expect svg.count("class='platform'") == 3
  expect svg.count("class='sightline'") == 4
  expect svg.contains("<rect class='platform' x='5500' y='0' width='1000' height='400'/>")
  expect svg.contains("<g class='person' transform='translate(6000 400) ")
  expect svg.contains("<line class='sightline' x1='0' y1='1200' x2='6000' y2='1600'/>")
}

test "the beam runs from the lens to the picture" {
  expect draw(Plan(studio([("2:1", "4:1")]))).contains("points='0,1600 10000,3500 0,2600'")
}

test "a removed row is only an outline" {
  svg = draw(Plan(studio([("1320", `1320, "headroom": 3101`)])))
  expect svg.count("class='platform'") == 2
  expect svg.count("class='sightline'") == 3
  expect svg.contains("<g class='removed' transform='translate(7000 900) ")
}

test "the room is dimensioned" {
  label = each(
    "Room 10000",
    "Throw 10000",
    "3500",
    "4 rows of 1000 = 4000",
    "2500",
    "Subtitles 1200",
    "1100",
    "Screen 2000",
    "Lens 3500",
    "Ceiling 4000",
    "Headroom 3100",
  )
  expect draw(Plan(studio())).contains(">{label}</text>")
}

// Row 3 is 400 up and under the lens. Row 4 is 600 up, which is 2800 below the ceiling.
test "the headroom is dimensioned where it's least" {
  (lens, label) = each((3199, "Headroom 2799"), (3201, "Headroom 2800"))
  hall = school_hall("\"distance\": 6000, \"height\": {lens}", rows: 4)
  expect draw(Plan(hall)).contains(">{label}</text>")
}

test "of two rows with the same headroom, the rear one is dimensioned" {
  hall = school_hall(`"distance": 6000, "height": 3200`, rows: 4)
  at_row_4 = view_of(Plan(hall)).dimensions_up(8000, 0, [Span(2800, "Headroom")], start: 600)
  expect draw(Plan(hall)).contains(at_row_4.text())
}

test "the projector's body is drawn to scale, as far as the back wall" {
  hall = school_hall(`"distance": 12600, "height": 3200, "length": 900, "drop": 200`, rows: 9)
  svg = draw(Plan(hall))
  expect svg.contains("class='projector-body' points='12600,3000 13000,3000 13000,3200 12600,3200'")
  expect svg.contains(">Underside 3000</text>")
}

test "an underside that's on the floor is dimensioned too" {
  hall = school_hall(`"distance": 6000, "height": 1700, "length": 1000, "drop": 1700`, rows: 4)
  expect draw(Plan(hall)).contains(">Underside 0</text>")
}

test "a projector with no length is only a symbol" {
  svg = draw(Plan(school_hall(`"distance": 6000, "height": 3200, "drop": 300`, rows: 4)))
  expect not svg.contains("class='projector-body'") and not svg.contains("Underside")
  expect svg.contains(">Headroom 2500</text>")
}

// Row 1 runs from 3500 to 5500, and its label would reach the projector from its back edge.
test "the headroom's dimension moves to the row's front edge to avoid the projector" {
  venue = studio([
    (`"length": 10000`, `"length": 80000`),
    (`10000, "height": 3500`, `4900, "height": 2200`),
    (`"count": 4`, `"count": 1, "depth": 2000`),
  ])
  view = view_of(Plan(venue))
  at_front = view.dimensions_up(5500, view.x(3500) - view.x(5500), [Span(2200, "Headroom")])
  expect draw(Plan(venue)).contains(at_front.text())
}

test "the report's line of seats is below its summary" {
  expect draw(Plan(studio([with_seats(`"width": 500`)]))).contains(">32 seats, 500 wide.</text>")
}
