import ./sample_venues { cramped_studio, school_hall, studio }
import ./venue { Projector }

test "a raised row has a platform, a person and a sightline" {
  svg = draw(studio().plan())
  expect svg.count("class='platform'") == 3
  expect svg.count("class='sightline'") == 4
  expect svg.contains("<rect class='platform' x='5500' y='0' width='1000' height='400'/>")
  expect svg.contains("<g class='person' transform='translate(6000 400) ")
  expect svg.contains("<line class='sightline' x1='0' y1='1200' x2='6000' y2='1600'/>")
}

test "the beam runs from the lens to the picture" {
  plan = studio().set("pictures[0].shape", "4:1").plan()
  expect draw(plan).contains("points='0,1600 10000,3500 0,2600'")
}

test "a removed row is only an outline" {
  svg = draw(cramped_studio().plan())
  expect svg.count("class='platform'") == 2
  expect svg.count("class='sightline'") == 3
  expect svg.contains("<g class='removed' transform='translate(7000 900) ")
}

test "the room is dimensioned" {
  label = each(
    "Room 10000",
    "Throw 10000",
    "3500",
    "4 rows of 1000 = 4000",
    "2500",
    "Subtitles 1200",
    "1100",
    "Screen 2000",
    "Lens 3500",
    "Ceiling 4000",
    "Headroom 3100",
  )
  expect draw(studio().plan()).contains(">{label}</text>")
}

// Row 3 is 400 up and under the lens. Row 4 is 600 up, which is 2800 below the ceiling.
test "the headroom is dimensioned where it's least" {
  (height, label) = each((3199, "Headroom 2799"), (3201, "Headroom 2800"))
  plan = school_hall(rows: 4).set("projector", Projector { distance: 6000, height }).plan()
  expect draw(plan).contains(">{label}</text>")
}

test "of two rows with the same headroom, the rear one is dimensioned" {
  projector = Projector { distance: 6000, height: 3200 }
  plan = school_hall(rows: 4).set("projector", projector).plan()
  at_row_4 = view_of(plan).dimensions_up(8000, 0, [Span(2800, "Headroom")], start: 600)
  expect draw(plan).contains(at_row_4.text())
}

test "the projector's body is drawn to scale, as far as the back wall" {
  projector = Projector { distance: 12600, height: 3200, length: 900, drop: 200 }
  plan = school_hall(rows: 9).set("projector", projector).plan()
  svg = draw(plan)
  expect svg.contains("class='projector-body' points='12600,3000 13000,3000 13000,3200 12600,3200'")
  expect svg.contains(">Underside 3000</text>")
}

test "an underside that's on the floor is dimensioned too" {
  projector = Projector { distance: 6000, height: 1700, length: 1000, drop: 1700 }
  plan = school_hall(rows: 4).set("projector", projector).plan()
  expect draw(plan).contains(">Underside 0</text>")
}

test "a projector with no length is only a symbol" {
  projector = Projector { distance: 6000, height: 3200, drop: 300 }
  svg = draw(school_hall(rows: 4).set("projector", projector).plan())
  expect not svg.contains("class='projector-body'") and not svg.contains("Underside")
  expect svg.contains(">Headroom 2500</text>")
}

// Row 1 runs from 3500 to 5500, and its label would reach the projector from its back edge.
test "the headroom's dimension moves to the row's front edge to avoid the projector" {
  plan = studio()
    .set("room.length", 80_000)
    .set("projector", Projector { distance: 4900, height: 2200 })
    .set("rows.count", 1)
    .set("rows.depth", 2000)
    .plan()
  view = view_of(plan)
  at_front = view.dimensions_up(5500, view.x(3500) - view.x(5500), [Span(2200, "Headroom")])
  expect draw(plan).contains(at_front.text())
}

test "the report's line of seats is below its summary" {
  expect draw(studio().set("seats.width", 500).plan()).contains(">32 seats, 500 wide.</text>")
}
