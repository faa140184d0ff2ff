import ./samples {
  Change, school_hall, studio, studio_file, warehouse, with_seats, with_shoulders, with_spares,
}

fn refusal(before: Str, after: Str) -> Text { refusal_of([(before, after)]) }

fn refusal_of(changes: [Change]) -> Text {
  _ = parse(studio_file(changes)) catch e { return e.message }
  "accepted"
}

test "the example is read" {
  venue = warehouse()
  expect venue.seating
    == Seating { first: 5000, depth: 1000, count: 13, platforms_across: 4, platforms_deep: 1 }
  expect venue.pictures.map(picture => picture.subtitle_line) == [2094, 1860, 1956, 1860]
  expect venue.lowest_subtitles().shape.name == "Flat"
  expect venue.beam_bottom() == 1700
}

test "by default the rows start a screen's width away, and fill the room" {
  venue = studio([(`"rows": {"first": 3500, "count": 4},`, "")])
  expect venue.seating
    == Seating { first: 4000, depth: 1000, count: 6, platforms_across: 2, platforms_deep: 1 }
}

test "a row takes enough whole platforms to cover it" {
  venue = studio([(`"count": 4`, `"width": 4001, "depth": 2000`)])
  expect venue.seating.platforms_per_row() == 6
  expect venue.seating.count == 3
}

test "the stock is sorted by height" {
  expect studio().platforms.stock.map(stock => stock.height) == [150, 400, 600, 900]
}

test "what doesn't fit in the room is refused" {
  expect refusal(`"width": 4000`, `"width": 6001`)
    == "screen.width (6001) exceeds room.width (6000)"
  expect refusal("1100", "2000") == "accepted"
  expect refusal("1100", "2001") == "the top of the screen (4001) exceeds room.height (4000)"
  expect refusal(`"distance": 10000`, `"distance": 10001`)
    == "projector.distance (10001) exceeds room.length (10000)"
  expect refusal(`"height": 3500`, `"height": 4001`)
    == "projector.height (4001) exceeds room.height (4000)"
  expect refusal(`"first": 3500`, `"first": 9500`)
    == "the back of row 1 (10500) exceeds room.length (10000)"
  expect refusal(`"count": 4`, `"count": 7`)
    == "the back of row 7 (10500) exceeds room.length (10000)"
  expect refusal(`"count": 4`, `"width": 6001`)
    == "a row's width in whole platforms (8000) exceeds room.width (6000)"
}

test "rows that just reach the walls are accepted" {
  expect refusal(`"first": 3500`, `"first": 6000`) == "accepted"
  expect refusal(`"first": 3500, "count": 4`, `"first": 9000`) == "accepted"
  expect refusal(`"count": 4`, `"width": 6000`) == "accepted"
}

test "what contradicts itself is refused" {
  expect refusal("1320", "1100") == "people.eye_height (1200) exceeds people.head_height (1100)"
  expect refusal("1320", "2200") == "people.head_height (2200) exceeds people.headroom (2100)"
  expect refusal("150", "900") == "platforms.stock lists a height twice"
  expect refusal(`"count": 4`, `"depth": 900`)
    == "rows.depth (900) must be a multiple of platforms.depth (1000)"
}

test "the projector may reach the floor and run past the back wall" {
  expect refusal(`"height": 3500`, `"height": 1700, "drop": 1700, "length": 1000000`) == "accepted"
}

test "there has to be a picture to show" {
  expect refusal(`{"name": "Wide", "shape": "2:1"}`, "") == "pictures needs at least one shape"
  expect refusal("2:1", "scope")
    == "the shape of Wide must be a ratio such as 16:9 or 2.39:1, with at most 3 decimals"
  expect refusal("2:1", "9000:1") == "Wide would be less than 1 mm across on this screen"
  expect refusal("2:1", "1:9000") == "Wide would be less than 1 mm across on this screen"
}

test "a wrong field is named" {
  expect refusal("1320", "1.32").starts_with(`"people.head_height": `)
  expect refusal("1100", "-1").starts_with(`"screen.bottom": `)
  expect refusal(`"first"`, `"frist"`).contains("frist")
  expect refusal("Studio", `\u001b[2J`) == `"name": can't have control characters`
  expect refusal("Wide", `\u001b[2J`) == `"pictures[0].name": can't have control characters`
}

test "only staggered seats need a shoulder height" {
  staggered = with_seats(`"width": 500, "staggered": true`)
  expect refusal_of([staggered]) == "seats.staggered needs people.shoulder_height"
  expect refusal_of([staggered, with_shoulders(each(0, 1000, 1320))]) == "accepted"
  expect refusal_of([with_seats(`"width": 500`)]) == "accepted"
}

test "shoulders above heads are refused, even with no seats" {
  expect refusal_of([with_shoulders(1321)])
    == "people.shoulder_height (1321) exceeds people.head_height (1320)"
}

// The studio's rows are 4000 wide.
test "a row needs room for a seat, or for two if they're staggered" {
  (fitting, too_wide) = each(
    (`"width": 4000`, `"width": 4001`),
    (`"width": 2, "aisle": 1999`, `"width": 2, "aisle": 1000000`),
    (
      `"width": 500, "aisle": 1500, "staggered": true`,
      `"width": 500, "aisle": 1501, "staggered": true`,
    ),
  )
  expect refusal_of([with_seats(fitting), with_shoulders(1000)]) == "accepted"
  expect refusal_of([with_seats(too_wide), with_shoulders(1000)])
    == "rows are too narrow for their seats"
}

test "all the rows together may hold 10,000 seats" {
  too_many = "too many seats: the limit is 10,000"
  expect refusal_of([with_seats(`"width": 1, "aisle": 750`)]) == "accepted"
  expect refusal_of([with_seats(`"width": 1, "aisle": 749`)]) == too_many

  // Rows of 3 and 2 seats in turn make 10,000 in 4,000 rows.
  (rows, answer) = each((4000, "accepted"), (4001, too_many))
  expect refusal_of([
    with_seats(`"width": 1300, "staggered": true`),
    with_shoulders(1000),
    (`"stock"`, `"depth": 1, "stock"`),
    (`"count": 4`, "\"count\": {rows}"),
  ]) == answer
}

test "a wrong field of the seats is named" {
  expect refusal_of([with_seats("")]).contains("width")
  expect refusal_of([with_seats(`"width": 0`)]).starts_with(`"seats.width": `)
  expect refusal_of([with_seats(`"width": 500, "aisle": -1`)]).starts_with(`"seats.aisle": `)
  expect refusal_of([with_seats(`"width": 500, "stagger": true`)]).contains("stagger")
}

test "the school hall is refused with seats that it can't have" {
  lens = `"distance": 12600, "height": 3200`
  narrow = with_seats(`"width": 500, "aisle": 1501, "staggered": true`)
  expect school_hall(lens, 3, [narrow, with_shoulders(1000)]) fails Invalid {
    message: "rows are too narrow for their seats",
  }

  expect school_hall(lens, 3, [with_seats(`"width": 500, "staggered": true`)]) fails Invalid {
    message: "seats.staggered needs people.shoulder_height",
  }

  // The seven rows that would be kept hold only 9,331.
  expect school_hall(lens, 9, [with_seats(`"width": 3`)]) fails Invalid {
    message: "too many seats: the limit is 10,000",
  }
}

test "there are from 0 to 100 spares, and none by default" {
  spares = each(0, 1, 100)
  expect studio([with_spares(spares)]).platforms.spares == spares
  expect studio().platforms.spares == 0
}

test "any other spares are refused by name" {
  spares = each("-1", "101", "1.5", `"2"`, "null", "true", "[1]", "99999999999999999999", "1e400")
  expect refusal(`"stock"`, "\"spares\": {spares}, \"stock\"").starts_with(`"platforms.spares": `)
}
