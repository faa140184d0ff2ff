import ./masking
import ./plan { Plan }
import ./report
import ./sample_venues { Sample, school_hall, studio, warehouse }
import ./seating
import ./section
import ./venue { Stock }

fn refusal_of(sample: Sample) -> Text {
  _ = parse(sample.file()) catch e { return e.message }
  "accepted"
}

// What's said of the studio with one field changed.
fn refusal<T: Json>(field: Str, value: T) -> Text { refusal_of(studio().set(field, value)) }

test "the example is read" {
  venue = warehouse().venue()
  expect venue.row_layout
    == RowLayout { first: 5000, depth: 1000, count: 13, platforms_across: 4, platforms_deep: 1 }
  expect venue.pictures.map(picture => picture.subtitle_line) == [2094, 1860, 1956, 1860]
  expect venue.lowest_subtitles().shape.name == "Flat"
  expect venue.beam_bottom() == 1700
}

test "by default the rows start a screen's width away, and fill the room" {
  venue = studio().without("rows").venue()
  expect venue.row_layout
    == RowLayout { first: 4000, depth: 1000, count: 6, platforms_across: 2, platforms_deep: 1 }
}

test "a row takes enough whole platforms to cover it" {
  venue = studio().without("rows.count").set("rows.width", 4001).set("rows.depth", 2000).venue()
  expect venue.row_layout.platforms_per_row() == 6
  expect venue.row_layout.count == 3
}

test "the stock is sorted by height" {
  expect studio().venue().platforms.stock.map(stock => stock.height) == [150, 400, 600, 900]
}

test "what doesn't fit in the room is refused" {
  expect refusal("screen.width", 6001) == "screen.width (6001) exceeds room.width (6000)"
  expect refusal("screen.bottom", 2000) == "accepted"
  expect refusal("screen.bottom", 2001) == "the top of the screen (4001) exceeds room.height (4000)"
  expect refusal("projector.distance", 10001)
    == "projector.distance (10001) exceeds room.length (10000)"
  expect refusal("projector.height", 4001) == "projector.height (4001) exceeds room.height (4000)"
  expect refusal("rows.first", 9500) == "the back of row 1 (10500) exceeds room.length (10000)"
  expect refusal("rows.count", 7) == "the back of row 7 (10500) exceeds room.length (10000)"
  expect refusal_of(studio().without("rows.count").set("rows.width", 6001))
    == "a row's width in whole platforms (8000) exceeds room.width (6000)"
}

test "rows that just reach the walls are accepted" {
  expect refusal("rows.first", 6000) == "accepted"

  filled = studio().without("rows.count")
  expect refusal_of(filled.set("rows.first", 9000)) == "accepted"
  expect refusal_of(filled.set("rows.width", 6000)) == "accepted"
}

test "what contradicts itself is refused" {
  expect refusal("people.head_height", 1100)
    == "people.eye_height (1200) exceeds people.head_height (1100)"
  expect refusal("people.head_height", 2200)
    == "people.head_height (2200) exceeds people.headroom (2100)"
  expect refusal("platforms.stock", [600, 900, 400, 900].map(height => Stock { height, count: 2 }))
    == "platforms.stock lists a height twice"
  expect refusal_of(studio().without("rows.count").set("rows.depth", 900))
    == "rows.depth (900) must be a multiple of platforms.depth (1000)"
}

test "the projector may reach the floor and run past the back wall" {
  projector = Projector { distance: 10000, height: 1700, drop: 1700, length: 1_000_000 }
  expect refusal("projector", projector) == "accepted"
}

test "there has to be a picture to show" {
  expect refusal_of(studio().without("pictures[0]")) == "pictures needs at least one shape"
  expect refusal("pictures[0].shape", "scope")
    == "the shape of Wide must be a ratio such as 16:9 or 2.39:1, with at most 3 decimals"
  expect refusal("pictures[0].shape", each("9000:1", "1:9000"))
    == "Wide would be less than 1 mm across on this screen"
}

test "a wrong field is named" {
  expect refusal("people.head_height", 1.32).starts_with(`"people.head_height": `)
  expect refusal("screen.bottom", -1).starts_with(`"screen.bottom": `)
  expect refusal_of(studio().without("rows.first").set("rows.frist", 3500)).contains("frist")
  expect refusal("name", "\u{1b}[2J") == `"name": can't have control characters`
  expect refusal("pictures[0].name", "\u{1b}[2J")
    == `"pictures[0].name": can't have control characters`
}

test "only staggered seats need a shoulder height" {
  staggered = studio().with_staggered_seats()
  expect refusal_of(staggered.without("people.shoulder_height"))
    == "seats.staggered needs people.shoulder_height"
  expect refusal_of(staggered.set("people.shoulder_height", each(0, 1000, 1320))) == "accepted"
  expect refusal("seats.width", 500) == "accepted"
}

test "shoulders above heads are refused, even with no seats" {
  expect refusal("people.shoulder_height", 1321)
    == "people.shoulder_height (1321) exceeds people.head_height (1320)"
}

// The studio's rows are 4000 wide.
test "a row needs room for a seat, or for two if they're staggered" {
  (fitting, too_wide) = each(
    (Seats { width: 4000 }, Seats { width: 4001 }),
    (Seats { width: 2, aisle: 1999 }, Seats { width: 2, aisle: 1_000_000 }),
    (
      Seats { width: 500, aisle: 1500, staggered: true },
      Seats { width: 500, aisle: 1501, staggered: true },
    ),
  )
  sample = studio().set("people.shoulder_height", 1000)
  expect refusal_of(sample.set("seats", fitting)) == "accepted"
  expect refusal_of(sample.set("seats", too_wide)) == "rows are too narrow for their seats"
}

test "all the rows together may hold 10,000 seats" {
  too_many = "too many seats: the limit is 10,000"
  thin_seats = studio().set("seats.width", 1)
  expect refusal_of(thin_seats.set("seats.aisle", 750)) == "accepted"
  expect refusal_of(thin_seats.set("seats.aisle", 749)) == too_many

  // Rows of 3 and 2 seats in turn make 10,000 in 4,000 rows.
  (rows, answer) = each((4000, "accepted"), (4001, too_many))
  thin_rows = studio().with_staggered_seats(width: 1300).set("platforms.depth", 1)
  expect refusal_of(thin_rows.set("rows.count", rows)) == answer
}

test "a wrong field of the seats is named" {
  expect refusal_of(studio().set_json("seats", `{}`)).contains("width")
  expect refusal("seats.width", 0).starts_with(`"seats.width": `)

  seated = studio().set("seats.width", 500)
  expect refusal_of(seated.set("seats.aisle", -1)).starts_with(`"seats.aisle": `)
  expect refusal_of(seated.set("seats.stagger", true)).contains("stagger")
}

test "the school hall is refused with seats that it can't have" {
  staggered = school_hall(rows: 3).with_staggered_seats()
  expect staggered.set("seats.aisle", 1501).venue() fails Invalid {
    message: "rows are too narrow for their seats",
  }

  expect staggered.without("people.shoulder_height").venue() fails Invalid {
    message: "seats.staggered needs people.shoulder_height",
  }

  // The seven rows that would be kept hold only 9,331.
  expect school_hall(rows: 9).set("seats.width", 3).venue() fails Invalid {
    message: "too many seats: the limit is 10,000",
  }
}

test "there are from 0 to 100 spares, and none by default" {
  spares = each(0, 1, 100)
  expect studio().set("platforms.spares", spares).venue().platforms.spares == spares
  expect studio().venue().platforms.spares == 0
}

test "any other spares are refused by name" {
  spares = each("-1", "101", "1.5", `"2"`, "null", "true", "[1]", "99999999999999999999", "1e400")
  sample = studio().set_json("platforms.spares", spares)
  expect refusal_of(sample).starts_with(`"platforms.spares": `)
}

// Whatever is accepted can be planned, reported and drawn.

// Makes all the outputs, unless the venue is refused. Returns whether it was accepted.
fn is_planned(source: [u8]) -> Bool {
  plan = Plan(parse(source) catch _ { return false })
  expect report.text(plan).count(" is removed: ") == plan.rows.size - plan.kept_count()
  expect section.draw(plan).count("class='sightline'") == plan.kept_count()
  expect masking.draw(plan.venue).count("class='picture'") == plan.venue.pictures.size
  from_above = seating.draw(plan)
  expect from_above.count("class='removed-row'") == plan.rows.size - plan.kept_count()
  expect from_above.count("class='seat'") == plan.seat_count()
  true
}

test "a damaged file is planned or refused" (position: u16, new_byte: u8?, has_seats: Bool) {
  sample = if has_seats { studio().with_staggered_seats(aisle: 900) } else { studio() }
  var source = sample.file().into_bytes()
  index = Int(position) % source.size
  if new_byte is some(byte) { source[index] = byte } else { source.truncate(index) }
  _ = is_planned(source)
}

test "lengths at the ends of their range are planned and drawn" {
  depth = each(1, 333_333)
  first = each(1, 1_000_000 - 3 * depth)
  screen = each(1, 1_000_000)
  bottom = each(0, 1_000_000 - screen)
  (eye, head) = each((1, 1), (1, 500_000), (1_000_000, 1_000_000))
  (throw, lens) = (each(1, 1_000_000), each(0, 1_000_000))
  (length, drop) = each((0, 0), (1, 0), (1_000_000, lens))
  seats = each("null", `{"width": 1000000}`, `{"width": 1, "aisle": 499999, "staggered": true}`)
  source = """
    \{
      "room": \{"length": 1000000, "width": 1000000, "height": 1000000},
      "screen": \{"width": {screen}, "height": {screen}, "bottom": {bottom}},
      "projector": \{"distance": {throw}, "height": {lens}, "length": {length}, "drop": {drop}},
      "people": \{"eye_height": {eye}, "head_height": {head}, "shoulder_height": 0, "headroom": {head}},
      "seats": {seats},
      "pictures": [\{"name": "Square", "shape": "1000000:1000000"}],
      "rows": \{"first": {first}, "depth": {depth}, "width": 1000000, "count": 3},
      "platforms": \{"width": 1, "depth": 1, "stock": [
        \{"height": 500000, "count": 1000000000000000},
        \{"height": 1000000, "count": 1000000000000000}
      ]}
    }
    """
  expect is_planned(source)
}
