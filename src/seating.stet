// The seating drawing, which shows the room from above with the screen at the top. An object's x is
// from the left wall, and its y is from the back wall.
import markup
import ./plan { Plan }
import ./report
import ./rows { Row }
import ./sheet { Area, Span, View, line, line_height, margin, rect, text }
import ./text_width
import ./venue { Venue }

const style: Html = embed "seating_style.html"

// These are in pixels.
const usual_width = 800
const usual_length = 1200.0
const room_left = 220
const first_offset = 40
const offset_spacing = 30
const label_spacing = 15
const digit_height = 8

// A row with numbered seats is deep enough for a number to move clear of the lens within it.
const min_numbered_depth = 36

// A chain's labels may run past a corner of the room. These keep the lengths' labels clear of the
// captions, and of the widths' labels even if the room is narrow.
const above_room = 110
const beside_room = 20
const min_room_width = 180

// A drawing grows past its usual size if its labels need that. A large room's stays within
// `max_room_pixels`, so that it can still be viewed, and does without the labels that don't fit.
const large_room_mm = 30_000
const max_room_pixels = 8000

// A plan may have a trillion tiny platforms. Past this many, they're a pattern's tiles.
const max_separate_platforms = 100_000

pub fn draw(plan: Plan) -> Text {
  venue = plan.venue
  view = view_of(plan)
  var body: List<Html> = [style]
  body += view.walls(venue.room.width, venue.room.length)
  is_tiled = plan.platforms_under_rows() > max_separate_platforms
  if is_tiled { body.push(platform_pattern(view, venue)) }
  body += [view.to_scale(objects(plan, is_tiled)), lens_dot(view, venue)]
  body += row_labels(view, plan)
  body += seats_of(plan).flat_map(seat => seat.label(view, venue))
  to_first_seats = seat_dimensions(view, plan)
  body += dimensions(view, venue) + to_first_seats

  var bottom = view.base + offset(to_first_seats.size + 1)
  if report.rail_warning(plan) is some(warning) {
    bottom += line_height
    body.push(text("alert", margin, bottom, warning))
  }

  for note in notes(plan) {
    bottom += line_height
    body.push(text("quiet", margin, bottom, note))
  }

  sheet.document(
    "{venue.name}: seating",
    report.summary(plan),
    max(view.x(venue.room.width), room_left + usual_width) + beside_room + offset(2) + margin,
    bottom + margin,
    body,
  )
}

fn view_of(plan: Plan) -> View {
  Venue { room, row_layout, .. } = plan.venue
  var scale = min(F64(usual_width) / F64(room.width), usual_length / F64(room.length))

  // The extra pixel allows for rounding.
  var for_labels: List<F64> = [F64(label_spacing + 1) / F64(row_layout.depth)]
  if plan.venue.seat_layout is some(layout) {
    for_labels.push(scale_for_number(plan.venue, layout.seats.width, layout.per_full_row))
  }

  longest = max(room.length, room.width)
  for wanted in for_labels {
    if longest <= large_room_mm or sheet.pixels(longest, wanted) <= max_room_pixels {
      scale = max(scale, wanted)
    }
  }

  top = sheet.header_bottom(report.summary(plan)) + above_room
  View { left: room_left, base: top + sheet.pixels(room.length, scale), scale }
}

// The least scale at which this number can be read on its seat.
fn scale_for_number(venue: Venue, seat_width: Int, number: Int) -> F64 {
  max(
    F64(text_width.of_seat_number(number)) / F64(seat_width),
    F64(min_numbered_depth) / F64(venue.row_layout.depth),
  )
}

fn from_back(venue: Venue, distance: Int) -> Int { venue.room.length - distance }

// Where something of this width starts, if it's centered across the room.
fn left_of(venue: Venue, width: Int) -> Int { (venue.room.width - width) / 2 }

fn objects(plan: Plan, is_tiled: Bool) -> List<Html> {
  venue = plan.venue
  Venue { room, screen, .. } = venue
  var parts: List<Html> = [line("center-line", room.width / 2, 0, room.width / 2, room.length)]

  // These go first, so that a kept row's edge is drawn over a dashed one.
  for row in plan.rows {
    if not row.is_kept() { parts.push(outline("removed-row", venue, row)) }
  }

  for row in plan.rows {
    match row.height() {
      some(0) => parts.push(outline("floor-row", venue, row))
      some(_) if is_tiled => parts.push(outline("tiled-row", venue, row))
      some(_) => parts += separate_platforms(venue, row)
      none => {}
    }
  }

  parts += seats_of(plan).map(seat => rect("seat", seat.x, seat.y, seat.width, seat.depth))
  left = left_of(venue, screen.width)
  parts + [line("screen", left, room.length, left + screen.width, room.length)]
}

fn back_left_corner(venue: Venue, row_number: Int) -> (Int, Int) {
  (left_of(venue, venue.row_width()), from_back(venue, venue.row_layout.back_of(row_number)))
}

fn outline(class: Str, venue: Venue, row: Row) -> Html {
  (x, y) = back_left_corner(venue, row.number)
  rect(class, x, y, venue.row_width(), venue.row_layout.depth)
}

fn separate_platforms(venue: Venue, row: Row) -> List<Html> {
  (x, y) = back_left_corner(venue, row.number)
  (width, depth) = (venue.platforms.width, venue.platforms.depth)
  var parts = List<Html>()
  for along in 0..venue.row_layout.platforms_deep {
    for across in 0..venue.row_layout.platforms_across {
      parts.push(rect("platform", x + across * width, y + along * depth, width, depth))
    }
  }

  parts
}

fn platform_pattern(view: View, venue: Venue) -> Html {
  (x, y) = back_left_corner(venue, 1)
  (width, depth) = (venue.platforms.width, venue.platforms.depth)
  """
    <pattern id='platforms' patternUnits='userSpaceOnUse' x='{x}' y='{y}' width='{width}' height='{depth}' stroke-width='{1.0 / view.scale}'>
    {rect("platform", 0, 0, width, depth)}</pattern>

    """
}

// Its x and y are those of its back left corner.
type Seat { number: Int, x: Int, y: Int, width: Int, depth: Int }

// A seat's depth isn't given. It's drawn square, unless that would hide too much of its row.
fn seats_of(plan: Plan) -> List<Seat> {
  layout = plan.venue.seat_layout else return []
  (width, row_depth) = (layout.seats.width, plan.venue.row_layout.depth)
  depth = min(width, (3 * row_depth).ceil_div(5))
  var placed = List<Seat>()
  for row in plan.rows {
    (x, y) = back_left_corner(plan.venue, row.number)
    for index, edge in plan.seat_edges(row) {
      placed.push(Seat {
        number: index + 1,
        x: x + edge,
        y: y + (row_depth - depth) / 2,
        width,
        depth,
      })
    }
  }

  placed
}

fn Seat.label(self, view: View, venue: Venue) -> List<Html> {
  if view.scale < scale_for_number(venue, @width, @number) { return [] }

  x = (view.x(@x) + view.x(@x + @width)) / 2
  top = middle_of(view, @y, @depth) - digit_height / 2
  reach = text_width.of_seat_number(@number) / 2
  usual = Area { left: x - reach, top, right: x + reach, bottom: top + digit_height }
  lens = view.lens_area(venue.room.width / 2, from_back(venue, venue.projector.distance))
  if not usual.overlaps(lens) { return [text("seat-number", x, usual.bottom, "{@number}")] }

  // Clear of the lens, it may be on the seat's edge, so it gets a patch of white to stand on.
  baseline = if top < lens.top { lens.top - 2 } else { lens.bottom + 2 + digit_height }
  [
    rect("paper", usual.left + 1, baseline - digit_height - 1, 2 * reach - 2, digit_height + 3),
    text("seat-number", x, baseline, "{@number}"),
  ]
}

// Halfway along an object's depth, in pixels down the sheet.
fn middle_of(view: View, back: Int, depth: Int) -> Int { (view.y(back) + view.y(back + depth)) / 2 }

fn lens_dot(view: View, venue: Venue) -> Html {
  view.lens(venue.room.width / 2, from_back(venue, venue.projector.distance))
}

// They're outside the wall, since the rows may reach it, with a thin line to each row.
fn row_labels(view: View, plan: Plan) -> List<Html> {
  venue = plan.venue
  var parts = List<Html>(), clear_from = 0
  for row in plan.rows {
    (row_end, back) = back_left_corner(venue, row.number)
    y = middle_of(view, back, venue.row_layout.depth)
    if y < clear_from { continue }
    clear_from = y + label_spacing
    class = if row.is_kept() { "row-label end" } else { "row-label end alert" }
    words = "Row {row.number}: {report.height_label(row)}"
    parts.push(text(class, view.left - 22, y + digit_height / 2, words))
    parts.push(line("rule", view.left - 18, y, view.x(row_end), y))
  }

  parts
}

fn dimensions(view: View, venue: Venue) -> List<Html> {
  Venue { room, screen, projector, row_layout, .. } = venue
  rows = Span.of_rows(row_layout.count, row_layout.depth)
  behind = room.length - row_layout.first - rows.length
  throw = Span(projector.distance, "Throw")
  beside = beside_room + max(0, min_room_width - sheet.pixels(room.width, view.scale))
  [
    view.dimensions_across(room.length, -52, [Span(room.width, "Room")]),
    view.dimensions_across(room.length, -24, centered(venue, Span(screen.width, "Screen"))),
    view.dimensions_up(room.width, beside + offset(0), [
      Span(behind),
      rows,
      Span(row_layout.first),
    ]),
    view.dimensions_up(
      room.width,
      beside + offset(1),
      [throw],
      start: from_back(venue, throw.length),
    ),
    view.dimensions_up(room.width, beside + offset(2), [Span(room.length, "Room")]),
    view.dimensions_across(0, offset(0), centered(venue, Span(venue.row_width(), "Rows"))),
  ]
}

// These go below the rows' width, with thin lines that lead to the back of the kept rows.
fn seat_dimensions(view: View, plan: Plan) -> List<Html> {
  layout = plan.venue.seat_layout else return []
  rearmost = plan.rows.last_where(row => row.is_kept())?.number else plan.rows.size
  (row_end, back) = back_left_corner(plan.venue, rearmost)
  to_wall = view.base - view.y(back)
  kinds: List<(Int, Str)> = if layout.seats.staggered {
    [(1, "Odd rows"), (2, "Even rows")]
  } else {
    [(1, "Each row")]
  }

  kinds.map(((row_number, name)) => {
    span = Span {
      length: layout.edges_in(row_number)[0],
      prefix: "{name}: end to seat 1 =",
      shows_zero: true,
      has_label_in_front: true,
    }

    view.dimensions_across(back, to_wall + offset(row_number), [span], start: row_end)
  })
}

// The span, and the gaps between it and the side walls.
fn centered(venue: Venue, span: Span) -> List<Span> {
  left = left_of(venue, span.length)
  [Span(left), span, Span(venue.room.width - left - span.length)]
}

// Dimensions go side by side, outside a wall.
fn offset(index: Int) -> Int { first_offset + index * offset_spacing }

fn notes(plan: Plan) -> List<Text> {
  var sentences: List<Text> = [
    "The room is seen from above, with the screen at the top. The black dot is the lens.",
    "A row's label gives its height. Each brown rectangle is one platform.",
  ]
  if plan.kept_count() < plan.rows.size { sentences.push("A dashed outline is a removed row.") }
  if plan.venue.has_seats() {
    sentences.push("Seats are numbered in each row from 1, at the left as you face the screen.")
  }

  sentences
}
