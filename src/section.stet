// Draws the room from the side, with the screen on the left.
import markup
import ./plan { Plan }
import ./report
import ./rows { Row }
import ./schedule { Schedule }
import ./section_projector
import ./sheet { Area, Span, View, line, margin, rect, text }
import ./venue { Venue }

// These are in pixels. The room grows past its usual size if its rows need that for their labels.
const usual_width = 1200
const usual_height = 640.0
const min_row_width = 58.0
const room_left = 150
const above_room = 72
const below_room = 56
const room_offset = -52
const throw_offset = -24

// Heights are dimensioned side by side behind the back wall.
const first_height_offset = 48
const height_spacing = 30
const after_heights = 32

// Words that are this near to the screen could cover the subtitles' label.
const clear_of_subtitles = 71

pub fn draw(plan: Plan) -> Text {
  venue = plan.venue
  view = view_of(plan)
  schedule = Schedule(view, plan, view.base + below_room)
  body = view.walls(venue.room.length, venue.room.height)
    + [view.to_scale(objects(plan))]
    + symbols(view, venue)
    + dimensions(view, plan)
    + schedule.parts
  room_right = height_offset(heights_behind(venue).size - 1) + after_heights
  width = max(view.x(venue.room.length), room_left + usual_width) + room_right
  sheet.document(
    "{venue.name}: sightline section",
    report.summary(plan),
    max(width, schedule.right + margin),
    schedule.bottom + margin,
    body,
  )
}

fn view_of(plan: Plan) -> View {
  Venue { room, row_layout, .. } = plan.venue
  to_fit = min(F64(usual_width) / F64(room.length), usual_height / F64(room.height))
  scale = max(to_fit, min_row_width / F64(row_layout.depth))
  View {
    left: room_left,
    base: sheet.header_bottom(report.summary(plan)) + above_room + sheet.pixels(room.height, scale),
    scale,
  }
}

fn objects(plan: Plan) -> List<Html> {
  venue = plan.venue
  var parts: List<Html> = [beam(venue)], sightlines = List<Html>()
  if section_projector.body(venue) is some(body) { parts.push(body) }
  subtitle_line = venue.lowest_subtitles().subtitle_line
  for row in plan.rows {
    height = row.height() else {
      if removed_row(venue, row) is some(outline) { parts.push(outline) }
      continue
    }

    if height > 0 {
      parts.push(
        rect("platform", venue.row_layout.front_of(row.number), 0, venue.row_layout.depth, height)
      )
    }

    parts.push(person("person", venue, row.distance, height))
    sightlines.push(
      line("sightline", 0, subtitle_line, row.distance, height + venue.people.eye_height)
    )
  }

  parts + sightlines + [line("screen", 0, venue.screen.bottom, 0, venue.screen.top())]
}

// The beam of the tallest picture, which contains the others.
fn beam(venue: Venue) -> Html {
  top = venue.pictures.map(picture => picture.top()).max() else never
  projector = venue.projector
  "<polygon class='beam' points='0,{venue.beam_bottom()} {projector.distance},{projector.height} 0,{top}'/>\n"
}

// Shows where a removed row's people would have sat, unless that's through the ceiling.
fn removed_row(venue: Venue, row: Row) -> Html? {
  level = row.platform else row.needed
  if level + venue.people.head_height > venue.room.height { return none }
  person("removed", venue, row.distance, level)
}

// The figure's own size, from which it's scaled to the head height and narrowed to fit its row.
const figure_height = 1270.0
const figure_depth = 1000.0

fn person(class: Str, venue: Venue, distance: Int, level: Int) -> Html {
  tall = F64(venue.people.head_height) / figure_height
  wide = min(tall, F64(venue.row_layout.depth) / figure_depth)
  """
    <g class='{class}' transform='translate({distance} {level}) scale({wide} {tall})'>
    <path class='chair' d='M-200 0V430H230V0M230 430L275 880'/>
    <path d='M-40 990Q60 1070 170 990L205 530Q205 450 120 450H-250L-280 0H-470V45L-385 90L-390 510Q-390 590-310 595L-50 625Q-90 840-40 990Z'/>
    <ellipse cx='20' cy='1155' rx='100' ry='115'/>
    </g>

    """
}

// The projector and the subtitles' mark, whose sizes aren't to scale.
fn symbols(view: View, venue: Venue) -> List<Html> {
  subtitles = view.y(venue.lowest_subtitles().subtitle_line)

  // The label goes above the mark, unless the projector is there.
  above = Area {
    left: view.left + 10,
    top: subtitles - 22,
    right: view.left + 66,
    bottom: subtitles - 12,
  }

  baseline = if above.overlaps(section_projector.symbol_area(view, venue.projector)) {
    subtitles + 21
  } else {
    above.bottom
  }

  [
    section_projector.symbol(view, venue.projector),
    "<circle class='subtitle-mark' cx='{view.left}' cy='{subtitles}' r='4'/>\n",
    text("sight", above.left, baseline, "Subtitles"),
  ]
}

fn dimensions(view: View, plan: Plan) -> List<Html> {
  Venue { room, screen, row_layout, .. } = plan.venue
  rows = Span.of_rows(row_layout.count, row_layout.depth)
  behind = room.length - row_layout.first - rows.length
  var parts = lengths_above(plan.venue)
    .map(((offset, span)) => view.dimensions_across(room.height, offset, [span]))
  parts += [
    view.dimensions_across(0, 38, [Span(row_layout.first), rows, Span(behind)]),
    view.dimensions_up(0, -28, [Span(plan.venue.lowest_subtitles().subtitle_line, "Subtitles")]),
    view.dimensions_up(0, -60, [Span(screen.bottom), Span(screen.height, "Screen")]),
  ]
  for index, height in heights_behind(plan.venue) {
    parts.push(view.dimensions_up(room.length, height_offset(index), [height]))
  }

  if headroom_dimension(view, plan) is some(dimension) { parts.push(dimension) }
  parts
}

// Each has its offset from the ceiling.
fn lengths_above(venue: Venue) -> List<(Int, Span)> {
  [
    (room_offset, Span(venue.room.length, "Room")),
    (throw_offset, Span(venue.projector.distance, "Throw")),
  ]
}

fn heights_behind(venue: Venue) -> List<Span> {
  projector = venue.projector
  var heights: List<Span> = [Span(projector.height, "Lens"), Span(venue.room.height, "Ceiling")]
  if projector.has_body() {
    heights.insert(0, Span { length: projector.underside(), prefix: "Underside", shows_zero: true })
  }

  heights
}

fn height_offset(index: Int) -> Int { first_height_offset + index * height_spacing }

// It's for the kept row with the least headroom, or the rearmost if several tie.
fn headroom_dimension(view: View, plan: Plan) -> Html? {
  kept = plan.rows.filter(row => row.is_kept())
  tightest = try kept.min_by(row => (row.headroom_margin, -row.number))
  height = tightest.height() else panic("a kept row has a height")
  headroom = Span(plan.venue.people.headroom + tightest.headroom_margin, "Headroom")
  back = plan.venue.row_layout.back_of(tightest.number)
  label = view.label_up(back, headroom, start: height)
  view.dimensions_up(back, clear_offset(view, plan, tightest, label), [headroom], start: height)
}

// How far right of the row's back edge a dimension has to go for its label to be clear. Among the
// kept rows it stays on an edge, where nobody sits, and it tries the row's own edges first.
fn clear_offset(view: View, plan: Plan, row: Row, label: Area) -> Int {
  row_layout = plan.venue.row_layout
  taken = obstacles(view, plan.venue)
  last_kept = plan.rows.last_where(other => other.is_kept()) else panic("the row itself is kept")
  var edges: List<Int> = [row.number, row.number - 1]
  for number in row.number + 1..=last_kept.number { edges.push(number) }

  back = view.x(row_layout.back_of(row.number))
  for number in edges {
    to_edge = view.x(row_layout.back_of(number)) - back
    if label.moved_right(to_edge).is_clear_of(taken) { return to_edge }
  }

  var offset = view.x(row_layout.back_of(last_kept.number)) - back
  while not label.moved_right(offset).is_clear_of(taken) { offset += 1 }
  offset
}

// What the headroom's label has to avoid. If it's longer than its span, it may reach the projector
// or go through the ceiling.
fn obstacles(view: View, venue: Venue) -> List<Area> {
  by_screen = Area { left: 0, top: 0, right: view.left + clear_of_subtitles, bottom: view.base }
  labels =
    lengths_above(venue).map(((offset, span)) => view.label_across(venue.room.height, offset, span))
  labels + [by_screen] + section_projector.areas(view, venue)
}
