// Draws the screen from the seats, once for each picture shape.
import markup
import unicode
import ./pictures { Picture, Screen, Shape }
import ./sheet { Span, View, line, line_height, margin, rect, text }
import ./text_width
import ./venue { Venue }

const columns = 2

// These are in pixels. A panel has the screen, with room around it for its words and dimensions.
const max_screen_width = 480.0
const max_screen_height = 320.0
const usual_panel_width = 590
const above_screen = 70
const below_screen = 93

pub fn draw(venue: Venue) -> Text {
  screen = venue.screen
  scale = min(max_screen_width / F64(screen.width), max_screen_height / F64(screen.height))
  panel_height = above_screen + sheet.pixels(screen.height, scale) + below_screen
  widths =
    venue.pictures.map(picture => text_width.of_name(heading(picture.shape), sheet.font_size))
  panel_width = max(usual_panel_width, widths.max() else never)

  var body = List<Html>()
  for index, picture in venue.pictures {
    left = margin + index % columns * panel_width
    base = sheet.header_height + (index / columns + 1) * panel_height - below_screen
    body += panel(View { left, base, scale }, screen, picture)
  }

  sheet.document(
    "{venue.name}: screen masking",
    [
      "The screen is {screen.width} x {screen.height}, and {screen.bottom} above the floor. Masking is black. All lengths are in mm.",
    ],
    margin + columns * panel_width,
    sheet.header_height + venue.pictures.size.ceil_div(columns) * panel_height + line_height,
    body,
  )
}

fn panel(view: View, screen: Screen, picture: Picture) -> List<Html> {
  Picture { shape, width, height, masking, .. } = picture
  subtitles = picture.subtitle_line - screen.bottom
  [
    text("strong", view.left, view.y(screen.height) - 44, heading(shape)),
    view.to_scale([
      rect("masking", 0, 0, screen.width, screen.height),
      rect("picture", masking.left, masking.bottom, width, height),
      line("subtitle-line", masking.left, subtitles, masking.left + width, subtitles),
    ]),
    text(
      "middle",
      view.x(screen.width / 2),
      subtitles_baseline(view, screen, picture),
      "Subtitles",
    ),
    view.dimensions_across(screen.height, -16, [
      Span(masking.left),
      Span(width),
      Span(masking.right),
    ]),
    view.dimensions_up(screen.width, 28, [Span(masking.bottom), Span(height), Span(masking.top)]),
    // A line is left empty, since the label of thin masking hangs below the screen.
    text("", view.left, view.base + 2 * line_height, instruction(picture)),
    text(
      "quiet",
      view.left,
      view.base + 3 * line_height,
      "Above the floor: picture {picture.bottom} to {picture.top()}, subtitles from {picture.subtitle_line}.",
    ),
  ]
}

fn heading(shape: Shape) -> Text { "{unicode.truncate(shape.name, 48)} ({shape.ratio.label()})" }

// The word goes above its line, unless it would leave the picture and be lost on the masking.
fn subtitles_baseline(view: View, screen: Screen, picture: Picture) -> Int {
  y = view.y(picture.subtitle_line - screen.bottom)
  room_above = y - view.y(picture.top() - screen.bottom)
  if room_above > sheet.font_size { y - 3 } else { y + sheet.font_size }
}

fn instruction(picture: Picture) -> Text {
  masking = picture.masking
  edges = [
    ("left", masking.left),
    ("right", masking.right),
    ("top", masking.top),
    ("bottom", masking.bottom),
  ]
  covered = edges.filter(((_, size)) => size > 0).map(((edge, size)) => "{size} at the {edge}")
  if covered.is_empty() { "No masking is needed." } else { "Mask {covered.join(" and ")}." }
}
