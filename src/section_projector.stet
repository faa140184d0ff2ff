// The projector as the section shows it. One that has a body is drawn to scale, with a dot for its
// lens. Any other is a symbol that isn't to scale.
import markup
import ./sheet { Area, View }
import ./venue { Projector, Venue }

// The symbol is a barrel that starts at the lens, and a case behind it. These are in pixels.
const barrel_length = 6
const barrel_height = 8
const case_length = 20
const case_height = 16

// This is in millimetres.
type Body { front: Int, back: Int, bottom: Int, top: Int }

// Its top isn't known, so it's drawn up to the lens. It stops at the back wall.
fn Body.of(venue: Venue) -> Body? {
  projector = venue.projector
  if not projector.has_body() { return none }

  Body {
    front: projector.distance,
    back: min(projector.distance + projector.length, venue.room.length),
    bottom: projector.underside(),
    top: projector.height,
  }
}

// Unlike a rect, a polygon still shows as a line if there's no drop, or the lens is at the back
// wall.
pub fn body(venue: Venue) -> Html? {
  Body { front, back, bottom, top } = try Body.of(venue)
  "<polygon class='projector-body' points='{front},{bottom} {back},{bottom} {back},{top} {front},{top}'/>\n"
}

pub fn symbol(view: View, projector: Projector) -> Html {
  if projector.has_body() { return view.lens(projector.distance, projector.height) }

  (x, y) = (view.x(projector.distance), view.y(projector.height))
  step = (case_height - barrel_height) / 2
  over = "v{-barrel_height / 2}h{barrel_length}v{-step}h{case_length}"
  under = "v{case_height}h{-case_length}v{-step}h{-barrel_length}"
  "<path class='projector' d='M{x} {y}{over}{under}z'/>\n"
}

// The parts of the sheet that the body and the symbol cover.
pub fn areas(view: View, venue: Venue) -> List<Area> {
  var covered: List<Area> = [symbol_area(view, venue.projector)]
  if Body.of(venue) is some(Body { front, back, bottom, top }) {
    covered.push(Area {
      left: view.x(front),
      top: view.y(top),
      right: view.x(back),
      bottom: view.y(bottom),
    })
  }

  covered
}

pub fn symbol_area(view: View, projector: Projector) -> Area {
  if projector.has_body() { return view.lens_area(projector.distance, projector.height) }

  (x, y) = (view.x(projector.distance), view.y(projector.height))
  Area {
    left: x,
    top: y - case_height / 2,
    right: x + barrel_length + case_length,
    bottom: y + case_height / 2,
  }
}
