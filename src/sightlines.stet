// Finds the kept rows whose view the organizer has to check on the spot. It changes no row.
import ./geometry { Line }
import ./pictures { Level }
import ./plan { Plan }
import ./rows { Row }
import ./venue { Venue }

// The numbers of the rows that have a sightline below the top of a head in front.
pub fn between_heads(plan: Plan) -> List<Int> {
  lowest = plan.venue.lowest_subtitles().subtitle_line
  plan.rows.filter(row => looks_between_heads(plan, row, lowest)).map(row => row.number)
}

// A kept row already sees over every head but those of the row numbered just before it.
fn looks_between_heads(plan: Plan, row: Row, subtitles: Level) -> Bool {
  line = sightline(plan.venue, row, subtitles) else return false
  before = plan.rows.get(row.number - 2) else return false
  theirs = before.height() else return false
  line.highest_below(before.distance) < theirs + plan.venue.people.head_height
}

// The numbers of the rows that have a sightline above the projector's underside. Its top and its
// width aren't known, so they may be able to see over it or round it.
pub fn through_projector(plan: Plan) -> List<Int> {
  highest = plan.venue.highest_subtitle_line()
  plan.rows.filter(row => looks_through_projector(plan.venue, row, highest)).map(row => row.number)
}

// A sightline ends at the eyes. It's straight, so of the part that passes the body, one end is
// highest.
fn looks_through_projector(venue: Venue, row: Row, subtitles: Level) -> Bool {
  lens = venue.projector
  if row.distance <= lens.distance { return false }

  line = sightline(venue, row, subtitles) else return false
  back = min(lens.distance + lens.length, row.distance)
  max(line.lowest_above(lens.distance), line.lowest_above(back)) > lens.underside()
}

// A removed row has none.
fn sightline(venue: Venue, row: Row, subtitles: Level) -> Line? {
  height = try row.height()
  Line { on_screen: subtitles, distance: row.distance, height: height + venue.people.eye_height }
}
