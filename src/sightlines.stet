// Finds the kept rows whose view the organizer has to check on the spot. It changes no row.
import ./geometry { Line, is_highest_at_an_end, passes_over, passes_under }
import ./pictures { Level }
import ./plan { Plan }
import ./rows { Row, only_last_heads_hide }
import ./venue { Venue }

// The number of the first row that has any of its depth behind the lens.
pub fn first_past_lens(plan: Plan) -> Int? {
  Venue { row_layout, projector, .. } = plan.venue
  first = try plan.rows.first_where(
    row => row.is_kept() and row_layout.back_of(row.number) > projector.distance
  )
  first.number
}

// The numbers of the rows that have a sightline below the top of a head in front.
pub fn between_heads(plan: Plan) -> List<Int> {
  claim never panics
  claim result == plan.rows.filter(row => is_below_a_head(plan, row)).map(row => row.number)

  // Seats that are directly behind one another have no gap to look through.
  claim plan.venue.is_staggered() or result.is_empty()

  lowest = plan.venue.lowest_subtitles().subtitle_line
  plan.rows.filter(row => looks_between_heads(plan, row, lowest)).map(row => row.number)
}

// A kept row already sees over every head but those of the row numbered just before it.
fn looks_between_heads(plan: Plan, row: Row, subtitles: Level) -> Bool {
  proved require 1 <= row.number <= plan.rows.size and plan.rows[row.number - 1] == row
  proved require subtitles == plan.venue.lowest_subtitles().subtitle_line
  claim result == is_below_a_head(plan, row)
  claim if result { plan.venue.is_staggered() }

  line = sightline(plan.venue, row, subtitles) else return false
  proof only_last_heads_hide(plan.venue, plan.rows[..row.number - 1], row)
  before = plan.rows.get(row.number - 2) else return false
  theirs = before.height() else return false
  line.highest_below(before.distance) < theirs + plan.venue.people.head_height
}

// The numbers of the rows that have a sightline above the projector's underside. Its top and its
// width aren't known, so they may be able to see over it or round it.
pub fn through_projector(plan: Plan) -> List<Int> {
  claim never panics
  claim result
    == plan.rows.filter(row => is_above_underside(plan.venue, row)).map(row => row.number)

  // Nobody is seated behind a projector's stand without a warning.
  claim if plan.venue.projector.drop == plan.venue.projector.height {
    every row in plan.rows {
      if row.is_kept() and row.distance > plan.venue.projector.distance { result.has(row.number) }
    }
  }

  highest = plan.venue.highest_subtitle_line()
  plan.rows.filter(row => looks_through_projector(plan.venue, row, highest)).map(row => row.number)
}

// A sightline ends at the eyes. It's straight, so of the part that passes the body, one end is
// highest.
fn looks_through_projector(venue: Venue, row: Row, subtitles: Level) -> Bool {
  proved require subtitles == venue.highest_subtitle_line()
  claim result == is_above_underside(venue, row)

  projector = venue.projector
  if row.distance <= projector.distance { return false }

  line = sightline(venue, row, subtitles) else return false
  back = min(projector.distance + projector.length, row.distance)
  proof is_highest_at_an_end(line, projector.distance, back, projector.underside())
  max(line.lowest_above(projector.distance), line.lowest_above(back)) > projector.underside()
}

// A removed row has none.
fn sightline(venue: Venue, row: Row, subtitles: Level) -> Line? {
  height = try row.height()
  Line { on_screen: subtitles, distance: row.distance, height: height + venue.people.eye_height }
}

// Whether the row is kept, and its sightline to any picture is below any head in front.
spec fn is_below_a_head(plan: Plan, row: Row) -> Bool {
  height = row.height() else return false
  eyes = height + plan.venue.people.eye_height
  head = plan.venue.people.head_height
  any picture in plan.venue.pictures {
    any other in plan.rows {
      other.number < row.number
        and other.height() is some(theirs)
        and not passes_over(
          picture.subtitle_line,
          row.distance,
          eyes,
          other.distance,
          theirs + head,
        )
    }
  }
}

// Whether the row is kept and behind the lens, and its sightline to any picture is above the
// underside at any millimetre along the body.
spec fn is_above_underside(venue: Venue, row: Row) -> Bool {
  height = row.height() else return false
  eyes = height + venue.people.eye_height
  projector = venue.projector
  row.distance > projector.distance and any picture in venue.pictures {
    any distance in projector.distance..=projector.distance + projector.length {
      distance <= row.distance
        and not passes_under(
          picture.subtitle_line,
          row.distance,
          eyes,
          distance,
          projector.height - projector.drop,
        )
    }
  }
}
