// Why the code's shortcuts give the answers that row_rules.stet asks for. These are steps of the
// proofs, and promise nothing more. None of this runs.
part of rows

spec fn is_over_last(venue: Venue, rows: [Row], above_platform: Int, sightline: Line?) -> Bool {
  last = rows.last() else return sightline is none
  theirs = last.height() else return sightline is none
  sightline is some(line)
    and line.on_screen == venue.lowest_subtitles().subtitle_line
    and line.distance == last.distance
    and line.height == theirs + above_platform
}

spec fn sees_over(venue: Venue, sightline: Line?, distance: Int, height: Int) -> Bool {
  line = sightline else return true
  passes_over(
    line.on_screen,
    distance,
    height + venue.people.eye_height,
    line.distance,
    line.height,
  )
}

// A row has its view exactly if it sees the lowest subtitles over the row directly ahead, and over
// the tally's head.
proof fn two_lines_decide_view(
  venue: Venue,
  ahead: [Row],
  tally: Tally,
  directly_ahead: Line?,
  distance: PositiveLength,
  height: Size,
) {
  require every row in ahead { row.distance < distance }
  require has_true_head(venue, ahead, tally)
  require is_over_last(venue, ahead, height_in_the_way(venue, rows_apart: 1), directly_ahead)
  claim sees_subtitles(venue, ahead, distance, height)
    == (sees_over(venue, directly_ahead, distance, height)
      and sees_over(venue, tally.highest_head, distance, height))

  lowest = venue.lowest_subtitles().subtitle_line
  prove sees_subtitles(venue, ahead, distance, height)
    == sees_level(venue, ahead, distance, height, lowest)
  if tally.highest_head is some(head) and sees_over(venue, head, distance, height) {
    passes_over_all_below(
      lowest,
      distance,
      height + venue.people.eye_height,
      head.distance,
      head.height,
    )
  }
}

// A head can be above one of a kept row's sightlines only if seats are staggered and it's in the
// row just before. It's then above the lowest sightline too.
pub proof fn only_last_heads_hide(venue: Venue, ahead: [Row], row: Row) {
  require row.is_kept() and follows_rules(venue, ahead, row)
  require every other in ahead { other.distance < row.distance }
  claim every picture in venue.pictures {
    every i, other in ahead {
      if other.height() is some(theirs) {
        eyes = judged_height(row) + venue.people.eye_height
        head = theirs + venue.people.head_height
        lowest = venue.lowest_subtitles().subtitle_line
        passes_over(picture.subtitle_line, row.distance, eyes, other.distance, head)
          or (venue.is_staggered()
            and i == ahead.size - 1
            and not passes_over(lowest, row.distance, eyes, other.distance, head))
      }
    }
  }
}

// Heads clear every beam all along a row exactly if they clear the lowest one at both of its ends.
proof fn ends_decide_beam(venue: Venue, bottom: Int, front: Int, back: Int, height: Int) {
  require 0 < front < venue.projector.distance
  require back == min(front + venue.row_layout.depth, venue.projector.distance)
  require any picture in venue.pictures { picture.bottom == bottom }
  require every picture in venue.pictures { picture.bottom >= bottom }
  claim clears_beam(venue, front, height)
    == (is_under_beam(venue, bottom, front, height) and is_under_beam(venue, bottom, back, height))
}

// If a row just fits the room, it fits at every lower height and at no higher one.
proof fn fits_up_to(venue: Venue, index: Int, highest: Int) {
  require index >= 0
  require fits_room(venue, index, highest) and not fits_room(venue, index, highest + 1)
  claim every height: Int { fits_room(venue, index, height) == (height <= highest) }
}

// A row that's built on an available height leaves the plan within the stock.
proof fn stays_within_stock(venue: Venue, ahead: [Row], row: Row) {
  require is_within_stock(venue, ahead)
  require if row.height() is some(height) { is_available(venue, ahead, height) }
  claim is_within_stock(venue, ahead + [row])
}
