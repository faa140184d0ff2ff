// The spec's rules for a row, in the terms that the claims in rows.stet use. None of this runs.
part of rows

// A row gets the lowest available height that has a view, and is kept exactly if that fits the
// room.
pub spec fn follows_rules(venue: Venue, ahead: [Row], row: Row) -> Bool {
  row.number == ahead.size + 1
    and row.distance == front_edge(venue, ahead.size) + venue.row_layout.depth / 2
    and (every height: Size {
      if is_usable(venue, ahead, row.distance, height) {
        row.platform is some(chosen) and chosen <= height
      }
    })
    and match row.platform {
      some(chosen) => is_usable(venue, ahead, row.distance, chosen)
        and row.is_kept() == fits_room(venue, ahead.size, chosen)
      none => not row.is_kept()
    }
}

// What the organizer is told about a row is true of the room, whether the row is kept or removed.
spec fn is_described_truly(venue: Venue, ahead: [Row], row: Row) -> Bool {
  has_true_need(venue, ahead, row)
    and has_true_margins(venue, ahead.size, row)
    and has_true_causes(venue, ahead, row)
    and has_true_lower_fit(venue, ahead, row)
}

// The needed height gives the view, as does any above it, and none below it does.
spec fn has_true_need(venue: Venue, ahead: [Row], row: Row) -> Bool {
  every height: Size {
    sees_subtitles(venue, ahead, row.distance, height) == (height >= row.needed)
  }
}

// Each margin is the furthest that the row could rise, or if it's negative, how far it has to drop.
spec fn has_true_margins(venue: Venue, index: Int, row: Row) -> Bool {
  front = front_edge(venue, index)
  level = judged_height(row)
  can_stand(venue, front, level + row.headroom_margin)
    and not can_stand(venue, front, level + row.headroom_margin + 1)
    and level + row.ceiling_margin + venue.people.headroom == venue.room.height
    and match row.beam_margin {
      some(margin) => clears_beam(venue, front, level + margin)
        and not clears_beam(venue, front, level + margin + 1)
      none => front >= venue.projector.distance
    }
}

// The beam, the headroom, the projector and the stock are each blamed exactly when they're at
// fault. A row with no fault is built on the platform that it was judged on. A row is under the
// projector if it would hit that were it raised to the ceiling.
spec fn has_true_causes(venue: Venue, ahead: [Row], row: Row) -> Bool {
  level = judged_height(row)
  front = front_edge(venue, ahead.size)
  in_beam = not clears_beam(venue, front, level)
  cramped = not can_stand(venue, front, level)
  sold_out = every height: Size { not is_usable(venue, ahead, row.distance, height) }
  row.breaks_beam() == in_beam
    and row.lacks_headroom() == cramped
    and row.blames_projector() == hits_projector(venue, front, level)
    and row.is_under_projector == hits_projector(venue, front, venue.room.height)
    and (row.platform is none) == sold_out
    and if in_beam or cramped { row.height() is none } else { row.height() == row.platform }
}

// A lower height is named exactly if one in the stock list would save the row. It's the lowest that
// would, and what's left of it is after the kept rows in front.
spec fn has_true_lower_fit(venue: Venue, ahead: [Row], row: Row) -> Bool {
  (every stock in venue.platforms.stock {
    if would_save(venue, ahead, row, stock.height) {
      row.lower_fit is some(fit) and fit.height <= stock.height
    }
  })
    and if row.lower_fit is some(fit) {
      would_save(venue, ahead, row, fit.height) and is_left_in_stock(venue, ahead, fit)
    }
}

spec fn would_save(venue: Venue, ahead: [Row], row: Row, height: Int) -> Bool {
  not row.is_kept()
    and row.platform is some(chosen)
    and height < chosen
    and sees_subtitles(venue, ahead, row.distance, height)
    and fits_room(venue, ahead.size, height)
}

spec fn is_left_in_stock(venue: Venue, ahead: [Row], fit: LowerFit) -> Bool {
  any stock in venue.platforms.stock {
    stock.height == fit.height
      and platforms_for(venue, rows_at(ahead, fit.height)) + fit.left == stock.count
  }
}

spec fn judged_height(row: Row) -> Int { row.platform else row.needed }

spec fn front_edge(venue: Venue, index: Int) -> Int {
  venue.row_layout.first + index * venue.row_layout.depth
}

spec fn is_usable(venue: Venue, ahead: [Row], distance: Int, height: Int) -> Bool {
  is_available(venue, ahead, height) and sees_subtitles(venue, ahead, distance, height)
}

spec fn sees_subtitles(venue: Venue, ahead: [Row], distance: Int, height: Int) -> Bool {
  every picture in venue.pictures {
    sees_level(venue, ahead, distance, height, picture.subtitle_line)
  }
}

spec fn sees_level(venue: Venue, ahead: [Row], distance: Int, height: Int, on_screen: Int) -> Bool {
  every i, other in ahead {
    if other.height() is some(theirs) {
      passes_over(
        on_screen,
        distance,
        height + venue.people.eye_height,
        other.distance,
        theirs + height_in_the_way(venue, rows_apart: ahead.size - i),
      )
    }
  }
}

// A staggered row looks between the heads of the row numbered just before it, and of no other.
spec fn height_in_the_way(venue: Venue, rows_apart: Int) -> Int {
  match (venue.seat_layout, venue.people.shoulder_height) {
    (some(layout), some(shoulders)) if layout.seats.staggered and rows_apart == 1 => shoulders
    else => venue.people.head_height
  }
}

spec fn rows_at(rows: [Row], height: Int) -> Int { rows.count(row => row.height() == height) }

spec fn is_available(venue: Venue, ahead: [Row], height: Int) -> Bool {
  height == 0 or any stock in venue.platforms.stock {
    stock.height == height and platforms_for(venue, rows_at(ahead, height) + 1) <= stock.count
  }
}

spec fn platforms_for(venue: Venue, rows: Int) -> Int {
  rows * (venue.row_layout.platforms_across * venue.row_layout.platforms_deep)
}

spec fn is_within_stock(venue: Venue, rows: [Row]) -> Bool {
  every stock in venue.platforms.stock {
    platforms_for(venue, rows_at(rows, stock.height)) <= stock.count
  }
}

spec fn fits_room(venue: Venue, index: Int, height: Int) -> Bool {
  front = front_edge(venue, index)
  can_stand(venue, front, height) and clears_beam(venue, front, height)
}

spec fn can_stand(venue: Venue, front: Int, height: Int) -> Bool {
  height + venue.people.headroom <= venue.room.height and not hits_projector(venue, front, height)
}

// Whether someone who stands up on any millimetre of the row's depth reaches the projector. Each
// millimetre is named by its end that's nearer the screen, and a projector with no length takes up
// one.
spec fn hits_projector(venue: Venue, front: Int, height: Int) -> Bool {
  projector = venue.projector
  any distance in front..front + venue.row_layout.depth {
    projector.distance <= distance < projector.distance + max(projector.length, 1)
      and height + venue.people.headroom > projector.height - projector.drop
  }
}

spec fn clears_beam(venue: Venue, front: Int, height: Int) -> Bool {
  front >= venue.projector.distance or every picture in venue.pictures {
    every distance in front..=min(front + venue.row_layout.depth, venue.projector.distance) {
      is_under_beam(venue, picture.bottom, distance, height)
    }
  }
}

spec fn is_under_beam(venue: Venue, on_screen: Int, distance: Int, height: Int) -> Bool {
  projector = venue.projector
  passes_over(
    on_screen,
    projector.distance,
    projector.height,
    distance,
    height + venue.people.head_height + projector.clearance,
  )
}

// Of all the rows but the last, the tally's line touches a head, and no head is above it.
spec fn has_true_head(venue: Venue, rows: [Row], tally: Tally) -> Bool {
  subtitles = venue.lowest_subtitles().subtitle_line
  head_height = venue.people.head_height
  match tally.highest_head {
    some(head) => head.on_screen == subtitles
      and (any i in 0..rows.size - 1 {
        rows[i].distance == head.distance
          and rows[i].height() is some(theirs)
          and theirs + head_height == head.height
      })
      and every i in 0..rows.size - 1 {
        if rows[i].height() is some(theirs) {
          passes_over(subtitles, head.distance, head.height, rows[i].distance, theirs + head_height)
        }
      }
    none => every i in 0..rows.size - 1 { rows[i].height() is none }
  }
}

spec fn is_over_last(venue: Venue, rows: [Row], above_platform: Int, sightline: Line?) -> Bool {
  last = rows.last() else return sightline is none
  theirs = last.height() else return sightline is none
  sightline is some(line)
    and line.on_screen == venue.lowest_subtitles().subtitle_line
    and line.distance == last.distance
    and line.height == theirs + above_platform
}

spec fn sees_over(venue: Venue, sightline: Line?, distance: Int, height: Int) -> Bool {
  line = sightline else return true
  passes_over(
    line.on_screen,
    distance,
    height + venue.people.eye_height,
    line.distance,
    line.height,
  )
}

spec fn has_true_counts(rows: [Row], tally: Tally) -> Bool {
  every height: Int { tally.rows_on(height) == rows_at(rows, height) }
}

// A row has its view exactly if it sees the lowest subtitles over the row directly ahead, and over
// the tally's head.
proof fn two_lines_decide_view(
  venue: Venue,
  ahead: [Row],
  tally: Tally,
  directly_ahead: Line?,
  distance: PositiveLength,
  height: Size,
) {
  require every row in ahead { row.distance < distance }
  require has_true_head(venue, ahead, tally)
  require is_over_last(venue, ahead, height_in_the_way(venue, rows_apart: 1), directly_ahead)
  claim sees_subtitles(venue, ahead, distance, height)
    == (sees_over(venue, directly_ahead, distance, height)
      and sees_over(venue, tally.highest_head, distance, height))

  lowest = venue.lowest_subtitles().subtitle_line
  prove sees_subtitles(venue, ahead, distance, height)
    == sees_level(venue, ahead, distance, height, lowest)
  if tally.highest_head is some(head) and sees_over(venue, head, distance, height) {
    passes_over_all_below(
      lowest,
      distance,
      height + venue.people.eye_height,
      head.distance,
      head.height,
    )
  }
}

// A head can be above one of a kept row's sightlines only if seats are staggered and it's in the
// row just before. It's then above the lowest sightline too.
pub proof fn only_last_heads_hide(venue: Venue, ahead: [Row], row: Row) {
  require row.is_kept() and follows_rules(venue, ahead, row)
  require every other in ahead { other.distance < row.distance }
  claim every picture in venue.pictures {
    every i, other in ahead {
      if other.height() is some(theirs) {
        eyes = judged_height(row) + venue.people.eye_height
        head = theirs + venue.people.head_height
        lowest = venue.lowest_subtitles().subtitle_line
        passes_over(picture.subtitle_line, row.distance, eyes, other.distance, head)
          or (venue.is_staggered()
            and i == ahead.size - 1
            and not passes_over(lowest, row.distance, eyes, other.distance, head))
      }
    }
  }
}

// Heads clear every beam all along a row exactly if they clear the lowest one at both of its ends.
proof fn ends_decide_beam(venue: Venue, bottom: Int, front: Int, back: Int, height: Int) {
  require 0 < front < venue.projector.distance
  require back == min(front + venue.row_layout.depth, venue.projector.distance)
  require any picture in venue.pictures { picture.bottom == bottom }
  require every picture in venue.pictures { picture.bottom >= bottom }
  claim clears_beam(venue, front, height)
    == (is_under_beam(venue, bottom, front, height) and is_under_beam(venue, bottom, back, height))
}

// If a row just fits the room, it fits at every lower height and at no higher one.
proof fn fits_up_to(venue: Venue, index: Int, highest: Int) {
  require index >= 0
  require fits_room(venue, index, highest) and not fits_room(venue, index, highest + 1)
  claim every height: Int { fits_room(venue, index, height) == (height <= highest) }
}

// A row that's built on an available height leaves the plan within the stock.
proof fn stays_within_stock(venue: Venue, ahead: [Row], row: Row) {
  require is_within_stock(venue, ahead)
  require if row.height() is some(height) { is_available(venue, ahead, height) }
  claim is_within_stock(venue, ahead + [row])
}

// Neither venue is staggered, and they differ at most in their seats and their shoulder height.
spec fn differ_by_straight_seats(one: Venue, other: Venue) -> Bool {
  not one.is_staggered()
    and not other.is_staggered()
    and one.room == other.room
    and one.projector == other.projector
    and one.people.eye_height == other.people.eye_height
    and one.people.head_height == other.people.head_height
    and one.people.headroom == other.people.headroom
    and one.pictures == other.pictures
    and one.row_layout == other.row_layout
    and one.platforms == other.platforms
}

pub proof fn straight_seats_change_no_row(one: Venue, other: Venue) {
  require differ_by_straight_seats(one, other)
  claim raise(one) == raise(other)

  rules_decide_rows(one, other, raise(one), raise(other), one.row_layout.count)
}

// The rules allow only one answer for each row, and it's the same in both venues.
proof fn rules_decide_rows(one: Venue, other: Venue, rows: [Row], others: [Row], count: Size) {
  require differ_by_straight_seats(one, other) and count <= rows.size and count <= others.size
  require every i, row in rows {
    follows_rules(one, rows[..i], row) and is_described_truly(one, rows[..i], row)
  }

  require every i, row in others {
    follows_rules(other, others[..i], row) and is_described_truly(other, others[..i], row)
  }

  claim rows[..count] == others[..count]

  if count > 0 {
    rules_decide_rows(one, other, rows, others, count - 1)
    rules_decide_row(one, other, rows[..count - 1], rows[count - 1], others[count - 1])
  }
}

proof fn rules_decide_row(one: Venue, other: Venue, ahead: [Row], row: Row, twin: Row) {
  require differ_by_straight_seats(one, other)
  require follows_rules(one, ahead, row) and is_described_truly(one, ahead, row)
  require follows_rules(other, ahead, twin) and is_described_truly(other, ahead, twin)
  claim row == twin

  prove every height: Int {
    sees_subtitles(one, ahead, row.distance, height)
      == sees_subtitles(other, ahead, twin.distance, height)
  }

  prove row.needed == twin.needed
  prove row.platform == twin.platform
  prove row.beam_margin == twin.beam_margin
  prove every height: Int {
    would_save(one, ahead, row, height) == would_save(other, ahead, twin, height)
  }

  prove row.lower_fit?.height == twin.lower_fit?.height

  // No height is listed twice, so the same number are left of it.
  listed = one.platforms.stock
  prove every j in 0..listed.size {
    every i in 0..j { listed[i].height < listed[j].height }
  }

  prove row.lower_fit?.left == twin.lower_fit?.left
}
