// The spec's rules for a row, which `raise` in rows.stet claims of every row. None of this runs.
part of rows

// A row gets the lowest available height that has a view, and is kept exactly if that fits the
// room.
pub spec fn follows_rules(venue: Venue, ahead: [Row], row: Row) -> Bool {
  row.number == ahead.size + 1
    and row.distance == front_edge(venue, ahead.size) + venue.row_layout.depth / 2
    and (every height: Size {
      if is_usable(venue, ahead, row.distance, height) {
        row.platform is some(chosen) and chosen <= height
      }
    })
    and match row.platform {
      some(chosen) => is_usable(venue, ahead, row.distance, chosen)
        and row.is_kept() == fits_room(venue, ahead.size, chosen)
      none => not row.is_kept()
    }
}

// What the organizer is told about a row is true of the room, whether the row is kept or removed.
spec fn is_described_truly(venue: Venue, ahead: [Row], row: Row) -> Bool {
  has_true_need(venue, ahead, row)
    and has_true_margins(venue, ahead.size, row)
    and has_true_causes(venue, ahead, row)
    and has_true_lower_fit(venue, ahead, row)
}

// The needed height gives the view, as does any above it, and none below it does.
spec fn has_true_need(venue: Venue, ahead: [Row], row: Row) -> Bool {
  every height: Size {
    sees_subtitles(venue, ahead, row.distance, height) == (height >= row.needed)
  }
}

// Each margin is the furthest that the row could rise, or if it's negative, how far it has to drop.
spec fn has_true_margins(venue: Venue, index: Int, row: Row) -> Bool {
  front = front_edge(venue, index)
  level = judged_height(row)
  can_stand(venue, front, level + row.headroom_margin)
    and not can_stand(venue, front, level + row.headroom_margin + 1)
    and level + row.ceiling_margin + venue.people.headroom == venue.room.height
    and match row.beam_margin {
      some(margin) => clears_beam(venue, front, level + margin)
        and not clears_beam(venue, front, level + margin + 1)
      none => front >= venue.projector.distance
    }
}

// The beam, the headroom, the projector and the stock are each blamed exactly when they're at
// fault. A row with no fault is built on the platform that it was judged on. A row is under the
// projector if it would hit that were it raised to the ceiling.
spec fn has_true_causes(venue: Venue, ahead: [Row], row: Row) -> Bool {
  level = judged_height(row)
  front = front_edge(venue, ahead.size)
  in_beam = not clears_beam(venue, front, level)
  cramped = not can_stand(venue, front, level)
  sold_out = every height: Size { not is_usable(venue, ahead, row.distance, height) }
  row.breaks_beam() == in_beam
    and row.lacks_headroom() == cramped
    and row.blames_projector() == hits_projector(venue, front, level)
    and row.is_under_projector == hits_projector(venue, front, venue.room.height)
    and (row.platform is none) == sold_out
    and if in_beam or cramped { row.height() is none } else { row.height() == row.platform }
}

// A lower height is named exactly if one in the stock list would save the row. It's the lowest that
// would, and what's left of it is after the kept rows in front.
spec fn has_true_lower_fit(venue: Venue, ahead: [Row], row: Row) -> Bool {
  (every stock in venue.platforms.stock {
    if would_save(venue, ahead, row, stock.height) {
      row.lower_fit is some(fit) and fit.height <= stock.height
    }
  })
    and if row.lower_fit is some(fit) {
      would_save(venue, ahead, row, fit.height) and is_left_in_stock(venue, ahead, fit)
    }
}

spec fn would_save(venue: Venue, ahead: [Row], row: Row, height: Int) -> Bool {
  not row.is_kept()
    and row.platform is some(chosen)
    and height < chosen
    and sees_subtitles(venue, ahead, row.distance, height)
    and fits_room(venue, ahead.size, height)
}

spec fn is_left_in_stock(venue: Venue, ahead: [Row], fit: LowerFit) -> Bool {
  any stock in venue.platforms.stock {
    stock.height == fit.height
      and platforms_for(venue, rows_at(ahead, fit.height)) + fit.left == stock.count
  }
}

spec fn judged_height(row: Row) -> Int { row.platform else row.needed }

spec fn front_edge(venue: Venue, index: Int) -> Int {
  venue.row_layout.first + index * venue.row_layout.depth
}

spec fn is_usable(venue: Venue, ahead: [Row], distance: Int, height: Int) -> Bool {
  is_available(venue, ahead, height) and sees_subtitles(venue, ahead, distance, height)
}

spec fn sees_subtitles(venue: Venue, ahead: [Row], distance: Int, height: Int) -> Bool {
  every picture in venue.pictures {
    sees_level(venue, ahead, distance, height, picture.subtitle_line)
  }
}

spec fn sees_level(venue: Venue, ahead: [Row], distance: Int, height: Int, on_screen: Int) -> Bool {
  every i, other in ahead {
    if other.height() is some(theirs) {
      passes_over(
        on_screen,
        distance,
        height + venue.people.eye_height,
        other.distance,
        theirs + height_in_the_way(venue, rows_apart: ahead.size - i),
      )
    }
  }
}

// A staggered row looks between the heads of the row numbered just before it, and of no other.
spec fn height_in_the_way(venue: Venue, rows_apart: Int) -> Int {
  match (venue.seat_layout, venue.people.shoulder_height) {
    (some(layout), some(shoulders)) if layout.seats.staggered and rows_apart == 1 => shoulders
    else => venue.people.head_height
  }
}

spec fn rows_at(rows: [Row], height: Int) -> Int { rows.count(row => row.height() == height) }

spec fn is_available(venue: Venue, ahead: [Row], height: Int) -> Bool {
  height == 0 or any stock in venue.platforms.stock {
    stock.height == height and platforms_for(venue, rows_at(ahead, height) + 1) <= stock.count
  }
}

spec fn platforms_for(venue: Venue, rows: Int) -> Int {
  rows * (venue.row_layout.platforms_across * venue.row_layout.platforms_deep)
}

spec fn is_within_stock(venue: Venue, rows: [Row]) -> Bool {
  every stock in venue.platforms.stock {
    platforms_for(venue, rows_at(rows, stock.height)) <= stock.count
  }
}

spec fn fits_room(venue: Venue, index: Int, height: Int) -> Bool {
  front = front_edge(venue, index)
  can_stand(venue, front, height) and clears_beam(venue, front, height)
}

spec fn can_stand(venue: Venue, front: Int, height: Int) -> Bool {
  height + venue.people.headroom <= venue.room.height and not hits_projector(venue, front, height)
}

// Whether someone who stands up on any millimetre of the row's depth reaches the projector. Each
// millimetre is named by its end that's nearer the screen, and a projector with no length takes up
// one.
spec fn hits_projector(venue: Venue, front: Int, height: Int) -> Bool {
  projector = venue.projector
  any distance in front..front + venue.row_layout.depth {
    projector.distance <= distance < projector.distance + max(projector.length, 1)
      and height + venue.people.headroom > projector.height - projector.drop
  }
}

spec fn clears_beam(venue: Venue, front: Int, height: Int) -> Bool {
  front >= venue.projector.distance or every picture in venue.pictures {
    every distance in front..=min(front + venue.row_layout.depth, venue.projector.distance) {
      is_under_beam(venue, picture.bottom, distance, height)
    }
  }
}

spec fn is_under_beam(venue: Venue, on_screen: Int, distance: Int, height: Int) -> Bool {
  projector = venue.projector
  passes_over(
    on_screen,
    projector.distance,
    projector.height,
    distance,
    height + venue.people.head_height + projector.clearance,
  )
}
