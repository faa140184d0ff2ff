// What a venue file means, in the terms that the claims in venue_file.stet use. None of this runs.
part of venue_file

// Nothing that the organizer gave is lost or changed on its way to the plan.
spec fn describes(file: VenueFile, venue: Venue) -> Bool {
  venue.name == file.name
    and venue.room == file.room
    and venue.screen == file.screen
    and venue.projector == file.projector
    and venue.people == file.people
    and venue.platforms.width == file.platforms.width
    and venue.platforms.depth == file.platforms.depth
    and venue.platforms.spares == file.platforms.spares
    and is_permutation(venue.platforms.stock, file.platforms.stock)
    and is_laid_out(file, venue.row_layout)
    and has_given_seats(file, venue.row_layout, venue.seat_layout)
}

spec fn is_laid_out(file: VenueFile, row_layout: RowLayout) -> Bool {
  row_layout.first == (file.rows.first else file.screen.width)
    and row_layout.depth == (file.rows.depth else file.platforms.depth)
    and match file.rows.count {
      some(count) => row_layout.count == count
      none => row_layout.first + (row_layout.count + 1) * row_layout.depth > file.room.length
    }
    and has_enough_platforms(file, row_layout)
}

spec fn is_in_room(file: VenueFile, row_layout: RowLayout) -> Bool {
  row_layout.first + row_layout.count * row_layout.depth <= file.room.length
}

// A row's platforms cover it with none to spare, and fit between the walls.
spec fn has_enough_platforms(file: VenueFile, row_layout: RowLayout) -> Bool {
  one = file.platforms.width
  covered = row_layout.platforms_across * one
  row_layout.platforms_deep * file.platforms.depth == row_layout.depth
    and covered <= file.room.width
    and match file.rows.width {
      some(width) => covered - one < width <= covered
      none => covered <= max(file.screen.width, one) < covered + one
    }
}

spec fn has_given_seats(file: VenueFile, row_layout: RowLayout, seat_layout: SeatLayout?) -> Bool {
  match seat_layout {
    some(laid_out) => file.seats == laid_out.seats
      and laid_out.row_width == row_layout.platforms_across * file.platforms.width
    none => file.seats is none
  }
}

// Staggered seats come with shoulders, no row is empty, and all the rows hold at most 10,000.
spec fn can_be_seated(file: VenueFile, row_layout: RowLayout) -> Bool {
  seats = file.seats else return true
  between_aisles = row_layout.platforms_across * file.platforms.width - 2 * seats.aisle
  most = between_aisles.floor_div(seats.width)
  if seats.staggered {
    file.people.shoulder_height is not none
      and most >= 2
      and row_layout.count * most - row_layout.count / 2 <= 10_000
  } else {
    most >= 1 and row_layout.count * most <= 10_000
  }
}

spec fn has_possible_sizes(file: VenueFile) -> Bool {
  file.screen.width <= file.room.width
    and file.screen.bottom + file.screen.height <= file.room.height
    and file.projector.distance <= file.room.length
    and file.projector.drop <= file.projector.height <= file.room.height
    and file.people.eye_height <= file.people.head_height <= file.people.headroom
    and if file.people.shoulder_height is some(shoulders) { shoulders <= file.people.head_height }
}

spec fn is_valid(file: VenueFile) -> Bool {
  stock = file.platforms.stock
  has_possible_sizes(file)
    and file.pictures.size > 0
    and (every entry in file.pictures { can_be_shown(file.screen, entry) })
    and (every i in 0..stock.size, j in 0..i { stock[i].height != stock[j].height })
    and any row_layout: RowLayout {
      is_laid_out(file, row_layout)
        and is_in_room(file, row_layout)
        and can_be_seated(file, row_layout)
    }
}

// The shape is a ratio, and its picture is at least a millimetre each way.
spec fn can_be_shown(screen: Screen, entry: PictureEntry) -> Bool {
  Ratio.read(entry.shape) is some(ratio)
    and screen.width * ratio.height >= ratio.width
    and screen.height * ratio.width >= ratio.height
}
