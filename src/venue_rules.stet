// What a venue file means, in the terms that the claims in venue_file.stet use. None of this runs.
part of venue_file

// Nothing that the organizer gave is lost or changed on its way to the plan.
spec fn describes(file: VenueFile, venue: Venue) -> Bool {
  venue.name == file.name
    and venue.room == file.room
    and venue.screen == file.screen
    and venue.projector == file.projector
    and venue.people == file.people
    and venue.platforms.width == file.platforms.width
    and venue.platforms.depth == file.platforms.depth
    and venue.platforms.spares == file.platforms.spares
    and is_permutation(venue.platforms.stock, file.platforms.stock)
    and is_laid_out(file, venue.seating)
    and has_given_seats(file, venue.seating, venue.seat_layout)
}

spec fn is_laid_out(file: VenueFile, seating: Seating) -> Bool {
  seating.first == (file.rows.first else file.screen.width)
    and seating.depth == (file.rows.depth else file.platforms.depth)
    and match file.rows.count {
      some(count) => seating.count == count
      none => seating.first + (seating.count + 1) * seating.depth > file.room.length
    }
    and has_enough_platforms(file, seating)
}

spec fn is_in_room(file: VenueFile, seating: Seating) -> Bool {
  seating.first + seating.count * seating.depth <= file.room.length
}

// A row's platforms cover it with none to spare, and fit between the walls.
spec fn has_enough_platforms(file: VenueFile, seating: Seating) -> Bool {
  one = file.platforms.width
  covered = seating.platforms_across * one
  seating.platforms_deep * file.platforms.depth == seating.depth
    and covered <= file.room.width
    and match file.rows.width {
      some(width) => covered - one < width <= covered
      none => covered <= max(file.screen.width, one) < covered + one
    }
}

spec fn has_given_seats(file: VenueFile, seating: Seating, layout: Layout?) -> Bool {
  match layout {
    some(laid_out) => file.seats == laid_out.seats
      and laid_out.row_width == seating.platforms_across * file.platforms.width
    none => file.seats is none
  }
}

// Staggered seats come with shoulders, no row is empty, and all the rows hold at most 10,000.
spec fn can_be_seated(file: VenueFile, seating: Seating) -> Bool {
  seats = file.seats else return true
  between_aisles = seating.platforms_across * file.platforms.width - 2 * seats.aisle
  most = between_aisles.floor_div(seats.width)
  if seats.staggered {
    file.people.shoulder_height is not none
      and most >= 2
      and seating.count * most - seating.count / 2 <= 10_000
  } else {
    most >= 1 and seating.count * most <= 10_000
  }
}

spec fn has_possible_sizes(file: VenueFile) -> Bool {
  file.screen.width <= file.room.width
    and file.screen.bottom + file.screen.height <= file.room.height
    and file.projector.distance <= file.room.length
    and file.projector.drop <= file.projector.height <= file.room.height
    and file.people.eye_height <= file.people.head_height <= file.people.headroom
    and if file.people.shoulder_height is some(shoulders) { shoulders <= file.people.head_height }
}

spec fn is_valid(file: VenueFile) -> Bool {
  stock = file.platforms.stock
  has_possible_sizes(file)
    and file.pictures.size > 0
    and (every entry in file.pictures { can_be_shown(file.screen, entry) })
    and (every i in 0..stock.size, j in 0..i { stock[i].height != stock[j].height })
    and any seating: Seating {
      is_laid_out(file, seating) and is_in_room(file, seating) and can_be_seated(file, seating)
    }
}

// The shape is a ratio, and its picture is at least a millimetre each way.
spec fn can_be_shown(screen: Screen, entry: PictureEntry) -> Bool {
  Ratio.read(entry.shape) is some(ratio)
    and screen.width * ratio.height >= ratio.width
    and screen.height * ratio.width >= ratio.height
}
