// Reads the organizer's JSON file, fills in what it leaves out, and refuses a room that can't
// exist.
import json { Json }
import ./pictures { Percent, Picture, Ratio, Screen, Shape }
import ./seats { SeatLayout, Seats, max_seats }
import ./units { PositiveLength }
import ./venue { Count, People, Platforms, Projector, Room, RowLayout, Venue, has_rising_heights }

part venue_rules

pub data Invalid { message: Text }

type Name = Text
  where not it.chars.any(c => c.is_unsafe_to_print()), "can't have control characters"

data VenueFile is Json {
  name: Name = "Screening room",
  room: Room,
  screen: Screen,
  projector: Projector,
  people: People,
  pictures: List<PictureEntry>,
  rows: RowsEntry = RowsEntry {},
  seats: Seats? = none,
  platforms: Platforms,
}

data PictureEntry { name: Name, shape: Text, subtitle_percent: Percent = 5 }

data RowsEntry {
  first: PositiveLength? = none,
  depth: PositiveLength? = none,
  width: PositiveLength? = none,
  count: Count? = none,
}

pub fn parse(source: [u8]) -> Venue {
  file = json.decode_strict<VenueFile>(source) catch e { fail Invalid { message: "{e}" } }
  venue_from(file)
}

fn venue_from(file: VenueFile) -> Venue {
  claim never panics
  claim if succeeds { has_possible_sizes(file) and describes(file, result) }
  claim if succeeds { can_be_seated(file, result.row_layout) }
  claim if succeeds {
    result.pictures.size == file.pictures.size and every i, picture in result.pictures {
      picture == fit_picture(file.screen, file.pictures[i])
    }
  }

  claim if is_valid(file) { succeeds }

  check_sizes(file)

  pictures = file.pictures.map(entry => fit_picture(file.screen, entry))
  if pictures.is_empty() {
    fail Invalid { message: "pictures needs at least one shape" }
  }

  stock = file.platforms.stock.sorted_by(each => each.height)
  if not has_rising_heights(stock) {
    fail Invalid { message: "platforms.stock lists a height twice" }
  }

  row_layout = lay_out_rows(file)
  Venue {
    name: file.name,
    room: file.room,
    screen: file.screen,
    projector: file.projector,
    people: file.people,
    pictures,
    row_layout,
    seat_layout: lay_out_seats(file, row_layout),
    platforms: Platforms { ..file.platforms, stock },
  }
}

fn check_fits(part: Str, size: Int, whole: Str, limit: Int) {
  claim succeeds == (size <= limit)

  if size > limit {
    fail Invalid { message: "{part} ({size}) exceeds {whole} ({limit})" }
  }
}

fn check_sizes(file: VenueFile) {
  claim succeeds == has_possible_sizes(file)

  VenueFile { room, screen, projector, people, .. } = file
  check_fits("screen.width", screen.width, "room.width", room.width)
  check_fits("the top of the screen", screen.top(), "room.height", room.height)
  check_fits("projector.distance", projector.distance, "room.length", room.length)
  check_fits("projector.height", projector.height, "room.height", room.height)
  check_fits("projector.drop", projector.drop, "projector.height", projector.height)
  check_fits("people.eye_height", people.eye_height, "people.head_height", people.head_height)
  check_fits("people.head_height", people.head_height, "people.headroom", people.headroom)
  if people.shoulder_height is some(shoulders) {
    check_fits("people.shoulder_height", shoulders, "people.head_height", people.head_height)
  }
}

fn fit_picture(screen: Screen, entry: PictureEntry) -> Picture {
  claim if succeeds {
    result == screen.fit(result.shape)
      and result.shape.name == entry.name
      and Ratio.read(entry.shape) == result.shape.ratio
      and result.shape.subtitle_percent == entry.subtitle_percent
  }

  claim succeeds == can_be_shown(screen, entry)

  ratio = Ratio.read(entry.shape) else fail Invalid {
    message: "the shape of {entry.name} must be a ratio such as 16:9 or 2.39:1, with at most 3 decimals",
  }

  picture = screen.fit(Shape { name: entry.name, ratio, subtitle_percent: entry.subtitle_percent })
  if picture.width == 0 or picture.height == 0 {
    fail Invalid { message: "{entry.name} would be less than 1 mm across on this screen" }
  }

  picture
}

fn lay_out_rows(file: VenueFile) -> RowLayout {
  claim if succeeds { is_laid_out(file, result) and is_in_room(file, result) }

  // Rows are refused only if they can't be laid out in the room as the file asks.
  claim if fails {
    every row_layout: RowLayout {
      not (is_laid_out(file, row_layout) and is_in_room(file, row_layout))
    }
  }

  VenueFile { room, screen, rows, platforms, .. } = file

  // Otherwise the platforms of two rows would overlap, or leave a hole between them.
  depth = rows.depth else platforms.depth
  if depth % platforms.depth != 0 {
    fail Invalid {
      message: "rows.depth ({depth}) must be a multiple of platforms.depth ({platforms.depth})",
    }
  }

  first = rows.first else screen.width
  check_fits("the back of row 1", first + depth, "room.length", room.length)
  count: Int = rows.count else ((room.length - first) / depth)
  check_fits("the back of row {count}", first + count * depth, "room.length", room.length)

  across = match rows.width {
    some(width) => width.ceil_div(platforms.width)
    none => max(screen.width / platforms.width, 1)
  }

  check_fits("a row's width in whole platforms", across * platforms.width, "room.width", room.width)

  RowLayout {
    first,
    depth,
    count,
    platforms_across: across,
    platforms_deep: depth / platforms.depth,
  }
}

fn lay_out_seats(file: VenueFile, row_layout: RowLayout) -> SeatLayout? {
  proved require is_laid_out(file, row_layout)
  claim succeeds == can_be_seated(file, row_layout)
  claim if succeeds { has_given_seats(file, row_layout, result) }

  seats = try file.seats
  if seats.staggered and file.people.shoulder_height is none {
    fail Invalid { message: "seats.staggered needs people.shoulder_height" }
  }

  seat_layout = SeatLayout.of(seats, row_layout.platforms_across * file.platforms.width)
    else fail Invalid { message: "rows are too narrow for their seats" }
  if seat_layout.capacity(row_layout.count) > max_seats {
    fail Invalid { message: "too many seats: the limit is {max_seats.with_commas()}" }
  }

  seat_layout
}
