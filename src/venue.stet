// A room and all that goes in it. Distances are from the screen, and heights from the floor.
import json { Json }
import ./pictures { Level, Picture, Screen }
import ./seats { SeatLayout }
import ./units { Length, PositiveLength }

// `length` runs from the screen to the back wall.
pub data Room is Json { length: PositiveLength, width: PositiveLength, height: PositiveLength }

// Where the lens is, and the gap to keep between its beam and a seated head.
pub data Projector is Json {
  distance: PositiveLength,
  height: Length,
  clearance: Length = 0,
  // How far the body runs back from the lens, which may be past the back wall.
  length: Length = 0,
  // How far the body's underside is below the lens.
  drop: Length = 0,
}

// With no length, the projector is known only at its lens, though its drop still counts there.
pub fn Projector.has_body(self) -> Bool { @length > 0 }

pub fn Projector.underside(self) -> Int { @height - @drop }

// Touching an end of the body doesn't count. But with no length, a lens that's over the edge
// between two rows is over the one behind.
pub fn Projector.is_over(self, front: Int, back: Int) -> Bool {
  @distance < back and (front < @distance + @length or front == @distance)
}

// Heights above a row's platform: seated eyes, the top of a seated head, seated shoulders, and the
// room to stand up.
pub data People is Json {
  eye_height: PositiveLength,
  head_height: PositiveLength,
  shoulder_height: Length? = none,
  headroom: PositiveLength = 2100,
}

// The rows stand back to back, and `first` is the front edge of the first.
pub data RowLayout {
  first: PositiveLength,
  depth: PositiveLength,
  count: Count,
  platforms_across: Count,
  platforms_deep: Count,
}

// How many of something fit in a length.
pub type Count = PositiveLength

// Rows are numbered from 1.
pub fn RowLayout.front_of(self, number: Int) -> Int { @first + (number - 1) * @depth }

pub fn RowLayout.back_of(self, number: Int) -> Int { @first + number * @depth }

pub fn RowLayout.platforms_per_row(self) -> Int { @platforms_across * @platforms_deep }

pub data Stock is Json { height: PositiveLength, count: Size }

pub fn has_rising_heights(stock: [Stock]) -> Bool {
  every i in 1..stock.size { stock[i - 1].height < stock[i].height }
}

pub type Spares = Int where 0 <= it <= 100

// All platforms have one footprint, and differ only in height.
pub data Platforms is Json {
  width: PositiveLength = 2000,
  depth: PositiveLength = 1000,
  stock: List<Stock>,
  // How many extra to rent of each height that a kept row stands on.
  spares: Spares = 0,
}

pub data Venue {
  name: Text,
  room: Room,
  screen: Screen,
  projector: Projector,
  people: People,
  pictures: List<Picture>,
  row_layout: RowLayout,
  seat_layout: SeatLayout?,
  platforms: Platforms,
}
  where pictures.size > 0
    and projector.height <= room.height
    and people.eye_height <= people.head_height
    and (if seat_layout is some(layout) and layout.seats.staggered {
      people.shoulder_height is not none
    })
    and has_rising_heights(platforms.stock)
    and row_layout.first + row_layout.count * row_layout.depth <= room.length

// A row is as wide as its whole platforms, even on the floor.
pub fn Venue.row_width(self) -> Int { @row_layout.platforms_across * @platforms.width }

pub fn Venue.has_seats(self) -> Bool { @seat_layout is not none }

pub fn Venue.is_staggered(self) -> Bool { @seat_layout is some(layout) and layout.seats.staggered }

pub fn Venue.wants_spares(self) -> Bool { @platforms.spares > 0 }

// How far above their platform people block the view of the row directly behind them.
pub fn Venue.blocking_height(self) -> Length {
  if @is_staggered() { @people.shoulder_height else never } else { @people.head_height }
}

// Whoever can read this picture's subtitles can read them all.
pub fn Venue.lowest_subtitles(self) -> read Picture {
  claim @pictures.has(result)
  claim every picture in @pictures { result.subtitle_line <= picture.subtitle_line }

  @pictures.min_by(picture => picture.subtitle_line) else never
}

pub fn Venue.highest_subtitle_line(self) -> Level {
  claim any picture in @pictures { result == picture.subtitle_line }
  claim every picture in @pictures { result >= picture.subtitle_line }

  (@pictures.max_by(picture => picture.subtitle_line) else never).subtitle_line
}

// Where the lower edge of the lowest beam meets the screen.
pub fn Venue.beam_bottom(self) -> Level {
  claim any picture in @pictures { result == picture.bottom }
  claim every picture in @pictures { result <= picture.bottom }

  (@pictures.min_by(picture => picture.bottom) else never).bottom
}
