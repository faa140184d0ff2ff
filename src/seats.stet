// Where the seats go across a row. Positions are from its left end, as you face the screen.
import json { Json }
import ./units { Length, PositiveLength }

pub const max_seats = 10_000

// `aisle` is the width to keep clear at each end of every row.
pub data Seats is Json { width: PositiveLength, aisle: Length = 0, staggered: Bool = false }

// The seats in rows of a given width.
pub type Layout {
  pub readonly seats: Seats,
  pub readonly row_width: PositiveLength,
  pub readonly per_full_row: PositiveLength,
}
  claim is_most_that_fit(@seats, @row_width, @per_full_row)
  claim if @seats.staggered { @per_full_row >= 2 }

spec fn fit_between_aisles(seats: Seats, row_width: Int, count: Int) -> Bool {
  seats.aisle + count * seats.width + seats.aisle <= row_width
}

spec fn is_most_that_fit(seats: Seats, row_width: Int, count: Int) -> Bool {
  fit_between_aisles(seats, row_width, count)
    and not fit_between_aisles(seats, row_width, count + 1)
}

// Returns none if the rows are too narrow.
pub fn Layout.of(seats: Seats, row_width: PositiveLength) -> Layout? {
  claim (result is not none)
    == fit_between_aisles(seats, row_width, if seats.staggered { 2 } else { 1 })
  claim if result is some(layout) { layout.seats == seats and layout.row_width == row_width }

  per_full_row = (row_width - 2 * seats.aisle).floor_div(seats.width)
  fewest = if seats.staggered { 2 } else { 1 }
  if per_full_row < fewest { return none }
  Layout { seats, row_width, per_full_row }
}

pub fn Layout.count_in(self, row_number: Int) -> PositiveLength {
  claim if @seats.staggered and row_number % 2 == 0 {
    is_most_that_fit(@seats, @row_width, result + 1)
  } else {
    is_most_that_fit(@seats, @row_width, result)
  }

  if @seats.staggered and row_number % 2 == 0 { @per_full_row - 1 } else { @per_full_row }
}

// How many seats there are if all of this many rows are kept.
pub fn Layout.capacity(self, row_count: Length) -> Int {
  short_rows = if @seats.staggered { row_count / 2 } else { 0 }
  row_count * @per_full_row - short_rows
}
