// Where the seats go across a row. Positions are from its left end, as you face the screen.
import json { Json }
import ./units { Length, PositiveLength }

pub const max_seats = 10_000

// `aisle` is the width to keep clear at each end of every row.
pub data Seats is Json { width: PositiveLength, aisle: Length = 0, staggered: Bool = false }

// The seats in rows of a given width.
pub type SeatLayout {
  pub readonly seats: Seats,
  pub readonly row_width: PositiveLength,
  pub readonly per_full_row: PositiveLength,
}
  claim is_most_that_fit(@seats, @row_width, @per_full_row)
  claim if @seats.staggered { @per_full_row >= 2 }

spec fn fit_between_aisles(seats: Seats, row_width: Int, count: Int) -> Bool {
  seats.aisle + count * seats.width + seats.aisle <= row_width
}

spec fn is_most_that_fit(seats: Seats, row_width: Int, count: Int) -> Bool {
  fit_between_aisles(seats, row_width, count)
    and not fit_between_aisles(seats, row_width, count + 1)
}

// Returns none if the rows are too narrow.
pub fn SeatLayout.of(seats: Seats, row_width: PositiveLength) -> SeatLayout? {
  claim (result is not none)
    == fit_between_aisles(seats, row_width, if seats.staggered { 2 } else { 1 })
  claim if result is some(layout) { layout.seats == seats and layout.row_width == row_width }

  per_full_row = (row_width - 2 * seats.aisle).floor_div(seats.width)
  fewest = if seats.staggered { 2 } else { 1 }
  if per_full_row < fewest { return none }
  SeatLayout { seats, row_width, per_full_row }
}

pub fn SeatLayout.count_in(self, row_number: Int) -> PositiveLength {
  claim if @seats.staggered and row_number % 2 == 0 {
    is_most_that_fit(@seats, @row_width, result + 1)
  } else {
    is_most_that_fit(@seats, @row_width, result)
  }

  if @seats.staggered and row_number % 2 == 0 { @per_full_row - 1 } else { @per_full_row }
}

// The left edge of each seat in the row, from seat 1.
pub fn SeatLayout.edges_in(self, row_number: Int) -> List<Int> {
  claim never panics
  claim result.size == @count_in(row_number)

  // They're side by side, and centered to a millimetre.
  claim every i in 1..result.size { result[i] == result[i - 1] + @seats.width }
  claim 0 <= @row_width - (result[result.size - 1] + @seats.width) - result[0] <= 1

  // The harms: a seat in an aisle or off the row's end, or two seats in one place.
  claim every edge in result {
    @seats.aisle <= edge and edge + @seats.width <= @row_width - @seats.aisle
  }

  claim every i in 0..result.size, j in 0..i { result[j] + @seats.width <= result[i] }

  count = @count_in(row_number)
  first = (@row_width - count * @seats.width) / 2
  List.filled_by(count, index => first + index * @seats.width)
}

// What the staggered view relies on: each seat of an even row is midway between two seats of the
// odd rows next to it, to a millimetre.
pub proof fn staggered_seats_alternate(
  layout: SeatLayout,
  odd: PositiveLength,
  even: PositiveLength,
) {
  require layout.seats.staggered and odd % 2 == 1 and even % 2 == 0
  claim layout.edges_in(even).size == layout.edges_in(odd).size - 1
  claim every i, edge in layout.edges_in(even) {
    -1 <= layout.edges_in(odd)[i] + layout.edges_in(odd)[i + 1] - 2 * edge <= 1
  }
}

// How many seats there are if all of this many rows are kept.
pub fn SeatLayout.capacity(self, row_count: Length) -> Int {
  short_rows = if @seats.staggered { row_count / 2 } else { 0 }
  row_count * @per_full_row - short_rows
}
