fn counts(seats: Seats, row_width: PositiveLength) -> (Int, Int, Int)? {
  layout = try Layout.of(seats, row_width)
  (layout.count_in(1), layout.count_in(2), layout.count_in(3))
}

test "a row holds as many whole seats as fit between its aisles" {
  expect counts(Seats { width: 500, aisle: 1000 }, 8000) == (12, 12, 12)
  expect counts(Seats { width: 500, aisle: 1001 }, 8000) == (11, 11, 11)
  expect counts(Seats { width: 8000 }, 8000) == (1, 1, 1)
}

test "staggered, even rows hold one fewer" {
  expect counts(Seats { width: 500, aisle: 900, staggered: true }, 8000) == (12, 11, 12)
  expect counts(Seats { width: 4000, staggered: true }, 8000) == (2, 1, 2)
}
