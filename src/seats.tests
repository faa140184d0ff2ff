import ./report
import ./sample_venues { school_hall }
import ./venue { Projector, Stock }

fn counts(seats: Seats, row_width: PositiveLength) -> (Int, Int, Int)? {
  layout = try SeatLayout.of(seats, row_width)
  (layout.count_in(1), layout.count_in(2), layout.count_in(3))
}

test "a row holds as many whole seats as fit between its aisles" {
  expect counts(Seats { width: 500, aisle: 1000 }, 8000) == (12, 12, 12)
  expect counts(Seats { width: 500, aisle: 1001 }, 8000) == (11, 11, 11)
  expect counts(Seats { width: 8000 }, 8000) == (1, 1, 1)
}

test "staggered, even rows hold one fewer" {
  expect counts(Seats { width: 500, aisle: 900, staggered: true }, 8000) == (12, 11, 12)
  expect counts(Seats { width: 4000, staggered: true }, 8000) == (2, 1, 2)
}

test "seats fill a row's whole platforms, and unstaggered they ignore shoulders" {
  hall = school_hall(rows: 4)
    .set("rows.width", 4100)
    .set("seats.width", 520)
    .set("seats.aisle", 900)
    .set("people.shoulder_height", 1000)
  expect report.text(hall.plan()) == """
    School Hall
    4 of 4 rows kept, on 9 platforms of 2000 x 1000. All lengths are in mm.
    32 seats, 520 wide.

    Row  Distance  Needs  Height  Platforms  Seats  Beam margin  Headroom margin
      1      4500      0   floor          0      8          687             1300
      2      5500     56     200          3      8          634             1100
      3      6500    300     400          3      8          580              900
      4      7500    531     600          3      8          527              700

    Height  To rent  In stock  Rows
       200        3         4  2
       400        3         4  3
       600        3         4  4

    """
}

test "a removed row counts in deciding which rows are even" {
  hall = school_hall(rows: 4)
    .set("projector", Projector { distance: 5000, height: 2200, length: 600, drop: 200 })
    .set("screen.bottom", 1300)
    .set("platforms.stock", [Stock { height: 400, count: 4 }])
    .with_staggered_seats(aisle: 1500)
  expect report.text(hall.plan()) == """
    School Hall
    3 of 4 rows kept, on 4 platforms of 2000 x 1000. All lengths are in mm.
    5 seats, 500 wide, staggered.

    Row  Distance  Needs   Height  Platforms  Seats  Beam margin  Headroom margin
      1      4500      0    floor          0      2          770             1300
      2      5500      0  removed          0      0            -             -100
      3      6500     34      400          2      2            -              900
      4      7500    250      400          2      1            -              900

    Row 2 is removed: on the floor, headroom under the projector would be 100 mm short.
    From row 3 on, seats are past the lens. Check that the projector is clear of their view.
    The subtitles show only between heads from row 4. Check the view from each seat.

    Height  To rent  In stock  Rows
       400        4         4  3, 4

    """
}
