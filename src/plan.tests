import ./report
import ./sample_venues { cramped_studio, gym, one_picture_hall, stocked_hall, studio }
import ./venue { Stock }

test "the order leaves out the floor, and heights that aren't used" {
  plan = studio().plan()
  expect plan.order == [
    OrderLine { height: 150, under_rows: 2, in_stock: 2, row_numbers: [2] },
    OrderLine { height: 400, under_rows: 2, in_stock: 5, row_numbers: [3] },
    OrderLine { height: 900, under_rows: 2, in_stock: 2, row_numbers: [4] },
  ]
  expect plan.rows.map(row => plan.platforms_under(row)) == [0, 2, 2, 2]
  expect plan.platforms_under_rows() == 6
}

// Rows 3 and 4 would need 260 and 170 to see over row 2, but row 5 is far enough back to need 80.
test "a line names all the kept rows on its height, and may take the last of the stock" {
  plan = studio()
    .set("screen.bottom", 1900)
    .set("people.head_height", 1400)
    .set("rows.count", 5)
    .set("platforms.stock", [Stock { height: 150, count: 4 }])
    .plan()
  expect plan.order == [OrderLine { height: 150, under_rows: 4, in_stock: 4, row_numbers: [2, 5] }]
}

test "nothing is rented for a removed row" {
  plan = cramped_studio().plan()
  expect plan.order.map(line => line.height) == [150, 400]
  expect plan.rows.map(row => plan.platforms_under(row)) == [0, 2, 2, 0]
  expect plan.kept_count() == 3
}

test "with no stock, only rows that can see from the floor stay" {
  plan = studio().set_json("platforms.stock", "[]").plan()
  expect (plan.kept_count(), plan.platforms_under_rows()) == (1, 0)
}

test "each height in use gets its spares once, however many rows share it" {
  plan = gym().set("platforms.spares", 3).plan()
  expect plan.order.map(line => (line.rental_count(), line.spares))
    == [(11, 3), (11, 3), (11, 3), (11, 3), (7, 3)]
  expect (plan.platforms_under_rows(), plan.spare_count(), plan.rental_count()) == (36, 15, 51)
}

// The rows leave three platforms of 400, and none of 150 or 900. No row stands on those of 600.
test "spares come only from the stock that the rows leave" {
  (wanted, spares) = each((2, 2), (3, 3), (4, 3), (100, 3))
  plan = studio().set("platforms.spares", wanted).plan()
  expect plan.order == [
    OrderLine { height: 150, under_rows: 2, spares: 0, in_stock: 2, row_numbers: [2] },
    OrderLine { height: 400, under_rows: 2, spares, in_stock: 5, row_numbers: [3] },
    OrderLine { height: 900, under_rows: 2, spares: 0, in_stock: 2, row_numbers: [4] },
  ]
  expect plan.order.map(line => line.rental_count()) == [2, 2 + spares, 2]
  expect plan.rows == studio().plan().rows
}

test "the floor and unused heights get no spares" {
  expect report.text(stocked_hall(rows: 4).set("platforms.spares", 2).plan()) == """
    School Hall
    4 of 4 rows kept, on 6 platforms of 2000 x 1000. All lengths are in mm.

    Row  Distance  Needs  Height  Platforms  Beam margin  Headroom margin
      1      4500      0   floor          0          687             1300
      2      5500     56     200          2          634             1100
      3      6500    300     400          2          580              900
      4      7500    531     600          2          527              700

    Height  To rent  Spare  In stock  Rows
       200        4      2        10  2
       400        4      2        10  3
       600        4      2        10  4
    Rent 12 platforms, 6 of them spare.

    """
}

test "a height that only removed rows would use gets no spares" {
  hall = stocked_hall(rows: 7).set("platforms.spares", 1).set("people.headroom", 2900)
  expect report.text(hall.plan()) == """
    School Hall
    3 of 7 rows kept, on 4 platforms of 2000 x 1000. All lengths are in mm.

    Row  Distance  Needs   Height  Platforms  Beam margin  Headroom margin
      1      4500      0    floor          0          687              500
      2      5500     56      200          2          634              300
      3      6500    300      400          2          580              100
      4      7500    531  removed          0          527             -100
      5      8500    562  removed          0          674             -100
      6      9500    593  removed          0          821             -100
      7     10500    624  removed          0          768             -300

    Row 4 is removed: on 600 mm platforms, headroom would be 100 mm short.
    Row 5 is removed: on 600 mm platforms, headroom would be 100 mm short.
    Row 6 is removed: on 600 mm platforms, headroom would be 100 mm short.
    Row 7 is removed: on 800 mm platforms, headroom would be 300 mm short.

    Height  To rent  Spare  In stock  Rows
       200        3      1        10  2
       400        3      1        10  3
    Rent 6 platforms, 2 of them spare.

    """
}

test "one height may get all its spares, while others get some or none" {
  stock = [(200, 5), (400, 3), (600, 2)].map(((height, count)) => Stock { height, count })
  hall = one_picture_hall(rows: 4)
    .set("platforms.stock", stock)
    .set("platforms.spares", 2)
    .set("seats.width", 500)
  expect report.text(hall.plan()) == """
    School Hall
    4 of 4 rows kept, on 6 platforms of 2000 x 1000. All lengths are in mm.
    32 seats, 500 wide.

    Row  Distance  Needs  Height  Platforms  Seats  Beam margin  Headroom margin
      1      4500      0   floor          0      8          687             1300
      2      5500     56     200          2      8          634             1100
      3      6500    300     400          2      8          580              900
      4      7500    531     600          2      8          527              700

    Height  To rent  Spare  In stock  Rows
       200        4      2         5  2
       400        3      1         3  3
       600        2      0         2  4
    Rent 9 platforms, 3 of them spare.

    """
}
