import ./report
import ./sample_venues { Sample, gym, one_picture_hall, school_hall, stocked_hall, studio }
import ./venue { Projector }

fn rows_of(sample: Sample) -> List<Row> { raise(sample.venue()) }

fn heights(rows: [Row]) -> List<Int?> { rows.map(row => row.height()) }

// The view and the stock

// Row 2 looks over a head that's 120 above the subtitles, so it needs 120 * 5 / 4. Row 3 needs
// 270 * 6 / 5, and row 4 needs 520 * 7 / 6, which is just too much for a platform of 600.
test "each row gets the lowest height that clears the heads in front" {
  rows = rows_of(studio())
  expect rows.map(row => row.needed) == [0, 150, 324, 607]
  expect heights(rows) == [0, 150, 400, 900]
}

test "a platform that's a millimetre too low isn't used" {
  rows = rows_of(studio().without_stock(height: 150).with_stock(height: 149, count: 2))
  expect rows[1].height() == 400
}

test "a height is passed over if too few are left for a whole row" {
  expect rows_of(studio().with_stock(height: 400, count: 1))[2].height() == 600
}

test "under a high screen every row stays on the floor" {
  expect heights(rows_of(studio().set("screen.bottom", 2000))) == [0, 0, 0, 0]
}

test "the picture with the lowest subtitles decides, wherever it's listed" {
  pictures = `[{"name": "Strip", "shape": "8:1"}, {"name": "Wide", "shape": "2:1"}]`
  rows = rows_of(studio().set_json("pictures", pictures))
  expect heights(rows) == [0, 150, 400, 900]
}

test "a row is removed if nothing in stock is high enough" {
  rows = rows_of(studio().with_stock(height: 900, count: 0))
  expect heights(rows) == [0, 150, 400, none]
  expect (rows[3].needed, rows[3].platform) == (607, none)
}

test "a front row has first pick, even of a height that hides the view from the rest" {
  hall = one_picture_hall(rows: 4)
    .set("rows.width", 2000)
    .set("platforms.stock", [Stock { height: 600, count: 1 }])
  expect report.text(hall.plan()) == """
    School Hall
    2 of 4 rows kept, on 1 platform of 2000 x 1000. All lengths are in mm.

    Row  Distance  Needs   Height  Platforms  Beam margin  Headroom margin
      1      4500      0    floor          0          687             1300
      2      5500     56      600          1          234              700
      3      6500    773  removed          0          207              527
      4      7500    846  removed          0          281              454

    Row 3 is removed: no height of 773 mm or more has enough platforms left.
    Row 4 is removed: no height of 846 mm or more has enough platforms left.

    Height  To rent  In stock  Rows
       600        1         1  2

    """
}

// The ceiling and the beam

test "a row is removed if it lacks a millimetre of headroom" {
  expect heights(rows_of(studio().set("people.headroom", 3100))) == [0, 150, 400, 900]
  expect heights(rows_of(studio().set("people.headroom", 3101))) == [0, 150, 400, none]
}

// The beam is 2660 up at the front of row 4, whose heads reach 2220.
test "a row is removed if it's a millimetre too near the beam" {
  expect heights(rows_of(studio().set("projector.clearance", 440))) == [0, 150, 400, 900]
  expect heights(rows_of(studio().set("projector.clearance", 441))) == [0, 150, 400, none]
}

test "a removed row blocks nobody's view" {
  rows = rows_of(studio().set("projector.clearance", 700))
  expect heights(rows) == [none, 0, 150, 400]
}

test "rows behind the lens can't break the beam, and get the platforms of a removed row" {
  low_lens = studio().set("projector", Projector { distance: 5499, height: 1460 })
  rows = rows_of(low_lens)
  expect heights(rows) == [0, none, 400, 900]
  expect rows.map(row => row.beam_margin) == [9, -76, none, none]

  few = rows_of(low_lens.without_stock(height: 150).with_stock(height: 180, count: 2))
  expect (few[1].platform, few[1].height(), few[2].height()) == (180, none, 180)
}

test "heads that just keep their clearance stay, on both sides of a removed row" {
  hall = stocked_hall(rows: 4)
    .without("name")
    .without("pictures[1]")
    .without("rows")
    .set("room.length", 8500)
    .set("projector", Projector { distance: 8000, height: 2150, clearance: 400 })
  expect report.text(hall.plan()) == """
    Screening room
    3 of 4 rows kept, on 4 platforms of 2000 x 1000. All lengths are in mm.

    Row  Distance  Needs   Height  Platforms  Beam margin  Headroom margin
      1      4500      0    floor          0          100             1300
      2      5500     56      200          2            0             1100
      3      6500    300  removed          0         -100              900
      4      7500    300      400          2            0              900

    Row 3 is removed: on 400 mm platforms, heads would be 100 mm too near the beam.

    Height  To rent  In stock  Rows
       200        2        10  2
       400        2        10  4

    """
}

// Headroom under the projector

fn heights_with_lens(distance: PositiveLength, height: Length) -> List<Int?> {
  heights(rows_of(studio().set("projector", Projector { distance, height })))
}

test "a row is removed if it lacks a millimetre under the lens" {
  expect heights_with_lens(distance: 7499, height: 3000) == [0, 150, 400, 900]
  expect heights_with_lens(distance: 7499, height: 2999) == [0, 150, 400, none]
  expect heights_with_lens(distance: 7500, height: 2999) == [0, 150, 400, 900]
}

// Row 3 starts at 5500.
test "a row that starts at the lens is clear of the beam, but under the projector" {
  rows = rows_of(studio().set("projector", Projector { distance: 5500, height: 1460 }))
  expect heights(rows) == [0, none, none, 400]
  expect rows.map(row => row.beam_margin) == [9, -76, none, none]
  expect rows.map(row => row.blames_projector()) == [false, false, true, false]
}

test "a row with no room to stand under the lens is removed" {
  projector = Projector { distance: 5900, height: 1700 }
  hall = school_hall(rows: 9).set("projector", projector)
  expect report.text(hall.plan()) == """
    School Hall
    7 of 9 rows kept, on 12 platforms of 2000 x 1000. All lengths are in mm.

    Row  Distance  Needs   Height  Platforms  Beam margin  Headroom margin
      1      4500      0    floor          0          337             1300
      2      5500     56  removed          0          196             -600
      3      6500     12      200          2            -             1100
      4      7500    300      400          2            -              900
      5      8500    527      600          2            -              700
      6      9500    748      800          2            -              500
      7     10500    964     1000          2            -              300
      8     11500   1177     1200          2            -              100
      9     12500   1387  removed          0            -             -100

    Row 2 is removed: on 200 mm platforms, headroom under the projector would be 600 mm short.
    Row 9 is removed: on 1400 mm platforms, headroom would be 100 mm short.
    From row 3 on, seats are past the lens. Check that the projector is clear of their view and headroom.
    The projector may hide the subtitles from rows 6, 7, 8.

    Height  To rent  In stock  Rows
       200        2         4  3
       400        2         4  4
       600        2         4  5
       800        2         2  6
      1000        2         2  7
      1200        2         2  8

    """
}

test "a lens between two rows takes headroom from the one behind" {
  projector = Projector { distance: 6000, height: 3200 }
  hall = school_hall(rows: 4).set("projector", projector)
  expect report.text(hall.plan()) == """
    School Hall
    4 of 4 rows kept, on 6 platforms of 2000 x 1000. All lengths are in mm.

    Row  Distance  Needs  Height  Platforms  Beam margin  Headroom margin
      1      4500      0   floor          0         1333             1300
      2      5500     56     200          2         1441             1100
      3      6500    300     400          2            -              700
      4      7500    531     600          2            -              700

    From row 3 on, seats are past the lens. Check that the projector is clear of their view and headroom.

    Height  To rent  In stock  Rows
       200        2         4  2
       400        2         4  3
       600        2         4  4

    """
}

test "a drop counts even with no length" {
  projector = Projector { distance: 6000, height: 3200, drop: 701 }
  expect report.notes(school_hall(rows: 4).set("projector", projector).plan()) == [
    "Row 3 is removed: on 400 mm platforms, headroom under the projector would be 1 mm short.",
    "From row 4 on, seats are past the lens. Check that the projector is clear of their view and headroom.",
  ]
}

test "every row under the body is measured to its underside" {
  projector = Projector { distance: 5800, height: 2450, length: 500, drop: 150 }
  hall = school_hall(rows: 5).set("projector", projector)
  expect report.text(hall.plan()) == """
    School Hall
    4 of 5 rows kept, on 6 platforms of 2000 x 1000. All lengths are in mm.

    Row  Distance  Needs   Height  Platforms  Beam margin  Headroom margin
      1      4500      0    floor          0          858             1300
      2      5500     56      200          2          848                0
      3      6500    300  removed          0            -             -200
      4      7500    300      400          2            -              900
      5      8500    527      600          2            -              700

    Row 3 is removed: on 400 mm platforms, headroom under the projector would be 200 mm short.
    From row 2 on, seats are past the lens. Check that the projector is clear of their view.

    Height  To rent  In stock  Rows
       200        2         4  2
       400        2         4  4
       600        2         4  5

    """
}

test "a projector on a stand spares the rows that only touch its ends" {
  projector = Projector { distance: 6000, height: 1700, length: 1000, drop: 1700 }
  hall = school_hall(rows: 4).set("projector", projector)
  expect report.text(hall.plan()) == """
    School Hall
    3 of 4 rows kept, on 4 platforms of 2000 x 1000. All lengths are in mm.

    Row  Distance  Needs   Height  Platforms  Beam margin  Headroom margin
      1      4500      0    floor          0          333             1300
      2      5500     56      200          2          191             1100
      3      6500    300  removed          0            -            -2500
      4      7500    300      400          2            -              900

    Row 3 is removed: on 400 mm platforms, headroom under the projector would be 2500 mm short.
    From row 4 on, seats are past the lens. Check that the projector is clear of their view.
    The projector may hide the subtitles from row 4.

    Height  To rent  In stock  Rows
       200        2         4  2
       400        2         4  4

    """
}

test "a millimetre under the body counts, and the beam may be at fault too" {
  projector = Projector { distance: 5900, height: 1400, length: 101 }
  hall = school_hall(rows: 4).set("projector", projector)
  expect report.text(hall.plan()) == """
    School Hall
    2 of 4 rows kept, on 0 platforms of 2000 x 1000. All lengths are in mm.

    Row  Distance  Needs   Height  Platforms  Beam margin  Headroom margin
      1      4500      0    floor          0          133             1300
      2      5500     56  removed          0          -58             -900
      3      6500     12  removed          0            -             -900
      4      7500      0    floor          0            -             1300

    Row 2 is removed: on 200 mm platforms, heads would be 58 mm into the beam and headroom under the projector would be 900 mm short.
    Row 3 is removed: on 200 mm platforms, headroom under the projector would be 900 mm short.
    From row 4 on, seats are past the lens. Check that the projector is clear of their view.

    """
}

test "a body may run past the back wall, over a row that has no platform" {
  projector = Projector { distance: 12600, height: 3200, length: 900, drop: 200 }
  hall = school_hall(rows: 9).set("projector", projector)
  expect report.text(hall.plan()) == """
    School Hall
    7 of 9 rows kept, on 12 platforms of 2000 x 1000. All lengths are in mm.

    Row  Distance  Needs   Height  Platforms  Beam margin  Headroom margin
      1      4500      0    floor          0          687             1300
      2      5500     56      200          2          634             1100
      3      6500    300      400          2          580              900
      4      7500    531      600          2          527              700
      5      8500    754      800          2          474              500
      6      9500    971     1000          2          421              300
      7     10500   1185     1200          2          368              100
      8     11500   1396  removed          0          315             -100
      9     12500   1491  removed          0          370             -591

    Row 8 is removed: on 1400 mm platforms, headroom would be 100 mm short.
    Row 9 is removed: no height of 1491 mm or more has enough platforms left. Even with them, headroom under the projector would be 591 mm short (191 mm short under the ceiling).

    Height  To rent  In stock  Rows
       200        2         4  2
       400        2         4  3
       600        2         4  4
       800        2         2  5
      1000        2         2  6
      1200        2         2  7

    """
}

// Staggered seats

test "a sightline that just touches a shoulder is clear" {
  expect rows_of(studio().with_staggered_seats(shoulder_height: 1200))[1].needed == 0
  expect rows_of(studio().with_staggered_seats(shoulder_height: 1201))[1].needed == 2
}

// Rows 1 and 2 are on the floor. Row 4 needs 120 * 7 / 4 for row 1, and only 120 * 7 / 5 for row 2.
test "staggered, the head that's hardest to see over may be further forward than the nearest" {
  rows = rows_of(studio().with_staggered_seats(shoulder_height: 900))
  expect rows.map(row => row.needed) == [0, 0, 180, 210]
}

test "seats that aren't staggered change no row" {
  seated = studio().set("seats.width", 500).set("people.shoulder_height", 900)
  expect rows_of(seated) == rows_of(studio())
}

test "staggered, the gym keeps 11 rows and not 6" {
  expect gym().set("seats.staggered", false).plan().kept_count() == 6
  expect report.text(gym().plan()) == """
    Gym
    11 of 14 rows kept, on 36 platforms of 2000 x 1000. All lengths are in mm.
    127 seats, 500 wide, staggered.

    Row  Distance  Needs   Height  Platforms  Seats  Beam margin  Headroom margin
      1      5500      0    floor          0     12          796             3400
      2      6500      0    floor          0     11          930             3400
      3      7500     12      200          4     12          863             3200
      4      8500     29      200          4     11          996             3200
      5      9500    294      400          4     12          930             3000
      6     10500    297      400          4     11         1063             3000
      7     11500    542      600          4     12          996             2800
      8     12500    553      600          4     11         1130             2800
      9     13500    773      800          4     12         1063             2600
     10     14500    799      800          4     11         1196             2600
     11     15500    995     1000          4     12         1130             2400
     12     16500   1032  removed          0      0         1231             2368
     13     17500   1211  removed          0      0         1185             2189
     14     18500   1256  removed          0      0         1274             2144

    Row 12 is removed: no height of 1032 mm or more has enough platforms left.
    Row 13 is removed: no height of 1211 mm or more has enough platforms left.
    Row 14 is removed: no height of 1256 mm or more has enough platforms left.
    The subtitles show only between heads from rows 2, 4, 6, 8, 10. Check the view from each seat.

    Height  To rent  In stock  Rows
       200        8        12  3, 4
       400        8        12  5, 6
       600        8        12  7, 8
       800        8        12  9, 10
      1000        4        12  11

    """
}

test "no head is excused for a row behind a removed one" {
  projector = Projector { distance: 6000, height: 2300, length: 600, drop: 200 }
  hall = school_hall(rows: 6).set("projector", projector).with_staggered_seats()
  expect report.text(hall.plan()) == """
    School Hall
    5 of 6 rows kept, on 6 platforms of 2000 x 1000. All lengths are in mm.
    37 seats, 500 wide, staggered.

    Row  Distance  Needs   Height  Platforms  Seats  Beam margin  Headroom margin
      1      4500      0    floor          0      8          733             1300
      2      5500      0    floor          0      7          891             1300
      3      6500     12  removed          0      0            -             -200
      4      7500     28      200          2      7            -             1100
      5      8500     17      200          2      8            -             1100
      6      9500    300      400          2      7            -              900

    Row 3 is removed: on 200 mm platforms, headroom under the projector would be 200 mm short.
    From row 4 on, seats are past the lens. Check that the projector is clear of their view.
    The subtitles show only between heads from rows 2, 5. Check the view from each seat.

    Height  To rent  In stock  Rows
       200        4         4  4, 5
       400        2         4  6

    """
}

test "staggering lowers no row if shoulders are as high as heads" {
  hall = school_hall(rows: 3).with_staggered_seats(width: 450, shoulder_height: 1250)
  expect report.text(hall.plan()) == """
    School Hall
    3 of 3 rows kept, on 4 platforms of 2000 x 1000. All lengths are in mm.
    23 seats, 450 wide, staggered.

    Row  Distance  Needs  Height  Platforms  Seats  Beam margin  Headroom margin
      1      4500      0   floor          0      8          687             1300
      2      5500     56     200          2      7          634             1100
      3      6500    300     400          2      8          580              900

    Height  To rent  In stock  Rows
       200        2         4  2
       400        2         4  3

    """
}

// A lower height that would save a row

test "the lowest height that would fit is named, even if there are none of it" {
  counts = [(200, 2), (300, 0), (400, 1), (700, 1), (1200, 2)]
  stock = counts.map(((height, count)) => Stock { height, count })
  hall = school_hall(rows: 7).set("projector.height", 2000).set("platforms.stock", stock)
  expect report.text(hall.plan()) == """
    School Hall
    2 of 7 rows kept, on 2 platforms of 2000 x 1000. All lengths are in mm.

    Row  Distance  Needs   Height  Platforms  Beam margin  Headroom margin
      1      4500      0    floor          0          306             1300
      2      5500     56      200          2          157             1100
      3      6500    300  removed          0         -791              100
      4      7500    300  removed          0         -739              100
      5      8500    300  removed          0         -688              100
      6      9500    300  removed          0         -636              100
      7     10500    300  removed          0         -585              100

    Row 3 is removed: on 1200 mm platforms, heads would be 791 mm into the beam. It would fit on 300 mm platforms, but the stock has 0 left and it takes 2.
    Row 4 is removed: on 1200 mm platforms, heads would be 739 mm into the beam. It would fit on 300 mm platforms, but the stock has 0 left and it takes 2.
    Row 5 is removed: on 1200 mm platforms, heads would be 688 mm into the beam. It would fit on 300 mm platforms, but the stock has 0 left and it takes 2.
    Row 6 is removed: on 1200 mm platforms, heads would be 636 mm into the beam. It would fit on 300 mm platforms, but the stock has 0 left and it takes 2.
    Row 7 is removed: on 1200 mm platforms, heads would be 585 mm into the beam. It would fit on 300 mm platforms, but the stock has 0 left and it takes 2.

    Height  To rent  In stock  Rows
       200        2         2  2

    """
}

// Row 4 needs 607, and the lowest available height is 900.
test "a lower height is named only if it fits to the millimetre" {
  sold_out = studio().without_stock(height: 600).with_stock(height: 750, count: 0)
  (field, most) = each(("people.headroom", 3250), ("projector.clearance", 590))
  excess = each(0, 1)
  sentences = report.notes(sold_out.set(field, most + excess).plan())
  expect sentences[0].contains("It would fit on 750 mm platforms") == (excess == 0)
}

// Each row takes 8,000 platforms. Row 3 stands on those of 200, which leaves too few for row 4.
test "what's left of a height is after the rows in front, with no spares and no commas" {
  stock = [Stock { height: 200, count: 15_999 }, Stock { height: 400, count: 8000 }]
  plan = gym()
    .set("people.headroom", 5200)
    .set("platforms.width", 1)
    .set("platforms.spares", 100)
    .set("platforms.stock", stock)
    .plan()
  expect report.notes(plan)[0]
    == "Row 4 is removed: on 400 mm platforms, headroom would be 100 mm short. It would fit on 200 mm platforms, but the stock has 7999 left and it takes 8000."
}
