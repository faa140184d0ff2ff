import ./sample_venues { gym, one_picture_hall, school_hall, stocked_hall, studio, warehouse }
import ./seating
import ./section
import ./venue { Stock }

// The summary

test "the line of seats counts one or thousands" {
  one = studio().set("seats.width", 4000).set("rows.count", 1)
  expect summary(one.plan())[1] == "1 seat, 4000 wide."

  many = studio().with_staggered_seats(width: 10)
  expect summary(many.plan())[1] == "1,598 seats, 10 wide, staggered."
}

test "if no row is kept, there are no seats, platforms or spares" {
  hall = stocked_hall(rows: 2)
    .without("pictures[1]")
    .set("people.headroom", 3401)
    .set("platforms.spares", 1)
    .set("seats.width", 500)
  expect text(hall.plan()) == """
    School Hall
    0 of 2 rows kept, on 0 platforms of 2000 x 1000. All lengths are in mm.
    0 seats, 500 wide.

    Row  Distance  Needs   Height  Platforms  Seats  Beam margin  Headroom margin
      1      4500      0  removed          0      0          687               -1
      2      5500      0  removed          0      0          834               -1

    Row 1 is removed: on the floor, headroom would be 1 mm short.
    Row 2 is removed: on the floor, headroom would be 1 mm short.

    """
}

// The sentences about removed rows

test "a removal says how much headroom is missing" {
  expect notes(studio().set("people.headroom", 3130).plan())
    == ["Row 4 is removed: on 900 mm platforms, headroom would be 30 mm short."]
}

test "a removal says how much of the beam's clearance is missing" {
  expect notes(studio().set("projector.clearance", 700).plan())
    == ["Row 1 is removed: on the floor, heads would be 80 mm too near the beam."]
}

test "a removal gives both causes" {
  plan = studio().set("people.headroom", 3130).set("projector.height", 2700).plan()
  expect notes(plan)[0]
    .ends_with("heads would be 80 mm into the beam and headroom would be 30 mm short.")
}

// Row 4 is 900 up and under the lens, which is 500 below the ceiling.
test "the ceiling is named beside the projector only if it's too low as well" {
  (headroom, shortfall) =
    each((3100, "500 mm short"), (3101, "501 mm short (1 mm short under the ceiling)"))
  plan = studio().set("projector.distance", 7000).set("people.headroom", headroom).plan()
  expect notes(plan)
    == ["Row 4 is removed: on 900 mm platforms, headroom under the projector would be {shortfall}."]
}

test "a shortage says whether more platforms would help" {
  sold_out = studio().with_stock(height: 900, count: 1)
  sentence = "Row 4 is removed: no height of 607 mm or more has enough platforms left."
  expect notes(sold_out.plan()) == [sentence]
  expect notes(sold_out.set("people.headroom", 3400).plan())
    == ["{sentence} Even with them, headroom would be 7 mm short."]
}

test "a shortage gives both of the faults that more platforms would leave" {
  hall = one_picture_hall(rows: 3)
    .set("projector.height", 1350)
    .set("projector.clearance", 50)
    .set("people.headroom", 3350)
    .set_json("platforms.stock", "[]")
  expect text(hall.plan()) == """
    School Hall
    1 of 3 rows kept, on 0 platforms of 2000 x 1000. All lengths are in mm.

    Row  Distance  Needs   Height  Platforms  Beam margin  Headroom margin
      1      4500      0    floor          0           50               50
      2      5500     56  removed          0           -6               -6
      3      6500     12  removed          0           38               38

    Row 2 is removed: no height of 56 mm or more has enough platforms left. Even with them, heads would be 6 mm too near the beam and headroom would be 6 mm short.
    Row 3 is removed: no height of 12 mm or more has enough platforms left.

    """
}

test "a row that's lost for want of one platform says so" {
  hall = school_hall(rows: 9).with_stock(height: 1200, count: 1)
  expect text(hall.plan()) == """
    School Hall
    6 of 9 rows kept, on 10 platforms of 2000 x 1000. All lengths are in mm.

    Row  Distance  Needs   Height  Platforms  Beam margin  Headroom margin
      1      4500      0    floor          0          687             1300
      2      5500     56      200          2          634             1100
      3      6500    300      400          2          580              900
      4      7500    531      600          2          527              700
      5      8500    754      800          2          474              500
      6      9500    971     1000          2          421              300
      7     10500   1185  removed          0          168             -100
      8     11500   1269  removed          0          315             -100
      9     12500   1353  removed          0          461             -300

    Row 7 is removed: on 1400 mm platforms, headroom would be 100 mm short. It would fit on 1200 mm platforms, but the stock has 1 left and it takes 2.
    Row 8 is removed: on 1400 mm platforms, headroom would be 100 mm short.
    Row 9 is removed: on 1400 mm platforms, headroom under the projector would be 300 mm short (100 mm short under the ceiling).

    Height  To rent  In stock  Rows
       200        2         4  2
       400        2         4  3
       600        2         4  4
       800        2         2  5
      1000        2         2  6

    """
}

// The platform list

test "with 0 spares, the report doesn't mention them" {
  expect text(stocked_hall(rows: 4).set("platforms.spares", 0).plan()) == """
    School Hall
    4 of 4 rows kept, on 6 platforms of 2000 x 1000. All lengths are in mm.

    Row  Distance  Needs  Height  Platforms  Beam margin  Headroom margin
      1      4500      0   floor          0          687             1300
      2      5500     56     200          2          634             1100
      3      6500    300     400          2          580              900
      4      7500    531     600          2          527              700

    Height  To rent  In stock  Rows
       200        2        10  2
       400        2        10  3
       600        2        10  4

    """
}

test "spares are in the list and the line under it, but not in the summary or the rows" {
  expect text(gym().set("platforms.spares", 1).plan()) == """
    Gym
    11 of 14 rows kept, on 36 platforms of 2000 x 1000. All lengths are in mm.
    127 seats, 500 wide, staggered.

    Row  Distance  Needs   Height  Platforms  Seats  Beam margin  Headroom margin
      1      5500      0    floor          0     12          796             3400
      2      6500      0    floor          0     11          930             3400
      3      7500     12      200          4     12          863             3200
      4      8500     29      200          4     11          996             3200
      5      9500    294      400          4     12          930             3000
      6     10500    297      400          4     11         1063             3000
      7     11500    542      600          4     12          996             2800
      8     12500    553      600          4     11         1130             2800
      9     13500    773      800          4     12         1063             2600
     10     14500    799      800          4     11         1196             2600
     11     15500    995     1000          4     12         1130             2400
     12     16500   1032  removed          0      0         1231             2368
     13     17500   1211  removed          0      0         1185             2189
     14     18500   1256  removed          0      0         1274             2144

    Row 12 is removed: no height of 1032 mm or more has enough platforms left.
    Row 13 is removed: no height of 1211 mm or more has enough platforms left.
    Row 14 is removed: no height of 1256 mm or more has enough platforms left.
    The subtitles show only between heads from rows 2, 4, 6, 8, 10. Check the view from each seat.

    Height  To rent  Spare  In stock  Rows
       200        9      1        12  3, 4
       400        9      1        12  5, 6
       600        9      1        12  7, 8
       800        9      1        12  9, 10
      1000        5      1        12  11
    Rent 41 platforms, 5 of them spare.

    """
}

test "the list says so if the stock leaves no spare" {
  hall = stocked_hall(rows: 2, count: 1).set("platforms.spares", 1).set("rows.width", 2000)
  expect order_table(hall.plan()) == """
    Height  To rent  Spare  In stock  Rows
       200        1      0         1  2
    Rent 1 platform, 0 of them spare.

    """
}

test "with no raised row, there's no list and no line of spares" {
  expect text(stocked_hall(rows: 1).set("platforms.spares", 3).plan()) == """
    School Hall
    1 of 1 row kept, on 0 platforms of 2000 x 1000. All lengths are in mm.

    Row  Distance  Needs  Height  Platforms  Beam margin  Headroom margin
      1      4500      0   floor          0          687             1300

    """
}

test "the line of spares has commas" {
  hall = stocked_hall(rows: 4, count: 900)
    .set("platforms.spares", 100)
    .set("platforms.width", 100)
    .set("platforms.depth", 100)
    .set("rows.depth", 1000)
  expect text(hall.plan()) == """
    School Hall
    4 of 4 rows kept, on 1,200 platforms of 100 x 100. All lengths are in mm.

    Row  Distance  Needs  Height  Platforms  Beam margin  Headroom margin
      1      4500      0   floor          0          687             1300
      2      5500     56     200        400          634             1100
      3      6500    300     400        400          580              900
      4      7500    531     600        400          527              700

    Height  To rent  Spare  In stock  Rows
       200      500    100       900  2
       400      500    100       900  3
       600      500    100       900  4
    Rent 1,500 platforms, 300 of them spare.

    """
}

// The line about rails, which only the drawings have

test "both drawings say that rails aren't planned, and the report doesn't" {
  plan = warehouse().plan()
  svg = each(section.draw(plan), seating.draw(plan))
  expect svg.count(">Steps and guard rails aren&#39;t planned. The highest row is 1400 mm up.<")
    == 1
  expect not text(plan).contains("rails")
}

test "the line about rails gives the highest kept row, even if that isn't the last" {
  plan = studio()
    .set("screen.bottom", 1900)
    .set("people.head_height", 1400)
    .set("rows.count", 6)
    .set("platforms.stock", [Stock { height: 150, count: 2 }])
    .plan()
  expect plan.rows.map(row => row.height()) == [0, 150, none, none, none, 0]
  expect each(section.draw(plan), seating.draw(plan)).contains("The highest row is 150 mm up.")
}

test "rails aren't mentioned if only removed rows would be raised" {
  plan = studio().set("people.headroom", 4000).plan()
  expect not each(section.draw(plan), seating.draw(plan)).contains("rails")
}
