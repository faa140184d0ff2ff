// These read the warnings in the report, as an organizer does.
import ./report
import ./sample_venues { Sample, gym, stocked_hall, studio }
import ./venue { Projector }

// Both pictures' subtitles are 1700 up.
fn tall_hall(rows: Int) -> Sample {
  stocked_hall(rows)
    .set("room.height", 4000)
    .set("screen.bottom", 1600)
    .set("pictures[0].shape", "2:1")
}

// One picture's subtitles are 1700 up, and the other's are 1600.
fn hall_with_two_sightlines(rows: Int) -> Sample {
  tall_hall(rows).set("pictures[1].shape", "2:1").set("pictures[1].subtitle_percent", 0)
}

// Seats past the lens

test "rows under or behind the projector get a warning" {
  plan = studio().set("projector.distance", each(5500, 6499)).plan()
  expect report.notes(plan) == [
    "From row 3 on, seats are past the lens. Check that the projector is clear of their view and headroom.",
  ]
}

// Sightlines through the projector

test "rows that look through the projector's stand are named before those between heads" {
  on_stand = Projector { distance: 9200, height: 2600, length: 700, drop: 2600 }
  expect report.text(gym().set("projector", on_stand).plan()) == """
    Gym
    11 of 14 rows kept, on 36 platforms of 2000 x 1000. All lengths are in mm.
    126 seats, 500 wide, staggered.

    Row  Distance  Needs   Height  Platforms  Seats  Beam margin  Headroom margin
      1      5500      0    floor          0     12          782             3400
      2      6500      0    floor          0     11          912             3400
      3      7500     12      200          4     12          843             3200
      4      8500     29      200          4     11          973             3200
      5      9500    294  removed          0      0          903            -2500
      6     10500    297      400          4     11            -             3000
      7     11500    286      400          4     12            -             3000
      8     12500    540      600          4     11            -             2800
      9     13500    550      600          4     12            -             2800
     10     14500    769      800          4     11            -             2600
     11     15500    793      800          4     12            -             2600
     12     16500    990     1000          4     11            -             2400
     13     17500   1024  removed          0      0            -             2376
     14     18500   1206  removed          0      0            -             2194

    Row 5 is removed: on 400 mm platforms, headroom under the projector would be 2500 mm short.
    Row 13 is removed: no height of 1024 mm or more has enough platforms left.
    Row 14 is removed: no height of 1206 mm or more has enough platforms left.
    From row 6 on, seats are past the lens. Check that the projector is clear of their view.
    The projector may hide the subtitles from rows 6, 7, 8, 9, 10, 11, 12.
    The subtitles show only between heads from rows 2, 4, 7, 9, 11. Check the view from each seat.

    Height  To rent  In stock  Rows
       200        8        12  3, 4
       400        8        12  6, 7
       600        8        12  8, 9
       800        8        12  10, 11
      1000        4        12  12

    """
}

// Row 3's higher sightline just touches the underside, and row 4's lower one is well below it.
test "the sightline to any picture may meet the projector" {
  projector = Projector { distance: 3250, height: 1825, length: 500, drop: 200 }
  expect report.text(hall_with_two_sightlines(rows: 5).set("projector", projector).plan()) == """
    School Hall
    5 of 5 rows kept, on 8 platforms of 2000 x 1000. All lengths are in mm.

    Row  Distance  Needs  Height  Platforms  Beam margin  Headroom margin
      1      4500      0   floor          0            -             1900
      2      5500     23     200          2            -             1700
      3      6500    273     400          2            -             1500
      4      7500    508     600          2            -             1300
      5      8500    734     800          2            -             1100

    From row 1 on, seats are past the lens. Check that the projector is clear of their view.
    The projector may hide the subtitles from rows 4, 5.

    Height  To rent  In stock  Rows
       200        2        10  2
       400        2        10  3
       600        2        10  4
       800        2        10  5

    """
}

test "a projector with no length may hide the subtitles from a row that looks over its lens" {
  projector = Projector { distance: 3250, height: 1625 }
  expect report.text(hall_with_two_sightlines(rows: 4).set("projector", projector).plan()) == """
    School Hall
    4 of 4 rows kept, on 6 platforms of 2000 x 1000. All lengths are in mm.

    Row  Distance  Needs  Height  Platforms  Beam margin  Headroom margin
      1      4500      0   floor          0            -             1900
      2      5500     23     200          2            -             1700
      3      6500    273     400          2            -             1500
      4      7500    508     600          2            -             1300

    From row 1 on, seats are past the lens. Check that the projector is clear of their view and headroom.
    The projector may hide the subtitles from row 4.

    Height  To rent  In stock  Rows
       200        2        10  2
       400        2        10  3
       600        2        10  4

    """
}

// Row 4's sightline is 1380 up at the lens, and 1650 at the back of the body.
test "a sightline that's clear of the lens may meet the back of the body" {
  touching = studio().set("projector", Projector { distance: 1400, height: 1650, length: 2100 })
  expect report.notes(touching.plan())[1..].is_empty()
  expect report.notes(touching.set("projector.height", 1649).plan())[1..]
    == ["The projector may hide the subtitles from row 4."]
}

test "the part of the body that's behind a row's eyes hides nothing from it" {
  projector = Projector { distance: 6600, height: 3000, length: 90_000 }
  expect report.notes(studio().set("projector", projector).plan())
    == ["From row 4 on, seats are past the lens. Check that the projector is clear of their view."]
}

// Sightlines between heads

// Row 2's sightline just touches the heads of row 1.
test "a staggered row is named only if it looks between heads" {
  expect report.text(tall_hall(rows: 3).with_staggered_seats().plan()) == """
    School Hall
    3 of 3 rows kept, on 0 platforms of 2000 x 1000. All lengths are in mm.
    23 seats, 500 wide, staggered.

    Row  Distance  Needs  Height  Platforms  Seats  Beam margin  Headroom margin
      1      4500      0   floor          0      8          857             1900
      2      5500      0   floor          0      7          984             1900
      3      6500      0   floor          0      8         1111             1900

    The subtitles show only between heads from row 3. Check the view from each seat.

    """
}

test "a head is in the way once it's a millimetre above a sightline" {
  hall = tall_hall(rows: 2).with_staggered_seats()
  expect report.notes(hall.plan()).is_empty()
  expect report.notes(hall.set("people.head_height", 1251).plan())
    == ["The subtitles show only between heads from row 2. Check the view from each seat."]
}
