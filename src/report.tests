import ./samples { school_hall, studio }

fn notes_for(changes: [(Str, Str)]) -> List<Text> { notes(Plan(studio(changes))) }

test "a removal says how much headroom is missing" {
  expect notes_for([("1320", `1320, "headroom": 3130`)])
    == ["Row 4 is removed: on 900 mm platforms, headroom would be 30 mm short."]
}

test "a removal says how much of the beam's clearance is missing" {
  expect notes_for([(`"height": 3500`, `"height": 3500, "clearance": 700`)])
    == ["Row 1 is removed: on the floor, heads would be 80 mm too near the beam."]
}

test "a removal gives both causes" {
  expect notes_for([("1320", `1320, "headroom": 3130`), (`"height": 3500`, `"height": 2700`)])[0]
    .ends_with("heads would be 80 mm into the beam and headroom would be 30 mm short.")
}

test "a shortage says whether more platforms would help" {
  sold_out = (`900, "count": 2`, `900, "count": 1`)
  sentence = "Row 4 is removed: no height of 607 mm or more has enough platforms left."
  expect notes_for([sold_out]) == [sentence]
  expect notes_for([sold_out, ("1320", `1320, "headroom": 3400`)])
    == ["{sentence} Even with them, headroom would be 7 mm short."]
}

test "rows under or behind the projector get a warning" {
  lens = each(`"distance": 5500`, `"distance": 6499`)
  expect notes_for([(`"distance": 10000`, lens)]) == [
    "From row 3 on, seats are past the lens. Check that the projector is clear of their view and headroom.",
  ]
}

test "a row with no room to stand under the lens is removed" {
  hall = school_hall(`"distance": 5900, "height": 1700`, rows: 9)
  expect text(Plan(hall)) == """
    School Hall
    7 of 9 rows kept, on 12 platforms of 2000 x 1000. All lengths are in mm.

    Row  Distance  Needs   Height  Platforms  Beam margin  Headroom margin
      1      4500      0    floor          0          337             1300
      2      5500     56  removed          0          196             -600
      3      6500     12      200          2            -             1100
      4      7500    300      400          2            -              900
      5      8500    527      600          2            -              700
      6      9500    748      800          2            -              500
      7     10500    964     1000          2            -              300
      8     11500   1177     1200          2            -              100
      9     12500   1387  removed          0            -             -100

    Row 2 is removed: on 200 mm platforms, headroom under the projector would be 600 mm short.
    Row 9 is removed: on 1400 mm platforms, headroom would be 100 mm short.
    From row 3 on, seats are past the lens. Check that the projector is clear of their view and headroom.

    Height  To rent  In stock  Rows
       200        2         4  3
       400        2         4  4
       600        2         4  5
       800        2         2  6
      1000        2         2  7
      1200        2         2  8

    """
}

test "a lens between two rows takes headroom from the one behind" {
  hall = school_hall(`"distance": 6000, "height": 3200`, rows: 4)
  expect text(Plan(hall)) == """
    School Hall
    4 of 4 rows kept, on 6 platforms of 2000 x 1000. All lengths are in mm.

    Row  Distance  Needs  Height  Platforms  Beam margin  Headroom margin
      1      4500      0   floor          0         1333             1300
      2      5500     56     200          2         1441             1100
      3      6500    300     400          2            -              700
      4      7500    531     600          2            -              700

    From row 3 on, seats are past the lens. Check that the projector is clear of their view and headroom.

    Height  To rent  In stock  Rows
       200        2         4  2
       400        2         4  3
       600        2         4  4

    """
}
