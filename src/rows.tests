import ./samples { studio, with_seats, with_shoulders }

fn heights(rows: [Row]) -> List<Int?> { rows.map(row => row.height()) }

// Row 2 looks over a head that's 120 above the subtitles, so it needs 120 * 5 / 4. Row 3 needs
// 270 * 6 / 5, and row 4 needs 520 * 7 / 6, which is just too much for a platform of 600.
test "each row gets the lowest height that clears the heads in front" {
  rows = raise(studio())
  expect rows.map(row => row.needed) == [0, 150, 324, 607]
  expect heights(rows) == [0, 150, 400, 900]
}

test "a platform that's a millimetre too low isn't used" {
  expect raise(studio([("150", "149")]))[1].height() == 400
}

test "a height is passed over if too few are left for a whole row" {
  expect raise(studio([(`400, "count": 5`, `400, "count": 1`)]))[2].height() == 600
}

test "under a high screen every row stays on the floor" {
  expect heights(raise(studio([("1100", "2000")]))) == [0, 0, 0, 0]
}

test "the picture with the lowest subtitles decides, wherever it's listed" {
  rows = raise(studio([(`[{"name"`, `[{"name": "Strip", "shape": "8:1"}, {"name"`)]))
  expect heights(rows) == [0, 150, 400, 900]
}

test "a row is removed if nothing in stock is high enough" {
  rows = raise(studio([(`900, "count": 2`, `900, "count": 0`)]))
  expect heights(rows) == [0, 150, 400, none]
  expect (rows[3].needed, rows[3].platform) == (607, none)
}

test "a row is removed if it lacks a millimetre of headroom" {
  expect heights(raise(studio([("1320", `1320, "headroom": 3100`)]))) == [0, 150, 400, 900]
  expect heights(raise(studio([("1320", `1320, "headroom": 3101`)]))) == [0, 150, 400, none]
}

// The beam is 2660 up at the front of row 4, whose heads reach 2220.
test "a row is removed if it's a millimetre too near the beam" {
  lens = `"height": 3500`
  expect heights(raise(studio([(lens, `"height": 3500, "clearance": 440`)]))) == [0, 150, 400, 900]
  expect heights(raise(studio([(lens, `"height": 3500, "clearance": 441`)]))) == [0, 150, 400, none]
}

test "a removed row blocks nobody's view" {
  rows = raise(studio([(`"height": 3500`, `"height": 3500, "clearance": 700`)]))
  expect heights(rows) == [none, 0, 150, 400]
}

test "rows behind the lens can't break the beam, and get the platforms of a removed row" {
  rows = raise(studio([(`10000, "height": 3500`, `5499, "height": 1460`)]))
  expect heights(rows) == [0, none, 400, 900]
  expect rows.map(row => row.beam_margin) == [9, -76, none, none]

  few = raise(studio([(`10000, "height": 3500`, `5499, "height": 1460`), ("150", "180")]))
  expect (few[1].platform, few[1].height(), few[2].height()) == (180, none, 180)
}

// Row 3 starts at 5500.
test "a row that starts at the lens is clear of the beam, but under the projector" {
  rows = raise(studio([(`10000, "height": 3500`, `5500, "height": 1460`)]))
  expect heights(rows) == [0, none, none, 400]
  expect rows.map(row => row.beam_margin) == [9, -76, none, none]
  expect rows.map(row => row.blames_projector()) == [false, false, true, false]
}

test "a row is removed if it lacks a millimetre under the lens" {
  lens = `10000, "height": 3500`
  expect heights(raise(studio([(lens, `7499, "height": 3000`)]))) == [0, 150, 400, 900]
  expect heights(raise(studio([(lens, `7499, "height": 2999`)]))) == [0, 150, 400, none]
  expect heights(raise(studio([(lens, `7500, "height": 2999`)]))) == [0, 150, 400, 900]
}

const staggered = `"width": 500, "staggered": true`

test "a sightline that just touches a shoulder is clear" {
  expect raise(studio([with_seats(staggered), with_shoulders(1200)]))[1].needed == 0
  expect raise(studio([with_seats(staggered), with_shoulders(1201)]))[1].needed == 2
}

// Rows 1 and 2 are on the floor. Row 4 needs 120 * 7 / 4 for row 1, and only 120 * 7 / 5 for row 2.
test "staggered, the head that's hardest to see over may be further forward than the nearest" {
  rows = raise(studio([with_seats(staggered), with_shoulders(900)]))
  expect rows.map(row => row.needed) == [0, 0, 180, 210]
}

test "seats that aren't staggered change no row" {
  expect raise(studio([with_seats(`"width": 500`), with_shoulders(900)])) == raise(studio())
}
