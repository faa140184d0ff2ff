import ./sample_venues { Sample, studio }
import ./venue { Projector }

fn rows_of(sample: Sample) -> List<Row> { raise(sample.venue()) }

fn heights(rows: [Row]) -> List<Int?> { rows.map(row => row.height()) }

fn heights_with_lens(distance: PositiveLength, height: Length) -> List<Int?> {
  heights(rows_of(studio().set("projector", Projector { distance, height })))
}

// Row 2 looks over a head that's 120 above the subtitles, so it needs 120 * 5 / 4. Row 3 needs
// 270 * 6 / 5, and row 4 needs 520 * 7 / 6, which is just too much for a platform of 600.
test "each row gets the lowest height that clears the heads in front" {
  rows = rows_of(studio())
  expect rows.map(row => row.needed) == [0, 150, 324, 607]
  expect heights(rows) == [0, 150, 400, 900]
}

test "a platform that's a millimetre too low isn't used" {
  rows = rows_of(studio().without_stock(height: 150).with_stock(height: 149, count: 2))
  expect rows[1].height() == 400
}

test "a height is passed over if too few are left for a whole row" {
  expect rows_of(studio().with_stock(height: 400, count: 1))[2].height() == 600
}

test "under a high screen every row stays on the floor" {
  expect heights(rows_of(studio().set("screen.bottom", 2000))) == [0, 0, 0, 0]
}

test "the picture with the lowest subtitles decides, wherever it's listed" {
  pictures = `[{"name": "Strip", "shape": "8:1"}, {"name": "Wide", "shape": "2:1"}]`
  rows = rows_of(studio().set_json("pictures", pictures))
  expect heights(rows) == [0, 150, 400, 900]
}

test "a row is removed if nothing in stock is high enough" {
  rows = rows_of(studio().with_stock(height: 900, count: 0))
  expect heights(rows) == [0, 150, 400, none]
  expect (rows[3].needed, rows[3].platform) == (607, none)
}

test "a row is removed if it lacks a millimetre of headroom" {
  expect heights(rows_of(studio().set("people.headroom", 3100))) == [0, 150, 400, 900]
  expect heights(rows_of(studio().set("people.headroom", 3101))) == [0, 150, 400, none]
}

// The beam is 2660 up at the front of row 4, whose heads reach 2220.
test "a row is removed if it's a millimetre too near the beam" {
  expect heights(rows_of(studio().set("projector.clearance", 440))) == [0, 150, 400, 900]
  expect heights(rows_of(studio().set("projector.clearance", 441))) == [0, 150, 400, none]
}

test "a removed row blocks nobody's view" {
  rows = rows_of(studio().set("projector.clearance", 700))
  expect heights(rows) == [none, 0, 150, 400]
}

test "rows behind the lens can't break the beam, and get the platforms of a removed row" {
  low_lens = studio().set("projector", Projector { distance: 5499, height: 1460 })
  rows = rows_of(low_lens)
  expect heights(rows) == [0, none, 400, 900]
  expect rows.map(row => row.beam_margin) == [9, -76, none, none]

  few = rows_of(low_lens.without_stock(height: 150).with_stock(height: 180, count: 2))
  expect (few[1].platform, few[1].height(), few[2].height()) == (180, none, 180)
}

// Row 3 starts at 5500.
test "a row that starts at the lens is clear of the beam, but under the projector" {
  rows = rows_of(studio().set("projector", Projector { distance: 5500, height: 1460 }))
  expect heights(rows) == [0, none, none, 400]
  expect rows.map(row => row.beam_margin) == [9, -76, none, none]
  expect rows.map(row => row.blames_projector()) == [false, false, true, false]
}

test "a row is removed if it lacks a millimetre under the lens" {
  expect heights_with_lens(distance: 7499, height: 3000) == [0, 150, 400, 900]
  expect heights_with_lens(distance: 7499, height: 2999) == [0, 150, 400, none]
  expect heights_with_lens(distance: 7500, height: 2999) == [0, 150, 400, 900]
}

test "a sightline that just touches a shoulder is clear" {
  expect rows_of(studio().with_staggered_seats(shoulder_height: 1200))[1].needed == 0
  expect rows_of(studio().with_staggered_seats(shoulder_height: 1201))[1].needed == 2
}

// Rows 1 and 2 are on the floor. Row 4 needs 120 * 7 / 4 for row 1, and only 120 * 7 / 5 for row 2.
test "staggered, the head that's hardest to see over may be further forward than the nearest" {
  rows = rows_of(studio().with_staggered_seats(shoulder_height: 900))
  expect rows.map(row => row.needed) == [0, 0, 180, 210]
}

test "seats that aren't staggered change no row" {
  seated = studio().set("seats.width", 500).set("people.shoulder_height", 900)
  expect rows_of(seated) == rows_of(studio())
}
