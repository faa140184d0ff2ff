import ./samples { studio }

fn notes_for(changes: [(Str, Str)]) -> List<Text> { notes(Plan(studio(changes))) }

test "a removal says how much headroom is missing" {
  expect notes_for([("1320", `1320, "headroom": 3130`)])
    == ["Row 4 is removed: on 900 mm platforms, headroom would be 30 mm short."]
}

test "a removal says how much of the beam's clearance is missing" {
  expect notes_for([(`"height": 3500`, `"height": 3500, "clearance": 700`)])
    == ["Row 1 is removed: on the floor, heads would be 80 mm too near the beam."]
}

test "a removal gives both causes" {
  expect notes_for([("1320", `1320, "headroom": 3130`), (`"height": 3500`, `"height": 2700`)])[0]
    .ends_with("heads would be 80 mm into the beam and headroom would be 30 mm short.")
}

test "a shortage says whether more platforms would help" {
  sold_out = (`900, "count": 2`, `900, "count": 1`)
  sentence = "Row 4 is removed: no height of 607 mm or more has enough platforms left."
  expect notes_for([sold_out]) == [sentence]
  expect notes_for([sold_out, ("1320", `1320, "headroom": 3400`)])
    == ["{sentence} Even with them, headroom would be 7 mm short."]
}

test "rows under or behind the projector get a warning" {
  lens = each(`"distance": 5500`, `"distance": 6499`)
  expect notes_for([(`"distance": 10000`, lens)]) == [
    "From row 3 on, seats are past the lens. Check that the projector is clear of their view and headroom.",
  ]
}
