import ./sample_venues { cramped_studio, studio }

// The words of each text whose class begins with this.
fn words_of(plan: Plan, class: Str) -> List<Text> {
  Schedule(View { left: 0, base: 0, scale: 0.1 }, plan, 0).parts
    .filter(part => part.text().starts_with("<text class='{class}"))
    .filter_map(part => "{(try part.text().cut('>').1).cut('<').0}")
}

test "the rows, the list and the notes agree" {
  plan = cramped_studio().plan()
  expect words_of(plan, "row-height") == ["floor", "150", "400", "removed"]
  expect words_of(plan, "row-count") == ["0", "2", "2", "0"]
  expect words_of(plan, "order") == ["150", "2", "2", "2", "400", "2", "5", "3"]
  expect words_of(plan, "alert") == [
    "Row 4 is removed: on 900 mm platforms, headroom would be 1 mm short.",
    "Steps and guard rails aren&#39;t planned. The highest row is 400 mm up.",
  ]
}

test "each row has its front edge and the height that it needs" {
  expect words_of(studio().plan(), "quiet middle")
    == ["3500", "0", "4500", "150", "5500", "324", "6500", "607"]
}

test "the total is of platforms" {
  expect words_of(studio().plan(), "strong end") == ["Total", "6"]
}

test "spares have a column and a total" {
  plan = studio().set("platforms.spares", 1).plan()
  expect words_of(plan, "quiet end") == ["Height", "To rent", "Spare", "In stock"]
  expect words_of(plan, "order end")
    == ["150", "2", "0", "2", "400", "3", "1", "5", "900", "2", "0", "2"]
  expect words_of(plan, "strong end") == ["Total", "7", "1"]
}

test "only a removed row's column is red" {
  plan = cramped_studio().plan()
  expect words_of(plan, "strong middle alert") == ["4"]
}

test "each row has its seats, if the venue gives them" {
  plan = cramped_studio().set("seats.width", 500).plan()
  expect words_of(plan, "row-seats") == ["8", "8", "8", "0"]
  expect words_of(studio().plan(), "row-seats").is_empty()
}

test "a note explains the sightlines of staggered seats" {
  staggered = each(true, false)
  plan = studio().with_staggered_seats().set("seats.staggered", staggered).plan()
  note = "Seats are staggered, so sightlines pass between the heads of the row directly ahead."
  expect words_of(plan, "quiet").has(note) == staggered
}
