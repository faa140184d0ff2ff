const screen = Screen { width: 6400, height: 3600, bottom: 1500 }

fn fitted(ratio: Str, subtitle_percent: Percent = 5) -> Picture {
  screen.fit(Shape {
    name: "Film",
    ratio: Ratio.read(ratio) else panic("that's a ratio"),
    subtitle_percent,
  })
}

test "a ratio reads back as it was written" {
  text = each("16:9", "2.39:1", "1.375:1", "2048:858", "10:100")
  expect Ratio.read(text)?.label() == text
}

test "a ratio has two positive terms" {
  expect Ratio.read(each("", "2.39", "0:1", "1:0", "-4:3", "4:3:2", "wide:1", "1.3333:1")) is none
}

test "a picture of the screen's own shape needs no masking" {
  expect fitted("16:9").masking == Masking { left: 0, right: 0, top: 0, bottom: 0 }
}

test "a wide picture is masked above and below, which lifts its subtitles" {
  scope = fitted("2.39:1")
  expect (scope.width, scope.height) == (6400, 2677)
  expect scope.masking == Masking { left: 0, right: 0, top: 462, bottom: 461 }
  expect (scope.bottom, scope.subtitle_line) == (1961, 2094)
}

test "a narrow picture is masked at the sides" {
  silent = fitted("4:3")
  expect (silent.width, silent.height) == (4800, 3600)
  expect silent.masking == Masking { left: 800, right: 800, top: 0, bottom: 0 }
  expect (silent.bottom, silent.subtitle_line) == (1500, 1680)
}

// The picture is 2677 high, and starts at 1961.
fn scope_subtitle_line(percent: Percent) -> Level { fitted("2.39:1", percent).subtitle_line }

test scope_subtitle_line {
  0   => 1961
  1   => 1987
  50  => 3299
  100 => 4638
}
