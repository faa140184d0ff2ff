// Straight lines that start on the screen: sightlines, and the lower edge of the beam.
import ./pictures { Level }
import ./units { PositiveLength }

// It starts `on_screen` above the floor, and is `height` up at `distance` from the screen.
pub data Line { on_screen: Level, distance: PositiveLength, height: Level }

// The line's height at `distance`, rounded down.
pub fn Line.highest_below(self, distance: PositiveLength) -> Int {
  claim every height: Int {
    (height <= result) == passes_over(@on_screen, @distance, @height, distance, height)
  }

  @on_screen + ((@height - @on_screen) * distance).floor_div(@distance)
}

// The line's height at `distance`, rounded up. If the line touches a head, that's the lowest eye
// that sees its start over that head.
pub fn Line.lowest_above(self, distance: PositiveLength) -> Int {
  claim every height: Int {
    (height >= result) == passes_over(@on_screen, distance, height, @distance, @height)
  }

  claim every height: Int {
    (height >= result) == passes_under(@on_screen, @distance, @height, distance, height)
  }

  @on_screen + ((@height - @on_screen) * distance).ceil_div(@distance)
}

// Whether the straight line from `on_screen` to the end point touches or passes above the other
// point. It's the line's equation multiplied out, so nothing is rounded.
pub spec fn passes_over(
  on_screen: Int,
  end_distance: Int,
  end_height: Int,
  distance: Int,
  height: Int,
) -> Bool {
  on_screen * (end_distance - distance) + end_height * distance >= height * end_distance
}

// Whether that line touches or passes below the other point.
pub spec fn passes_under(
  on_screen: Int,
  end_distance: Int,
  end_height: Int,
  distance: Int,
  height: Int,
) -> Bool {
  on_screen * (end_distance - distance) + end_height * distance <= height * end_distance
}

// A line that passes over a point passes over all that's below the line through that point.
pub proof fn passes_over_all_below(
  on_screen: Int,
  end_distance: PositiveLength,
  end_height: Int,
  distance: PositiveLength,
  height: Int,
) {
  require passes_over(on_screen, end_distance, end_height, distance, height)
  claim every other_distance: PositiveLength, other_height: Int {
    if passes_over(on_screen, distance, height, other_distance, other_height) {
      passes_over(on_screen, end_distance, end_height, other_distance, other_height)
    }
  }
}

// If a line is no higher than `height` at two distances, nor is it anywhere between them, even if
// it starts lower on the screen.
pub proof fn is_highest_at_an_end(
  line: Line,
  near: PositiveLength,
  far: PositiveLength,
  height: Int,
) {
  require near <= far <= line.distance
  claim if passes_under(line.on_screen, line.distance, line.height, near, height)
      and passes_under(line.on_screen, line.distance, line.height, far, height) {
    every on_screen in 0..=line.on_screen {
      every distance in near..=far {
        passes_under(on_screen, line.distance, line.height, distance, height)
      }
    }
  }
}
