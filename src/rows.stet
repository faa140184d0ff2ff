// Decides how high each row is, and which rows have to go.
import ./geometry { Line, passes_over }
import ./units { Length, PositiveLength }
import ./venue { Venue }

part row_rules

pub data Row {
  number: Int,
  // From the screen to the eyes and heads, which are halfway along the row's depth.
  distance: PositiveLength,
  // The least height that gives a view of the subtitles, if any height could be rented.
  needed: Size,
  // The lowest available height that does. It's 0 for the floor, and none if there isn't one.
  platform: Length?,
  // What's to spare under the beam and the ceiling, which is negative if there's too little.
  // Without a platform they're for the needed height, which shows whether finding one would save
  // the row. A row behind the lens has no beam above it.
  beam_margin: Int?,
  headroom_margin: Int,
}

pub fn Row.breaks_beam(self) -> Bool { @beam_margin is some(margin) and margin < 0 }

pub fn Row.lacks_headroom(self) -> Bool { @headroom_margin < 0 }

// The height that the row is built at, or none if it's removed.
pub fn Row.height(self) -> Length? {
  if @breaks_beam() or @lacks_headroom() { none } else { @platform }
}

pub fn Row.is_kept(self) -> Bool { @height() is not none }

// Returns all the rows from the front, including those that are removed.
pub fn raise(venue: Venue) -> List<Row> {
  claim never panics
  claim result.size == venue.seating.count
  claim every i, row in result { follows_rules(venue, result[..i], row) }
  claim every i, row in result { is_described_truly(venue, result[..i], row) }

  // The harms: nobody who has a seat misses the subtitles, casts a shadow or hits the ceiling, and
  // no platform is needed that can't be rented.
  claim every i, row in result {
    if row.height() is some(height) {
      sees_subtitles(venue, result[..i], row.distance, height) and fits_room(venue, i, height)
    }
  }

  claim is_within_stock(venue, result)

  var rows = List<Row>()
  for index in 0..venue.seating.count {
    invariant rows.size == index and is_within_stock(venue, rows)
    invariant every row in rows { row.distance < front_edge(venue, index) }
    invariant every i, row in rows { follows_rules(venue, rows[..i], row) }
    invariant every i, row in rows { is_described_truly(venue, rows[..i], row) }

    rows.push(next_row(venue, rows))
  }

  rows
}

fn next_row(venue: Venue, ahead: [Row]) -> Row {
  proved require ahead.size < venue.seating.count
  proved require every row in ahead { row.distance < front_edge(venue, ahead.size) }
  claim follows_rules(venue, ahead, result)
  claim is_described_truly(venue, ahead, result)

  number = ahead.size + 1
  front = venue.seating.front_of(number)
  distance = front + venue.seating.depth / 2
  needed = needed_height(venue, ahead, distance)
  platform = lowest_available(venue, ahead, needed)
  level = platform else needed
  Row {
    number,
    distance,
    needed,
    platform,
    beam_margin: beam_margin(venue, front, level),
    headroom_margin: venue.room.height - level - venue.people.headroom,
  }
}

fn needed_height(venue: Venue, ahead: [Row], distance: PositiveLength) -> Size {
  require every row in ahead { row.distance < distance }
  claim every height: Size {
    sees_subtitles(venue, ahead, distance, height) == (height >= result)
  }

  on_screen = venue.lowest_subtitles().subtitle_line
  var needed = 0
  for row in ahead {
    height = row.height() else continue
    over_head = Line {
      on_screen,
      distance: row.distance,
      height: height + venue.people.head_height,
    }

    needed = max(needed, over_head.lowest_above(distance) - venue.people.eye_height)
  }

  needed
}

// How many platforms of this height the rows stand on.
pub fn platforms_used(venue: Venue, rows: [Row], height: PositiveLength) -> Int {
  rows.count(row => row.height() == height) * venue.seating.platforms_per_row()
}

fn lowest_available(venue: Venue, ahead: [Row], needed: Size) -> Length? {
  claim if result is some(height) { height >= needed and is_available(venue, ahead, height) }
  claim every height: Size {
    if height >= needed and is_available(venue, ahead, height) {
      result is some(lowest) and lowest <= height
    }
  }

  if needed == 0 { return 0 }

  for stock in venue.platforms.stock {
    if stock.height < needed { continue }
    left = stock.count - platforms_used(venue, ahead, stock.height)
    if left >= venue.seating.platforms_per_row() { return stock.height }
  }

  none
}

// People lean, so a head has to clear the beam anywhere in the row's depth. The beam's underside is
// straight, which makes it lowest at one end.
fn beam_margin(venue: Venue, front: PositiveLength, level: Size) -> Int? {
  claim (result is some(margin) and margin < 0) == not clears_beam(venue, front, level)
  claim (result is none) == (front >= venue.projector.distance)
  claim if result is some(margin) {
    clears_beam(venue, front, level + margin) and not clears_beam(venue, front, level + margin + 1)
  }

  lens = venue.projector
  if front >= lens.distance { return none }

  underside = Line { on_screen: venue.beam_bottom(), distance: lens.distance, height: lens.height }
  back = min(front + venue.seating.depth, lens.distance)
  lowest = min(underside.highest_below(front), underside.highest_below(back))
  lowest - lens.clearance - level - venue.people.head_height
}
