// Decides how high each row is, and which rows have to go.
import ./geometry { Line, passes_over, passes_over_all_below }
import ./units { Length, PositiveLength }
import ./venue { Stock, Venue }

part row_rules, tally, row_lemmas, straight_seats

pub data Row {
  number: Int,
  // From the screen to the eyes and heads, which are halfway along the row's depth.
  distance: PositiveLength,
  // The least height that gives a view of the subtitles, if any height could be rented.
  needed: Size,
  // The lowest available height that does. It's 0 for the floor, and none if there isn't one.
  platform: Length?,
  // If it is, its headroom is measured to the projector in place of the ceiling.
  is_under_projector: Bool,
  // What's to spare under the beam and for standing up, which is negative if there's too little.
  // Without a platform they're for the needed height, which shows whether finding one would save
  // the row. A row behind the lens has no beam above it.
  beam_margin: Int?,
  headroom_margin: Int,
  // What the headroom margin would be with no projector.
  ceiling_margin: Int,
  // If `platform` is too high, the lowest height in the stock list that would save the row.
  lower_fit: LowerFit?,
}

// `left` is how many the kept rows in front leave, which is too few for another.
pub data LowerFit { height: PositiveLength, left: Int }

pub fn Row.breaks_beam(self) -> Bool { @beam_margin is some(margin) and margin < 0 }

pub fn Row.lacks_headroom(self) -> Bool { @headroom_margin < 0 }

pub fn Row.blames_projector(self) -> Bool { @is_under_projector and @lacks_headroom() }

// The height that the row is built at, or none if it's removed.
pub fn Row.height(self) -> Length? {
  if @breaks_beam() or @lacks_headroom() { none } else { @platform }
}

pub fn Row.is_kept(self) -> Bool { @height() is not none }

// Returns all the rows from the front, including those that are removed.
pub fn raise(venue: Venue) -> List<Row> {
  claim never panics
  claim result.size == venue.row_layout.count
  claim every i, row in result { follows_rules(venue, result[..i], row) }
  claim every i, row in result { is_described_truly(venue, result[..i], row) }

  // The harms: nobody who has a seat misses the subtitles, casts a shadow or hits their head, and
  // no platform is needed that can't be rented.
  claim every i, row in result {
    if row.height() is some(height) {
      sees_subtitles(venue, result[..i], row.distance, height) and fits_room(venue, i, height)
    }
  }

  claim is_within_stock(venue, result)

  // Nobody is sent to find more platforms for a row that's kept, or that the stock has enough for.
  claim every row in result {
    if row.lower_fit is some(fit) { not row.is_kept() and fit.left < platforms_for(venue, 1) }
  }

  var rows = List<Row>(), tally = Tally { highest_head: none, rows_by_height: Map() }
  for index in 0..venue.row_layout.count {
    // Each turn adds one row, and never overdraws the stock.
    invariant rows.size == index and is_within_stock(venue, rows)

    // Every head so far is in front of the next row.
    invariant every row in rows { row.distance < front_edge(venue, index) }

    // A row's rules look only at those in front, so adding another can't break them.
    invariant every i, row in rows { follows_rules(venue, rows[..i], row) }
    invariant every i, row in rows { is_described_truly(venue, rows[..i], row) }

    // The tally can stand in for the rows so far.
    invariant has_true_head(venue, rows, tally) and has_true_counts(rows, tally)

    row = next_row(venue, rows, tally)
    proof stays_within_stock(venue, rows, row)
    tally.add(venue, rows, row)
    rows.push(row)
  }

  rows
}

// From the lowest subtitles to a point above the last row's platform, if that row is kept.
fn line_over_last(venue: Venue, rows: [Row], above_platform: Length) -> Line? {
  claim is_over_last(venue, rows, above_platform, result)

  last = try rows.last()
  height = try last.height()
  Line {
    on_screen: venue.lowest_subtitles().subtitle_line,
    distance: last.distance,
    height: height + above_platform,
  }
}

fn next_row(venue: Venue, ahead: [Row], tally: Tally) -> Row {
  proved require ahead.size < venue.row_layout.count
  proved require every row in ahead { row.distance < front_edge(venue, ahead.size) }
  proved require has_true_head(venue, ahead, tally) and has_true_counts(ahead, tally)
  claim follows_rules(venue, ahead, result)
  claim is_described_truly(venue, ahead, result)

  number = ahead.size + 1
  front = venue.row_layout.front_of(number)
  distance = front + venue.row_layout.depth / 2
  needed = needed_height(venue, ahead, tally, distance)
  platform = lowest_available(venue, ahead, tally, needed)
  level = platform else needed
  is_under_projector = venue.projector.is_over(front, front + venue.row_layout.depth)
  overhead = if is_under_projector { venue.projector.underside() } else { venue.room.height }
  under_beam = beam_margin(venue, front, level)
  headroom_margin = overhead - level - venue.people.headroom
  least_margin = min(under_beam else headroom_margin, headroom_margin)
  proof fits_up_to(venue, ahead.size, level + least_margin)
  lower_fit = if platform is not none and least_margin < 0 {
    lowest_listed(venue, ahead, tally, from: needed, to: level + least_margin)
  } else {
    none
  }

  Row {
    number,
    distance,
    needed,
    platform,
    is_under_projector,
    beam_margin: under_beam,
    headroom_margin,
    ceiling_margin: venue.room.height - level - venue.people.headroom,
    lower_fit,
  }
}

fn needed_height(venue: Venue, ahead: [Row], tally: Tally, distance: PositiveLength) -> Size {
  proved require every row in ahead { row.distance < distance }
  proved require has_true_head(venue, ahead, tally)
  claim every height: Size {
    sees_subtitles(venue, ahead, distance, height) == (height >= result)
  }

  directly_ahead = line_over_last(venue, ahead, venue.blocking_height())
  prove every height: Size {
    sees_subtitles(venue, ahead, distance, height)
      == (sees_over(venue, directly_ahead, distance, height)
        and sees_over(venue, tally.highest_head, distance, height))
  } by {
    two_lines_decide_view(venue, ahead, tally, directly_ahead, distance, height)
  }

  max(
    height_to_clear(venue, directly_ahead, distance),
    height_to_clear(venue, tally.highest_head, distance),
  )
}

// The least height that puts a row's eyes on or above the line, if there is one.
fn height_to_clear(venue: Venue, sightline: Line?, distance: PositiveLength) -> Size {
  claim every height: Size {
    (height >= result) == sees_over(venue, sightline, distance, height)
  }

  line = sightline else return 0
  max(0, line.lowest_above(distance) - venue.people.eye_height)
}

// How many platforms of this height the rows stand on.
pub fn platforms_used(venue: Venue, rows: [Row], height: PositiveLength) -> Int {
  rows.count(row => row.height() == height) * venue.row_layout.platforms_per_row()
}

fn lowest_available(venue: Venue, ahead: [Row], tally: Tally, needed: Size) -> Length? {
  proved require ahead.size < venue.row_layout.count and has_true_counts(ahead, tally)
  claim if result is some(height) { height >= needed and is_available(venue, ahead, height) }
  claim every height: Size {
    if height >= needed and is_available(venue, ahead, height) {
      result is some(lowest) and lowest <= height
    }
  }

  if needed == 0 { return 0 }

  for stock in venue.platforms.stock {
    if stock.height < needed { continue }
    if tally.left_of(venue, stock) >= venue.row_layout.platforms_per_row() { return stock.height }
  }

  none
}

// The lowest height of the stock list in this range, however few of it are left.
fn lowest_listed(venue: Venue, ahead: [Row], tally: Tally, from: Int, to: Int) -> LowerFit? {
  proved require ahead.size < venue.row_layout.count and has_true_counts(ahead, tally)
  claim if result is some(fit) {
    from <= fit.height <= to and is_left_in_stock(venue, ahead, fit)
  }

  claim every stock in venue.platforms.stock {
    if from <= stock.height <= to { result is some(fit) and fit.height <= stock.height }
  }

  listed = venue.platforms.stock
  stock = try listed.get(listed.partition_point(stock => stock.height < from))
  if stock.height > to { return none }
  LowerFit { height: stock.height, left: tally.left_of(venue, stock) }
}

// People lean, so a head has to clear the beam anywhere in the row's depth. The beam's lower edge
// is straight, which makes it lowest at one end.
fn beam_margin(venue: Venue, front: PositiveLength, level: Size) -> Int? {
  claim (result is some(margin) and margin < 0) == not clears_beam(venue, front, level)
  claim (result is none) == (front >= venue.projector.distance)
  claim if result is some(margin) {
    clears_beam(venue, front, level + margin) and not clears_beam(venue, front, level + margin + 1)
  }

  projector = venue.projector
  if front >= projector.distance { return none }

  beam = Line {
    on_screen: venue.beam_bottom(),
    distance: projector.distance,
    height: projector.height,
  }

  back = min(front + venue.row_layout.depth, projector.distance)
  lowest = min(beam.highest_below(front), beam.highest_below(back))
  spare = lowest - projector.clearance - level - venue.people.head_height
  proof ends_decide_beam(venue, beam.on_screen, front, back, level)
  proof ends_decide_beam(venue, beam.on_screen, front, back, level + spare + 1)
  spare
}
