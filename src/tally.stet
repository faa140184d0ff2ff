// Sums up the rows in front, so that a row takes no longer to plan because there are many of them.
part of rows

// A function that takes a tally may take the rows in front too, as `ahead`. Its claims use them to
// show that the tally is true of them.
type Tally {
  // From the lowest subtitles to the top of the head that's hardest to see over. It leaves out
  // the last row, whose heads the next one may look between.
  highest_head: Line?,
  rows_by_height: Map<Int, Size>,
}

fn Tally.rows_on(self, height: Int) -> Size { @rows_by_height.get(height) else 0 }

fn Tally.left_of(self, venue: Venue, stock: Stock) -> Int {
  stock.count - @rows_on(stock.height) * venue.row_layout.platforms_per_row()
}

fn Tally.add(edit self, venue: Venue, ahead: [Row], row: Row) {
  proved require has_true_head(venue, ahead, self) and has_true_counts(ahead, self)
  proved require ahead.size < venue.row_layout.count
  claim has_true_head(venue, ahead + [row], self) and has_true_counts(ahead + [row], self)

  if row.height() is some(height) { @rows_by_height[height] = @rows_on(height) + 1 }

  // The row before this one is no longer the last, so its heads count from here on. If seats are
  // staggered, they may be easier to see over than those further forward.
  head = line_over_last(venue, ahead, venue.people.head_height) else return
  if @highest_head is some(highest) {
    if head.height <= highest.highest_below(head.distance) { return }
    proof passes_over_all_below(
      head.on_screen, head.distance, head.height, highest.distance, highest.height,
    )
  }

  @highest_head = head
}

// Of all the rows but the last, the tally's line touches a head, and no head is above it.
spec fn has_true_head(venue: Venue, rows: [Row], tally: Tally) -> Bool {
  subtitles = venue.lowest_subtitles().subtitle_line
  head_height = venue.people.head_height
  match tally.highest_head {
    some(head) => head.on_screen == subtitles
      and (any i in 0..rows.size - 1 {
        rows[i].distance == head.distance
          and rows[i].height() is some(theirs)
          and theirs + head_height == head.height
      })
      and every i in 0..rows.size - 1 {
        if rows[i].height() is some(theirs) {
          passes_over(subtitles, head.distance, head.height, rows[i].distance, theirs + head_height)
        }
      }
    none => every i in 0..rows.size - 1 { rows[i].height() is none }
  }
}

spec fn has_true_counts(rows: [Row], tally: Tally) -> Bool {
  every height: Int { tally.rows_on(height) == rows_at(rows, height) }
}
