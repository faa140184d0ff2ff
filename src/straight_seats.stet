// The proof that seats change no row unless they're staggered. None of this runs.
part of rows

// Neither venue is staggered, and they differ at most in their seats and their shoulder height.
spec fn differ_by_straight_seats(one: Venue, other: Venue) -> Bool {
  not one.is_staggered()
    and not other.is_staggered()
    and one.room == other.room
    and one.projector == other.projector
    and one.people.eye_height == other.people.eye_height
    and one.people.head_height == other.people.head_height
    and one.people.headroom == other.people.headroom
    and one.pictures == other.pictures
    and one.row_layout == other.row_layout
    and one.platforms == other.platforms
}

pub proof fn straight_seats_change_no_row(one: Venue, other: Venue) {
  require differ_by_straight_seats(one, other)
  claim raise(one) == raise(other)

  rules_decide_rows(one, other, raise(one), raise(other), one.row_layout.count)
}

// The rules allow only one answer for each row, and it's the same in both venues.
proof fn rules_decide_rows(one: Venue, other: Venue, rows: [Row], others: [Row], count: Size) {
  require differ_by_straight_seats(one, other) and count <= rows.size and count <= others.size
  require every i, row in rows {
    follows_rules(one, rows[..i], row) and is_described_truly(one, rows[..i], row)
  }

  require every i, row in others {
    follows_rules(other, others[..i], row) and is_described_truly(other, others[..i], row)
  }

  claim rows[..count] == others[..count]

  if count > 0 {
    rules_decide_rows(one, other, rows, others, count - 1)
    rules_decide_row(one, other, rows[..count - 1], rows[count - 1], others[count - 1])
  }
}

proof fn rules_decide_row(one: Venue, other: Venue, ahead: [Row], row: Row, twin: Row) {
  require differ_by_straight_seats(one, other)
  require follows_rules(one, ahead, row) and is_described_truly(one, ahead, row)
  require follows_rules(other, ahead, twin) and is_described_truly(other, ahead, twin)
  claim row == twin

  prove every height: Int {
    sees_subtitles(one, ahead, row.distance, height)
      == sees_subtitles(other, ahead, twin.distance, height)
  }

  prove row.needed == twin.needed
  prove row.platform == twin.platform
  prove row.beam_margin == twin.beam_margin
  prove every height: Int {
    would_save(one, ahead, row, height) == would_save(other, ahead, twin, height)
  }

  prove row.lower_fit?.height == twin.lower_fit?.height

  // No height is listed twice, so the same number are left of it.
  listed = one.platforms.stock
  prove every j in 0..listed.size {
    every i in 0..j { listed[i].height < listed[j].height }
  }

  prove row.lower_fit?.left == twin.lower_fit?.left
}
