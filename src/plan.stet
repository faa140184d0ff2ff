// The one answer that the report, the drawings and the platform list are all made from.
import ./rows { Row, follows_rules, platforms_used, raise }
import ./units { Length, PositiveLength, max_length }
import ./venue { Platforms, Spares, Venue }

pub data OrderLine {
  height: PositiveLength,
  // How many the kept rows stand on.
  under_rows: Size,
  spares: Spares = 0,
  in_stock: Size,
  row_numbers: List<Int>,
}

pub fn OrderLine.rental_count(self) -> Int {
  claim never panics

  // A Plan's claims use this count, so a slip here mustn't be able to change what they mean.
  claim result - @spares == @under_rows

  @under_rows + @spares
}

pub type Plan {
  pub readonly venue: Venue,
  pub readonly rows: List<Row>,
  // The platforms to rent, lowest first.
  pub readonly order: List<OrderLine>,
}
  claim @rows.size == @venue.row_layout.count
  claim every i, row in @rows { follows_rules(@venue, @rows[..i], row) }

  // Less its spares, the order has just the platforms that the kept rows stand on, and each height
  // once.
  claim every line in @order { is_right_line(@venue, @rows, line) }
  claim every i in 1..@order.size { @order[i - 1].height < @order[i].height }
  claim every row in @rows {
    if row.height() is some(height) and height > 0 {
      any line in @order { line.height == height }
    }
  }

  // Each line names just the kept rows that stand on its height, from the front.
  claim every line in @order {
    line.row_numbers == @rows.filter(row => row.height() == line.height).map(row => row.number)
  }

  // A crew that follows a line never builds a row at the wrong height, or one that was removed.
  claim every line in @order {
    every number in line.row_numbers {
      1 <= number <= @rows.size and @rows[number - 1].height() == line.height
    }
  }

  // What a line says is in stock is what the organizer listed for its height.
  claim every line in @order {
    any stock in @venue.platforms.stock {
      stock.height == line.height and stock.count == line.in_stock
    }
  }

  // The order never exceeds the stock.
  claim every line in @order {
    any stock in @venue.platforms.stock {
      stock.height == line.height and line.rental_count() <= stock.count
    }
  }

  // A height has the spares that were asked for, and fewer only if all its stock is rented.
  claim every line in @order {
    line.spares == @venue.platforms.spares
      or (line.spares < @venue.platforms.spares and line.rental_count() == line.in_stock)
  }

spec fn is_right_line(venue: Venue, rows: [Row], line: OrderLine) -> Bool {
  per_row = venue.row_layout.platforms_across * venue.row_layout.platforms_deep
  line.under_rows > 0
    and line.under_rows == rows.count(row => row.height() == line.height) * per_row
    and line.under_rows == line.row_numbers.size * per_row
}

pub fn Plan.new(take venue: Venue) -> Plan {
  // Every venue gets a plan, so the rules never hold just because planning gave up.
  claim never panics
  claim terminates
  claim result.venue == old venue and result.rows == raise(old venue)

  rows = raise(venue)
  var order = List<OrderLine>()
  for at, stock in venue.platforms.stock {
    invariant every i in 1..order.size { order[i - 1].height < order[i].height }
    invariant every line in order {
      at > 0 and line.height <= venue.platforms.stock[at - 1].height
    }

    invariant every done in venue.platforms.stock[..at] {
      if rows.any(row => row.height() == done.height) {
        any line in order { line.height == done.height }
      }
    }

    under_rows = platforms_used(venue, rows, stock.height)
    if under_rows == 0 { continue }

    // Spares may neither change a row nor exceed the stock, so they come from what the rows leave.
    spares = min(venue.platforms.spares, stock.count - under_rows)
    row_numbers = rows.filter(row => row.height() == stock.height).map(row => row.number)
    order.push(OrderLine {
      height: stock.height,
      under_rows,
      spares,
      in_stock: stock.count,
      row_numbers,
    })
  }

  Plan { venue, rows, order }
}

pub fn Plan.platforms_under_rows(self) -> Int {
  claim never panics

  // Less its spares, the list's total is what a crew gets by adding up the platforms under each row
  // of the drawing.
  claim result == @rows.sum(row => @platforms_under(row))

  proof order_adds_up(@order, @rows, @venue.row_layout.platforms_per_row(), max_length)
  @order.sum(line => line.under_rows)
}

pub fn Plan.spare_count(self) -> Int { @order.sum(line => line.spares) }

pub fn Plan.rental_count(self) -> Int {
  claim never panics
  claim result == @order.sum(line => line.rental_count())
  claim result - @spare_count() == @rows.sum(row => @platforms_under(row))

  @platforms_under_rows() + @spare_count()
}

pub fn Plan.kept_count(self) -> Int { @rows.count(row => row.is_kept()) }

pub fn Plan.platforms_under(self, row: Row) -> Int {
  claim if row.height() is none or row.height() == 0 {
    result == 0
  } else {
    result == @venue.row_layout.platforms_across * @venue.row_layout.platforms_deep
  }

  if row.height() is some(height) and height > 0 {
    @venue.row_layout.platforms_per_row()
  } else {
    0
  }
}

pub fn Plan.seats_in(self, row: Row) -> Length {
  if row.is_kept() and @venue.seat_layout is some(layout) { layout.count_in(row.number) } else { 0 }
}

// How far each of the row's seats is from its left end.
pub fn Plan.seat_edges(self, row: Row) -> List<Int> {
  // The seats that are counted are those that have a place, and a removed row has none.
  claim result.size == @seats_in(row)
  claim if row.height() is not none and @venue.seat_layout is some(layout) {
    result == layout.edges_in(row.number)
  } else {
    result.is_empty()
  }

  if row.is_kept() and @venue.seat_layout is some(layout) {
    layout.edges_in(row.number)
  } else {
    []
  }
}

pub fn Plan.seat_count(self) -> Int {
  claim never panics
  claim result == @rows.sum(row => @seat_edges(row).size)

  @rows.sum(row => @seats_in(row))
}

// With any number of spares, the room is built and seated as it is with none.
pub proof fn spares_stay_in_the_van(venue: Venue, without: Venue) {
  require without == Venue { ..venue, platforms: Platforms { ..venue.platforms, spares: 0 } }
  claim Plan(venue).rows == Plan(without).rows
  claim every row in Plan(venue).rows {
    Plan(venue).platforms_under(row) == Plan(without).platforms_under(row)
      and Plan(venue).seat_edges(row) == Plan(without).seat_edges(row)
  }
}

spec fn is_raised_up_to(row: Row, limit: Int) -> Bool {
  row.height() is some(height) and 0 < height <= limit
}

spec fn platforms_up_to(rows: [Row], per_row: Int, limit: Int) -> Int {
  rows.sum(row => if is_raised_up_to(row, limit) { per_row } else { 0 })
}

// Counting platforms height by height gives the same total as counting them row by row.
proof fn order_adds_up(order: [OrderLine], rows: [Row], per_row: Int, limit: Int) {
  require every i in 1..order.size { order[i - 1].height < order[i].height }
  require every line in order {
    line.height <= limit
      and line.under_rows == rows.count(row => row.height() == line.height) * per_row
  }

  require every row in rows {
    if is_raised_up_to(row, limit) {
      any line in order { row.height() == line.height }
    }
  }

  claim order.sum(line => line.under_rows) == platforms_up_to(rows, per_row, limit)

  if order.last() is some(highest) {
    order_adds_up(order[..order.size - 1], rows, per_row, highest.height - 1)
    split_off_height(rows, per_row, highest.height, limit)
  }
}

proof fn split_off_height(rows: [Row], per_row: Int, highest: PositiveLength, limit: Int) {
  require every row in rows { is_raised_up_to(row, limit) == is_raised_up_to(row, highest) }
  claim platforms_up_to(rows, per_row, limit)
    == platforms_up_to(rows, per_row, highest - 1)
      + rows.count(row => row.height() == highest) * per_row

  if rows.size > 0 {
    split_off_height(rows[..rows.size - 1], per_row, highest, limit)
  }
}
