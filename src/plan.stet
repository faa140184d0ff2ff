// The one answer that the report, the drawings and the platform list are all made from.
import ./rows { Row, platforms_used, raise }
import ./units { PositiveLength }
import ./venue { Venue }

pub data OrderLine { height: PositiveLength, count: Int, in_stock: Size, row_numbers: List<Int> }

pub type Plan {
  pub readonly venue: Venue,
  pub readonly rows: List<Row>,
  // The platforms to rent, lowest first.
  pub readonly order: List<OrderLine>,
}
  // The order has just the platforms that the kept rows stand on, and each height once.
  claim every line in @order { is_right_line(@venue, @rows, line) }
  claim every i in 1..@order.size { @order[i - 1].height < @order[i].height }
  claim every row in @rows {
    if row.height() is some(height) and height > 0 {
      any line in @order { line.height == height }
    }
  }

  // Each line names just the kept rows that stand on its height, from the front.
  claim every line in @order {
    line.row_numbers == @rows.filter(row => row.height() == line.height).map(row => row.number)
  }

  // A crew that follows a line never builds a row at the wrong height, or one that was removed.
  claim every line in @order {
    every number in line.row_numbers {
      1 <= number <= @rows.size and @rows[number - 1].height() == line.height
    }
  }

  // What a line says is in stock is what the organizer listed for its height.
  claim every line in @order {
    any stock in @venue.platforms.stock {
      stock.height == line.height and stock.count == line.in_stock
    }
  }

  // The order never exceeds the stock.
  claim every line in @order {
    any stock in @venue.platforms.stock {
      stock.height == line.height and line.count <= stock.count
    }
  }

spec fn is_right_line(venue: Venue, rows: [Row], line: OrderLine) -> Bool {
  per_row = venue.seating.platforms_across * venue.seating.platforms_deep
  line.count > 0
    and line.count == rows.count(row => row.height() == line.height) * per_row
    and line.count == line.row_numbers.size * per_row
}

pub fn Plan.new(take venue: Venue) -> Plan {
  claim result.venue == old venue and result.rows == raise(old venue)

  rows = raise(venue)
  var order = List<OrderLine>()
  for at, stock in venue.platforms.stock {
    invariant every i in 1..order.size { order[i - 1].height < order[i].height }
    invariant every line in order {
      at > 0 and line.height <= venue.platforms.stock[at - 1].height
    }

    invariant every done in venue.platforms.stock[..at] {
      if rows.any(row => row.height() == done.height) {
        any line in order { line.height == done.height }
      }
    }

    count = platforms_used(venue, rows, stock.height)
    if count == 0 { continue }
    row_numbers = rows.filter(row => row.height() == stock.height).map(row => row.number)
    order.push(OrderLine { height: stock.height, count, in_stock: stock.count, row_numbers })
  }

  Plan { venue, rows, order }
}

pub fn Plan.platform_count(self) -> Int { @order.sum(line => line.count) }

pub fn Plan.kept_count(self) -> Int { @rows.count(row => row.is_kept()) }

pub fn Plan.platforms_under(self, row: Row) -> Int {
  if row.height() is some(height) and height > 0 { @venue.seating.platforms_per_row() } else { 0 }
}
