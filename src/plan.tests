import ./samples { studio }
import ./venue { Stock }

test "the order leaves out the floor, and heights that aren't used" {
  plan = Plan(studio())
  expect plan.order == [
    OrderLine { height: 150, count: 2, in_stock: 2, row_numbers: [2] },
    OrderLine { height: 400, count: 2, in_stock: 5, row_numbers: [3] },
    OrderLine { height: 900, count: 2, in_stock: 2, row_numbers: [4] },
  ]
  expect plan.rows.map(row => plan.platforms_under(row)) == [0, 2, 2, 2]
  expect plan.platform_count() == 6
}

// Rows 3 and 4 would need 260 and 170 to see over row 2, but row 5 is far enough back to need 80.
test "a line names all the kept rows on its height, and may take the last of the stock" {
  var venue = studio([("1100", "1900"), ("1320", "1400"), (`"count": 4`, `"count": 5`)])
  venue.platforms.stock = [Stock { height: 150, count: 4 }]
  expect Plan(venue).order
    == [OrderLine { height: 150, count: 4, in_stock: 4, row_numbers: [2, 5] }]
}

test "nothing is rented for a removed row" {
  plan = Plan(studio([("1320", `1320, "headroom": 3101`)]))
  expect plan.order.map(line => line.height) == [150, 400]
  expect plan.rows.map(row => plan.platforms_under(row)) == [0, 2, 2, 0]
  expect plan.kept_count() == 3
}

test "with no stock, only rows that can see from the floor stay" {
  var venue = studio()
  venue.platforms.stock = []
  plan = Plan(venue)
  expect (plan.kept_count(), plan.platform_count()) == (1, 0)
}
