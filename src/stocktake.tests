import ./samples { numbered, stock_of }

test "the table follows whichever station is furthest, and counts each ticket once" {
  var bar = Bar(stock_of(3))
  tickets = numbered([:drink(:latte), :restock(:milk, 7), :spoil(:milk, 4)])
  plans = tickets.map(ticket => bar.serve(ticket))

  var stocktake = Stocktake(3, stock_of(3))
  stocktake.record(0, plans[..1])
  stocktake.record(2, plans)
  stocktake.record(0, plans[1..2])
  expect stocktake.as_table().lines().first_items(3) == [
    "ingredient  opening  restocked  used  spoiled  left",
    "     beans        3          0     1        0     2",
    "      milk        3          7     2        4     4",
  ]
}
