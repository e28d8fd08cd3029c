import ./samples { FewPortions, one_at_a_time, stock_of, ticket, tickets_for }

test "portions and turns are numbered in the order of serving" {
  var bar = Bar(stock_of(9))
  _ = bar.serve(ticket(1, :latte))
  :granted(first) = bar.serve(ticket(2, :cocoa)).allocation else panic("there's milk left")
  expect first.of(:milk) == 3 and first.of(:chocolate) == 1 and first.of(:steamer) == 2
  expect first.of(:beans) == 0
}

test "a ticket that's short takes nothing, so a smaller one can have the rest" {
  var bar = Bar(stock_of(1))
  expect bar.serve(ticket(1, :latte)).allocation == :short(:milk)
  :granted(first) = bar.serve(ticket(2, :cocoa)).allocation else panic("there's milk left")
  expect first.of(:milk) == 1 and first.of(:steamer) == 1
  expect bar.serve(ticket(3, :cocoa)).allocation == :short(:milk)
}

test "the bar matches the model" (portions: FewPortions, drinks: List<Drink>) {
  tickets = tickets_for(drinks)
  var bar = Bar(stock_of(portions))
  expect tickets.map(next => bar.serve(next).allocation)
    == one_at_a_time(stock_of(portions), tickets)
}
