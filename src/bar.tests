import ./menu { Request }
import ./samples {
  FewPortions, numbered, one_at_a_time, scaled_down, stock_of, ticket, tickets_for,
}

test "portions and turns are numbered in the order of serving" {
  var bar = Bar(stock_of(9))
  _ = bar.serve(ticket(1, :latte))
  :granted(first) = bar.serve(ticket(2, :cocoa)).allocation else panic("there's milk left")
  expect first.of(:milk) == 3 and first.of(:chocolate) == 1 and first.of(:steamer) == 2
  expect first.of(:beans) == 0
}

test "a ticket that's short takes nothing, so a smaller one can have the rest" {
  var bar = Bar(stock_of(1))
  expect bar.serve(ticket(1, :latte)).allocation == :short(:milk)
  :granted(first) = bar.serve(ticket(2, :cocoa)).allocation else panic("there's milk left")
  expect first.of(:milk) == 1 and first.of(:steamer) == 1
  expect bar.serve(ticket(3, :cocoa)).allocation == :short(:milk)
}

test "the bar matches the model" (portions: FewPortions, drinks: List<Drink>) {
  tickets = tickets_for(drinks)
  var bar = Bar(stock_of(portions))
  expect tickets.map(next => bar.serve(next).allocation)
    == one_at_a_time(stock_of(portions), tickets)
}

test "the bar matches the model when it changes too" (
  portions: FewPortions,
  requests: List<Request>,
) {
  tickets = numbered(scaled_down(requests))
  var bar = Bar(stock_of(portions))
  expect tickets.map(next => bar.serve(next).allocation)
    == one_at_a_time(stock_of(portions), tickets)
}

test "a spoil takes what's left, and a restock's portions carry on from there" {
  var bar = Bar(stock_of(2))
  tickets = numbered([
    :spoil(:milk, 9),
    :spoil(:milk, 1),
    :drink(:cocoa),
    :restock(:milk, 4),
    :spoil(:milk, 3),
  ])
  expect tickets.map(next => bar.serve(next).allocation) == [
    :spoiled(:milk, first: 1, portions: 2),
    :none_to_spoil(:milk),
    :short(:milk),
    :restocked(:milk, 4),
    :spoiled(:milk, first: 3, portions: 3),
  ]
  expect bar.left(:milk) == 1
}

test "a count finds the next portions missing, and later tickets carry on after them" {
  var bar = Bar(stock_of(8))
  _ = bar.serve(ticket(0, :latte))
  tickets = numbered([:count(:milk, 3), :count(:milk, 3), :spoil(:milk, 2), :count(:milk, 0)])
  expect tickets.map(next => bar.serve(next).allocation) == [
    :missing(:milk, first: 3, portions: 3, left: 3),
    :none_missing(:milk, left: 3),
    :spoiled(:milk, first: 6, portions: 2),
    :missing(:milk, first: 8, portions: 1, left: 0),
  ]
  expect bar.spoiled.of(:milk) == 6 and bar.left(:milk) == 0
}

test "a count that's above what's left brings back no spoiled portion, and adds no new one" {
  var bar = Bar(stock_of(2))
  counted: ShelfCount = each(1, 2, 9)
  tickets = numbered([:spoil(:milk, 2), :count(:milk, counted), :drink(:cocoa)])
  expect tickets.map(next => bar.serve(next).allocation)
    == [:spoiled(:milk, first: 1, portions: 2), :too_high(:milk, counted, left: 0), :short(:milk)]
  expect bar.spoiled.of(:milk) == 2 and bar.restocked.of(:milk) == 0
}

test "a count can find more missing than the largest opening stock" {
  most = 1 << 56
  var bar = Bar(stock_of(most))
  plans = numbered([:restock(:milk, 5), :count(:milk, 0)]).map(next => bar.serve(next))
  expect plans[1].allocation == :missing(:milk, first: 1, portions: most + 5, left: 0)
}

test "a late stop or start doesn't undo a newer one, even one that changed nothing" {
  var bar = Bar(stock_of(9))
  tickets =
    numbered([:stop(:kettle), :start(:kettle), :start(:kettle), :stop(:kettle), :stop(:blender)])
  expect [4, 1, 0, 3, 2].map(at => bar.serve(tickets[at]).allocation) == [
    :switched(:blender),
    :switched(:kettle),
    :overtaken(:kettle),
    :switched(:kettle),
    :overtaken(:kettle),
  ]
  expect bar.serve(ticket(6, :tea)).allocation == :short(:kettle)
}

test "a count behind a newer restock changes nothing, even if an older one is between them" {
  var bar = Bar(stock_of(2))
  tickets = numbered([:restock(:milk, 1), :count(:milk, each(0, 7, 9)), :restock(:milk, 4)])
  expect [2, 0, 1].map(at => bar.serve(tickets[at]).allocation).last() == :overtaken(:milk)
  expect bar.left(:milk) == 7
}

test "nothing but a restock of its ingredient overtakes a count" {
  var bar = Bar(stock_of(9))
  newer: Request = each(:drink(:latte), :spoil(:milk, 1), :count(:milk, 5), :restock(:beans, 1))
  tickets = numbered([:count(:milk, 3), newer])
  _ = bar.serve(tickets[1])
  expect bar.serve(tickets[0]).allocation is :missing(:milk, _, _, left: 3)
}
