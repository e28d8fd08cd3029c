import ./bar { Plan }

const defaults = Options {
  drinks: [],
  tickets: none,
  gap: none,
  replay: none,
  stock: [],
  cuts: [],
  screen: none,
  plans: false,
  quiet: false,
}

// The first ticket takes 20 to 200 ms to reach station 2, which takes the second 0 to 200 ms after
// it. So the first ticket's own packet wins that race 45% of the time, and the leader's log can
// only add to that.
test "the time between orders is drawn apart from the time that a packet takes" {
  var wins = 0
  for seed in 0..1000 {
    rush = Options { ..defaults, tickets: 2, seed }.rush()
    var seen = List<Plan>()
    _ = rush.run((_, id, reaction) => if id == 1 { seen += reaction.planned })
    if seen[0].ticket.number == 1 { wins += 1 }
  }

  expect wins >= 450
}

test "the stations take the orders in turn" {
  rush = Options { ..defaults, tickets: 7, stations: 5 }.rush()
  expect rush.orders.map(order => order.ticket.taken_at) == [0, 1, 2, 3, 4, 0, 1]
}

test "orders come --gap apart on average" {
  rush = Options { ..defaults, tickets: 10_001, gap: 1s }.rush()
  expect 9800s < rush.orders[10_000].at < 10_200s
}

test "random drinks are stocked for their average need, rounded up" {
  // Of the six drinks, three take beans and one takes fruit.
  stock = Options { ..defaults, tickets: 13 }.rush().stock
  expect stock.of(:beans) == 7 and stock.of(:fruit) == 3
}
