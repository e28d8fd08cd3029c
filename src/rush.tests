import random
import ./bar { Plan }
import ./menu { Drink }
import ./network { Cut }
import ./samples { one_at_a_time, stock_of }

fn stormy_rush(seed: Int) -> Rush {
  var rng = random.new(seed), at = 0s
  stations = rng.between(1, 6)
  orders = List.filled_by(rng.below(30), number => {
    at += rng.below(3) * rng.below(300) * 1ms
    drink = Drink.all[rng.below(Drink.all.size)]
    Order { at, ticket: Ticket { number, drink, taken_at: rng.below(stations) } }
  })

  cuts = List.filled_by(rng.below(5), _ => {
    from = rng.below(4000) * 1ms
    cut_off: List<StationId> = [rng.below(stations), rng.below(stations)]
    Cut { stations: cut_off, from, until: from + rng.below(3000) * 1ms }
  })

  conditions = Conditions {
    max_delay: rng.below(200) * 1ms,
    loss: rng.below(60),
    repeats: rng.below(50),
    cuts,
  }

  Rush { stations, stock: stock_of(rng.below(12)), orders, conditions, seed }
}

test "in any weather, every station confirms each ticket once, as the model would" (seed: u32) {
  set_time_limit(120s)
  rush = stormy_rush(seed)
  var confirmed = List.filled(rush.stations, List<Plan>()), latest = 0s
  unconfirmed = rush.run((now, id, reaction) => {
    expect now >= latest
    latest = now
    confirmed[id] += reaction.confirmed
  })

  expect unconfirmed == 0
  for plans in confirmed { expect plans == confirmed[0] }
  agreed = confirmed[0].map(plan => plan.ticket)
  expect agreed.sorted_by(ticket => ticket.number) == rush.orders.map(order => order.ticket)
  expect confirmed[0].map(plan => plan.allocation) == one_at_a_time(rush.stock, agreed)
}

// Each station takes one of the drinks at the same moment, and so sees its own ticket first.
fn all_at_once(drinks: [Drink], conditions: Conditions, seed: Int = 1) -> Rush {
  orders = List.filled_by(drinks.size, id => {
    Order { at: 1h, ticket: Ticket { number: id, drink: drinks[id], taken_at: id } }
  })

  Rush { stations: drinks.size, stock: stock_of(9), orders, conditions, seed }
}

fn reversals_in(rush: Rush) -> Int {
  var reversals = 0
  expect rush.run((_, _, reaction) => reversals += reaction.reversals.size) == 0
  reversals
}

test "tickets that cross on the network are undone only if they compete" (seed: u32) {
  conditions = Conditions { max_delay: 200ms, loss: 20 }
  expect reversals_in(all_at_once([:espresso, :cocoa, :tea, :smoothie], conditions, seed)) == 0
  expect reversals_in(all_at_once([:espresso, :latte], conditions, seed)) > 0
}

test "while the network is split, only the side with a majority confirms" (seed: u32) {
  cut = Cut { stations: [0, 1], from: 0s, until: 1h + 30s }
  rush = all_at_once(List.filled(5, Drink.tea), Conditions { max_delay: 200ms, cuts: [cut] }, seed)
  var during_the_cut = [0; 5]
  unconfirmed = rush.run((now, id, reaction) => {
    if now < cut.until { during_the_cut[id] += reaction.confirmed.size }
  })

  expect during_the_cut == [0, 0, 3, 3, 3] and unconfirmed == 0
}

test "a rush on a dead network is given up, with nothing confirmed" {
  rush = all_at_once([:tea, :latte, :cocoa], Conditions { max_delay: 200ms, loss: 100 })
  expect rush.run((_, _, reaction) => { expect reaction.confirmed == [] }) == 3
}
