// Rushes for the other tests. A storm has drawn orders, changes to the bar, stock and faults.
import random { Rng }
import ./menu { Drink, Request, Resource, StationId, Ticket }
import ./network { Conditions, Cut }
import ./rush { Rush }
import ./samples { stock_of }
import ./timetable { Order }

pub fn drink_order(number: Size, drink: Drink, at: Duration, taken_at: StationId) -> Order {
  Order { at, ticket: Ticket { number, request: :drink(drink), taken_at } }
}

// The bar opens with nine portions of each ingredient.
pub fn rush_of(
  take orders: List<Order>,
  stations: Size,
  take conditions: Conditions,
  seed: Int = 1,
) -> Rush {
  Rush { stations, stock: stock_of(9), orders, conditions, seed }
}

pub fn stormy_rush(seed: Int) -> Rush {
  var rng = random.new(seed), at = 0s
  stations = rng.between(1, 6)
  var orders = List.filled_by(rng.below(30), number => {
    at += rng.below(3) * rng.below(300) * 1ms
    drink = Drink.all[rng.below(Drink.all.size)]
    drink_order(number, drink, at, taken_at: rng.below(stations))
  })

  cuts = List.filled_by(rng.below(5), _ => {
    from = rng.below(4000) * 1ms
    cut_off: List<StationId> = [rng.below(stations), rng.below(stations)]
    Cut { stations: cut_off, from, until: from + rng.below(3000) * 1ms }
  })

  conditions = Conditions {
    max_delay: rng.below(200) * 1ms,
    loss: rng.below(60),
    repeats: rng.below(50),
    cuts,
  }

  stock = stock_of(rng.below(12))

  // These are drawn last, so that a seed that once failed keeps its times and its faults.
  thirds = rng.below(3)
  for edit order in orders {
    if rng.below(3) < thirds { order.ticket.request = drawn_change(edit rng) }
  }

  Rush { stations, stock, orders, conditions, seed }
}

// Half are to the milk or the steamer, so that changes often race each other.
fn drawn_change(edit rng: Rng) -> Request {
  choices = if rng.below(2) == 0 { Resource.all[..] } else { [Resource.milk, :steamer][..] }
  resource = choices[rng.below(choices.size)]
  if resource.is_ingredient and rng.below(3) == 0 { return :count(resource, i32(rng.below(8))) }
  amount = i32(rng.between(1, 5))
  match (resource.is_ingredient, rng.below(2) == 0) {
    (true, true) => :restock(resource, amount)
    (true, false) => :spoil(resource, amount)
    (false, true) => :stop(resource)
    (false, false) => :start(resource)
  }
}

// The first few orders of a storm, and its cuts, with months between the first and the last.
pub fn drawn_out_storm(seed: Int) -> Rush {
  rush = stormy_rush(seed)
  stretch = 1_000_000
  orders = rush.orders.first_items(10).map(order => Order { ..order, at: order.at * stretch })
  cuts = rush.conditions.cuts.map(cut => {
    Cut { ..cut, from: cut.from * stretch, until: cut.until * stretch }
  })

  Rush { ..rush, orders, conditions: Conditions { ..rush.conditions, cuts } }
}

// Orders that are minutes apart, with the default delay and no loss, while one long cut follows
// another. Each cut starts and ends on the minute.
pub fn rush_with_long_cuts(seed: Int) -> Rush {
  var rng = random.new(seed), end = 0s
  stations = rng.between(3, 5)
  cuts = List.filled_by(rng.between(1, 16), _ => {
    from = max(end + rng.between(-15, 2) * 1m, 0s)
    end = from + rng.between(1, 30) * 1m
    cut_off: List<StationId> = List.filled_by(rng.between(1, 2), _ => rng.below(stations))
    Cut { stations: cut_off, from, until: end }
  })

  times = List.filled_by(rng.below(60), _ => rng.below(end.ms()) * 1ms).sorted()
  orders = List.filled_by(times.size, number => {
    drink_order(number, :tea, at: times[number], taken_at: rng.below(stations))
  })

  rush_of(orders, stations, Conditions { max_delay: 200ms, cuts }, seed)
}
