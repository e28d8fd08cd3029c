// Rushes with drawn orders, stock and faults, for the other tests.
import random
import ./menu { Drink, StationId, Ticket }
import ./network { Conditions, Cut }
import ./rush { Order, Rush }
import ./samples { stock_of }

pub fn stormy_rush(seed: Int) -> Rush {
  var rng = random.new(seed), at = 0s
  stations = rng.between(1, 6)
  orders = List.filled_by(rng.below(30), number => {
    at += rng.below(3) * rng.below(300) * 1ms
    drink = Drink.all[rng.below(Drink.all.size)]
    Order { at, ticket: Ticket { number, request: :drink(drink), taken_at: rng.below(stations) } }
  })

  cuts = List.filled_by(rng.below(5), _ => {
    from = rng.below(4000) * 1ms
    cut_off: List<StationId> = [rng.below(stations), rng.below(stations)]
    Cut { stations: cut_off, from, until: from + rng.below(3000) * 1ms }
  })

  conditions = Conditions {
    max_delay: rng.below(200) * 1ms,
    loss: rng.below(60),
    repeats: rng.below(50),
    cuts,
  }

  Rush { stations, stock: stock_of(rng.below(12)), orders, conditions, seed }
}
