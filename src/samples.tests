// Tickets and stock for the other tests, and a slow model of the bar.
import ./bar { Allocation }
import ./menu { Drink, Resource, Tally, Ticket, need }

// Few enough portions that generated orders often use them up.
pub type FewPortions = Int where 0 <= it <= 9

pub fn stock_of(portions: Int) -> Tally {
  var stock = Tally()
  for resource in Resource.all {
    if resource.is_ingredient { stock.set(resource, portions) }
  }

  stock
}

pub fn ticket(number: Int, drink: Drink) -> Ticket { Ticket { number, drink, taken_at: 0 } }

pub fn tickets_for(drinks: [Drink]) -> List<Ticket> {
  List.filled_by(drinks.size, at => ticket(at + 1, drinks[at]))
}

// The model lays out a row of numbered tokens for each resource, and each ticket in turn takes its
// tokens from the front of the rows.
pub fn one_at_a_time(stock: Tally, tickets: [Ticket]) -> List<Allocation> {
  var rows = Resource.all.map(resource => {
    tokens = if resource.is_ingredient { stock.of(resource) } else { tickets.size }
    List.filled_by(tokens, at => at + 1)
  })

  var allocations = List<Allocation>()
  for Ticket { drink, .. } in tickets {
    missing = Resource.all.filter(resource => rows[Int(resource)].size < need(drink, resource))
    if missing.first() is some(ingredient) {
      allocations.push(:short(ingredient))
      continue
    }

    var first = Tally()
    for resource in Resource.all {
      tokens = List.filled_by(need(drink, resource), _ => rows[Int(resource)].remove(0))
      if tokens.first() is some(token) { first.set(resource, token) }
    }

    allocations.push(:granted(first))
  }

  allocations
}
