// Tickets and stock for the other tests, and a slow model of the bar.
import ./bar { Allocation }
import ./menu { Drink, Machine, Request, Resource, Tally, Ticket, need }

// Few enough portions that generated orders often use them up.
pub type FewPortions = Int where 0 <= it <= 9

pub fn stock_of(portions: Int) -> Tally {
  var stock = Tally()
  for resource in Resource.all {
    if resource.is_ingredient { stock.set(resource, portions) }
  }

  stock
}

pub fn ticket(number: Int, drink: Drink) -> Ticket {
  Ticket { number, request: :drink(drink), taken_at: 0 }
}

pub fn numbered(requests: [Request]) -> List<Ticket> {
  List.filled_by(requests.size, at => Ticket { number: at + 1, request: requests[at], taken_at: 0 })
}

pub fn tickets_for(drinks: [Drink]) -> List<Ticket> {
  numbered(drinks.map(drink => Request.drink(drink)))
}

// Drawn requests, with amounts that are small enough to matter and for the model to lay out.
pub fn scaled_down(requests: [Request]) -> List<Request> {
  requests.map(request => match request {
    :restock(ingredient, amount) => Request.restock(ingredient, amount % 4 + 1)
    :spoil(ingredient, amount) => Request.spoil(ingredient, amount % 4 + 1)
    :count(ingredient, counted) => Request.count(ingredient, counted % 8)
    else => request
  })
}

// The model lays out a row of numbered tokens for each resource. Each ticket in turn takes its
// tokens from the front of the rows, or adds new ones at the back.
pub fn one_at_a_time(stock: Tally, tickets: [Ticket]) -> List<Allocation> {
  var issued = Resource.all.map(resource => if resource.is_ingredient {
    stock.of(resource)
  } else {
    tickets.size
  })

  var rows = issued.map(tokens => List.filled_by(tokens, at => at + 1))
  var allocations = List<Allocation>(), stopped = Set<Resource>()
  for at, next in tickets {
    allocations.push(match next.request {
      :drink(drink) => make(edit rows, stopped, drink)
      :stop(machine) | :start(machine) => switch(edit stopped, tickets[..at], next, machine)
      :restock(ingredient, amount) => {
        for _ in 0..amount {
          issued[Int(ingredient)] += 1
          rows[Int(ingredient)].push(issued[Int(ingredient)])
        }

        :restocked(ingredient, amount)
      }
      :spoil(ingredient, amount) => {
        edit row = rows[Int(ingredient)]
        tokens = List.filled_by(min(amount, row.size), _ => row.remove(0))
        if tokens.is_empty() {
          :none_to_spoil(ingredient)
        } else {
          :spoiled(ingredient, tokens[0], i32(tokens.size))
        }
      }
      :count(ingredient, _) if was_restocked_since(tickets[..at], next, ingredient) =>
        :overtaken(ingredient)
      :count(ingredient, counted) => {
        edit row = rows[Int(ingredient)]
        var tokens = List<Int>()
        while row.size > counted { tokens.push(row.remove(0)) }
        if row.size < counted {
          :too_high(ingredient, counted, row.size)
        } else if tokens.is_empty() {
          :none_missing(ingredient, row.size)
        } else {
          :missing(ingredient, tokens[0], tokens.size, row.size)
        }
      }
    })
  }

  allocations
}

fn was_restocked_since(ahead: [Ticket], count: Ticket, ingredient: Resource) -> Bool {
  newer = ahead.filter(other => other.number > count.number)
  newer.any(other => other.request is :restock(named, _) and named == ingredient)
}

fn make(edit rows: List<List<Int>>, stopped: Set<Resource>, drink: Drink) -> Allocation {
  missing = Resource.all.filter(resource => rows[Int(resource)].size < need(drink, resource))
  if missing.first() is some(ingredient) { return :short(ingredient) }
  for machine in [Resource.espresso_machine, :steamer, :kettle, :blender] {
    if need(drink, machine) > 0 and stopped.has(machine) { return :short(machine) }
  }

  var first = Tally()
  for resource in Resource.all {
    tokens = List.filled_by(need(drink, resource), _ => rows[Int(resource)].remove(0))
    if tokens.first() is some(token) { first.set(resource, token) }
  }

  :granted(first)
}

fn switch(
  edit stopped: Set<Resource>,
  ahead: [Ticket],
  report: Ticket,
  machine: Machine,
) -> Allocation {
  for other in ahead {
    is_switch = other.request == :stop(machine) or other.request == :start(machine)
    if is_switch and other.number > report.number { return :overtaken(machine) }
  }

  if report.request is :stop(_) {
    _ = stopped.add(machine)
  } else {
    _ = stopped.swap_remove(machine)
  }

  :switched(machine)
}
