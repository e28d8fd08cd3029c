// Tickets and stock for the other tests, and a slow model of the bar.
import ./bar { Allocation }
import ./menu {
  Amount, Drink, Ingredient, Machine, Request, Resource, ShelfCount, Tally, Ticket, need,
}

// Few enough portions that generated orders often use them up.
pub type FewPortions = Int where 0 <= it <= 9

pub fn stock_of(portions: Int) -> Tally {
  var stock = Tally()
  for resource in Resource.all {
    if resource.is_ingredient { stock.set(resource, portions) }
  }

  stock
}

pub fn ticket(number: Int, drink: Drink) -> Ticket {
  Ticket { number, request: :drink(drink), taken_at: 0 }
}

pub fn numbered(requests: [Request]) -> List<Ticket> {
  List.filled_by(requests.size, at => Ticket { number: at + 1, request: requests[at], taken_at: 0 })
}

pub fn tickets_for(drinks: [Drink]) -> List<Ticket> {
  numbered(drinks.map(drink => Request.drink(drink)))
}

// Drawn requests, with amounts that are small enough to matter and for the model to lay out.
pub fn scaled_down(requests: [Request]) -> List<Request> {
  requests.map(request => match request {
    :restock(ingredient, amount) => Request.restock(ingredient, amount % 4 + 1)
    :spoil(ingredient, amount) => Request.spoil(ingredient, amount % 4 + 1)
    :count(ingredient, counted) => Request.count(ingredient, counted % 8)
    else => request
  })
}

// The model lays out a row of numbered tokens for each resource. Each ticket in turn takes its
// tokens from the front of the rows, or adds new ones at the back.
type Model {
  rows: List<List<Int>>,
  issued: List<Int>,  // how many tokens each row has ever had
  stopped: Set<Resource> = Set(),
  ahead: List<Ticket> = [],
}

pub fn one_at_a_time(stock: Tally, tickets: [Ticket]) -> List<Allocation> {
  issued = Resource.all.map(resource => if resource.is_ingredient {
    stock.of(resource)
  } else {
    tickets.size
  })

  var model = Model { rows: issued.map(tokens => List.filled_by(tokens, at => at + 1)), issued }
  var allocations = List<Allocation>()
  for next in tickets {
    allocations.push(match next.request {
      :drink(drink) => model.make(drink)
      :restock(ingredient, amount) => model.restock(ingredient, amount)
      :spoil(ingredient, amount) => model.spoil(ingredient, amount)
      :count(ingredient, counted) => model.count(next, ingredient, counted)
      :stop(machine) | :start(machine) => model.switch(next, machine)
    })

    model.ahead.push(next)
  }

  allocations
}

fn Model.make(edit self, drink: Drink) -> Allocation {
  missing = Resource.all.filter(resource => @rows[Int(resource)].size < need(drink, resource))
  if missing.first() is some(ingredient) { return :short(ingredient) }
  for machine in [Resource.espresso_machine, :steamer, :kettle, :blender] {
    if need(drink, machine) > 0 and @stopped.has(machine) { return :short(machine) }
  }

  var first = Tally()
  for resource in Resource.all {
    tokens = List.filled_by(need(drink, resource), _ => @rows[Int(resource)].remove(0))
    if tokens.first() is some(token) { first.set(resource, token) }
  }

  :granted(first)
}

fn Model.restock(edit self, ingredient: Ingredient, amount: Amount) -> Allocation {
  for _ in 0..amount {
    @issued[Int(ingredient)] += 1
    @rows[Int(ingredient)].push(@issued[Int(ingredient)])
  }

  :restocked(ingredient, amount)
}

fn Model.spoil(edit self, ingredient: Ingredient, amount: Amount) -> Allocation {
  edit row = @rows[Int(ingredient)]
  tokens = List.filled_by(min(amount, row.size), _ => row.remove(0))
  if tokens.is_empty() { return :none_to_spoil(ingredient) }
  :spoiled(ingredient, first: tokens[0], portions: i32(tokens.size))
}

fn Model.count(
  edit self,
  change: Ticket,
  ingredient: Ingredient,
  counted: ShelfCount,
) -> Allocation {
  if @newer_than(change).any(other => other is :restock(named, _) and named == ingredient) {
    return :overtaken(ingredient)
  }

  edit row = @rows[Int(ingredient)]
  var tokens = List<Int>()
  while row.size > counted { tokens.push(row.remove(0)) }
  if row.size < counted { return :too_high(ingredient, counted, left: row.size) }
  if tokens.is_empty() { return :none_missing(ingredient, left: row.size) }
  :missing(ingredient, first: tokens[0], portions: tokens.size, left: row.size)
}

fn Model.switch(edit self, change: Ticket, machine: Machine) -> Allocation {
  if @newer_than(change).any(other => other == :stop(machine) or other == :start(machine)) {
    return :overtaken(machine)
  }

  if change.request is :stop(_) {
    _ = @stopped.add(machine)
  } else {
    _ = @stopped.swap_remove(machine)
  }

  :switched(machine)
}

// The requests that are ahead of a change, though they have higher numbers.
fn Model.newer_than(self, change: Ticket) -> List<Request> {
  @ahead.filter(other => other.number > change.number).map(other => other.request)
}
