// Gives out numbered portions and machine turns, and takes changes to the bar, one ticket at a
// time. What each ticket is due is stated in bar/due.stet, and bar/proofs.stet has what follows
// from that.
part bar/due, bar/proofs

import ./menu {
  Amount, Drink, Ingredient, Machine, Resource, ShelfCount, Tally, Ticket, involves, need,
}

// A count can find any number of portions missing, so this isn't an Amount.
pub type Shortfall = Int where it >= 1

// What a ticket gets. A spoil or a count writes off `portions`, which are numbered from `first`,
// and `left` is what the bar has after a count.
pub type Allocation =
  | granted(first: Tally)  // the number of the drink's first portion or turn of each resource
  | short(Resource)        // the first of its resources that has run out or is stopped
  | restocked(Ingredient, Amount)
  | spoiled(Ingredient, first: Int, portions: Amount)
  | none_to_spoil(Ingredient)
  | missing(Ingredient, first: Int, portions: Shortfall, left: Int)
  | none_missing(Ingredient, left: Int)
  | too_high(Ingredient, counted: ShelfCount, left: Int)
  | switched(Machine)
  | overtaken(Resource)  // a stop, a start or a count that a newer change has made stale

pub type Plan { pub readonly ticket: Ticket, pub readonly allocation: Allocation }
  claim if @allocation is :granted(first) {
    every resource: Resource {
      @ticket.request.need(resource) > 0 or first.of(resource) == 0
    }
  }

  claim if @allocation is :restocked(ingredient, _)
      | :spoiled(ingredient, _, _)
      | :missing(ingredient, _, _, _) {
        involves(@ticket.request, ingredient)
      }

pub type Bar {
  pub readonly stock: Tally,  // the portions of each ingredient at opening
  pub readonly restocked: Tally,
  pub readonly used: Tally,
  pub readonly spoiled: Tally,
  newest_change: Tally,  // the highest number of a resource's restocks, stops and starts, or else 0
  stopped: [Bool; Resource.all.size],
  pub readonly served: ProofOnly<List<Plan>>,
}
  claim every resource: Resource {
    @restocked.of(resource) == total(@served, :restocked, resource)
      and @used.of(resource) == total(@served, :used, resource)
      and @spoiled.of(resource) == total(@served, :spoiled, resource)
  }

  claim every resource: Resource {
    is_newest_change(@newest_change.of(resource), @served, resource)
  }

  // A machine is stopped just when its newest change is a stop.
  claim every machine: Resource {
    @stopped[Int(machine)] == any plan in @served {
      is_stop_of(plan, machine) and plan.ticket.number == @newest_change.of(machine)
    }
  }

  claim is_serial(@stock, @served)

// One of the resource's restocks, stops and starts has this number, and none has a higher one.
// Where there are none, 0 will do, since it's too low to overtake any ticket.
spec fn is_newest_change(number: Int, plans: [Plan], resource: Resource) -> Bool {
  is_there = any plan in plans {
    can_overtake(plan, resource) and plan.ticket.number == number
  }

  (is_there or number == 0) and not is_overtaken(plans, resource, number)
}

pub fn Bar.new(stock: Tally) -> Bar {
  claim result.stock == stock and result.served == []

  Bar {
    stock,
    restocked: Tally(),
    used: Tally(),
    spoiled: Tally(),
    newest_change: Tally(),
    stopped: [false; Resource.all.size],
    served: proof_only([]),
  }
}

// Plans the ticket as the next one, and sets aside what it gets.
pub fn Bar.serve(edit self, ticket: Ticket) -> Plan {
  claim result.ticket == ticket
  claim @stock == old @stock and @served == old @served + [result]

  plan = Plan { ticket, allocation: @offer(ticket) }
  @set_aside(plan)
  plan
}

// Takes a plan that was made earlier as the next one, if it still holds. Returns whether it did.
pub fn Bar.keep(edit self, plan: Plan) -> Bool {
  claim result == is_due(@stock, old @served, plan)
  claim @stock == old @stock and @served == if result { old @served + [plan] } else { old @served }

  fresh = Plan { ticket: plan.ticket, allocation: @offer(plan.ticket) }
  proof only_one_plan_is_due(@stock, @served, fresh, plan)
  if fresh.allocation != plan.allocation { return false }
  @set_aside(plan)
  true
}

pub fn Bar.left(self, ingredient: Resource) -> Int {
  claim @stock.of(ingredient) + @restocked.of(ingredient)
    == @used.of(ingredient) + @spoiled.of(ingredient) + result
  claim if ingredient.is_ingredient and @stock.of(ingredient) >= 0 { result >= 0 } by {
    stock_is_never_exceeded(@stock, @served, ingredient)
  }

  @stock.of(ingredient) + @restocked.of(ingredient) - @taken(ingredient)
}

fn Bar.taken(self, resource: Resource) -> Int { @used.of(resource) + @spoiled.of(resource) }

// This looks only at the ticket's own ingredients and machines, so other tickets can't disturb it.
fn Bar.offer(self, ticket: Ticket) -> Allocation {
  match ticket.request {
    :drink(drink) => @offer_drink(drink)
    :restock(ingredient, amount) => :restocked(ingredient, amount)
    :spoil(ingredient, amount) => {
      portions = min(amount, @left(ingredient))
      if portions <= 0 { return :none_to_spoil(ingredient) }
      :spoiled(ingredient, first: @taken(ingredient) + 1, portions: i32(portions))
    }
    :count(ingredient, counted) => {
      if @has_newer_change(ingredient, ticket) { return :overtaken(ingredient) }
      left = @left(ingredient)

      // A higher count adds nothing, or the bar would pour portions that it spoiled or never had.
      if counted > left { return :too_high(ingredient, counted, left) }
      if counted == left { return :none_missing(ingredient, left) }
      :missing(ingredient, first: @taken(ingredient) + 1, portions: left - counted, left: counted)
    }
    :stop(machine) | :start(machine) => if @has_newer_change(machine, ticket) {
      :overtaken(machine)
    } else {
      :switched(machine)
    }
  }
}

fn Bar.has_newer_change(self, resource: Resource, ticket: Ticket) -> Bool {
  @newest_change.of(resource) > ticket.number
}

fn Bar.offer_drink(self, drink: Drink) -> Allocation {
  if @shortage(drink) is some(resource) { return :short(resource) }
  var first = Tally()
  for resource in Resource.all {
    if need(drink, resource) > 0 { first.set(resource, @taken(resource) + 1) }
  }

  :granted(first)
}

// Resource lists the ingredients before the machines, so a missing ingredient is named first.
fn Bar.shortage(self, drink: Drink) -> Resource? {
  Resource.all.first_where(resource => @is_short(drink, resource))
}

fn Bar.is_short(self, drink: Drink, resource: Resource) -> Bool {
  portions = need(drink, resource)
  if portions == 0 { return false }
  if resource.is_ingredient { portions > @left(resource) } else { @stopped[Int(resource)] }
}

fn Bar.set_aside(edit self, plan: Plan) {
  proved require is_due(@stock, @served, plan)
  claim @stock == old @stock and @served == old @served + [plan]

  Ticket { number, request, .. } = plan.ticket
  match plan.allocation {
    :granted(_) => {
      var used = @used
      for resource in Resource.all { used.add(resource, request.need(resource)) }
      @used = used
    }
    :restocked(ingredient, amount) => {
      @restocked.add(ingredient, amount)
      @newest_change.set(ingredient, max(@newest_change.of(ingredient), number))
    }
    :spoiled(ingredient, _, portions) => @spoiled.add(ingredient, portions)
    :missing(ingredient, _, portions, _) => @spoiled.add(ingredient, portions)
    :switched(machine) => {
      // If a stop and a start ever shared a number, the stop would win in either order.
      if request is :stop(_) or number > @newest_change.of(machine) {
        @stopped[Int(machine)] = request is :stop(_)
        @newest_change.set(machine, number)
      }
    }
    :short(_) | :none_to_spoil(_) | :none_missing(_, _) | :too_high(_, _, _) | :overtaken(_) => {}
  }

  @served = proof_only(@served + [plan])
}
