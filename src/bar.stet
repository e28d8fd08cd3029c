// Gives out numbered portions and machine turns, one ticket at a time.
import ./menu { Drink, Resource, Tally, Ticket, need }

pub type Allocation =
  | granted(first: Tally)  // the number of the ticket's first portion or turn of each resource
  | short(Resource)        // the first ingredient that there's too little of

pub type Plan { pub readonly ticket: Ticket, pub readonly allocation: Allocation }
  claim if @allocation is :granted(first) {
    every resource: Resource { need(@ticket.drink, resource) > 0 or first.of(resource) == 0 }
  }

// A ticket that's short of one ingredient takes nothing at all.
pub spec fn taken_by(plan: Plan, resource: Resource) -> Int {
  if plan.allocation is :granted(_) { need(plan.ticket.drink, resource) } else { 0 }
}

pub spec fn used_by(plans: [Plan], resource: Resource) -> Int {
  plans.sum(plan => taken_by(plan, resource))
}

pub spec fn runs_out(stock: Tally, ahead: [Plan], drink: Drink, resource: Resource) -> Bool {
  resource.is_ingredient
    and need(drink, resource) > 0
    and used_by(ahead, resource) + need(drink, resource) > stock.of(resource)
}

// The plan is what its ticket gets if it's served right after the plans that are ahead of it.
pub spec fn is_due(stock: Tally, ahead: [Plan], plan: Plan) -> Bool {
  drink = plan.ticket.drink
  match plan.allocation {
    :granted(first) => every resource: Resource {
      not runs_out(stock, ahead, drink, resource)
        and (need(drink, resource) == 0 or first.of(resource) == used_by(ahead, resource) + 1)
    }
    :short(ingredient) => runs_out(stock, ahead, drink, ingredient) and every other: Resource {
      if Int(other) < Int(ingredient) { not runs_out(stock, ahead, drink, other) }
    }
  }
}

// The plans are those from serving their tickets one at a time, in this order.
pub spec fn is_serial(stock: Tally, plans: [Plan]) -> Bool {
  every at in 0..plans.size { is_due(stock, plans[..at], plans[at]) }
}

pub type Bar {
  pub readonly stock: Tally,  // the portions of each ingredient at opening
  used: Tally,
  pub readonly served: ProofOnly<List<Plan>>,
}
  claim every resource: Resource { @used.of(resource) == used_by(@served, resource) }
  claim is_serial(@stock, @served)

pub fn Bar.new(stock: Tally) -> Bar {
  claim result.stock == stock and result.served == []

  Bar { stock, used: Tally(), served: proof_only([]) }
}

// Plans the ticket as the next one, and sets aside what it gets.
pub fn Bar.serve(edit self, ticket: Ticket) -> Plan {
  claim result.ticket == ticket
  claim @stock == old @stock and @served == old @served + [result]

  plan = Plan { ticket, allocation: @offer(ticket.drink) }
  @set_aside(plan)
  plan
}

// Takes a plan that was made earlier as the next one, if it still holds. Returns whether it did.
pub fn Bar.keep(edit self, plan: Plan) -> Bool {
  claim result == is_due(@stock, old @served, plan)
  claim @stock == old @stock and @served == if result { old @served + [plan] } else { old @served }

  if not @still_holds(plan) { return false }
  @set_aside(plan)
  true
}

// This looks only at the plan's own ingredients and machines, so other tickets can't disturb it.
fn Bar.still_holds(self, plan: Plan) -> Bool {
  drink = plan.ticket.drink
  match plan.allocation {
    :short(ingredient) => @shortage(drink) == ingredient
    :granted(first) => @shortage(drink) is none and Resource.all.all(resource => {
      need(drink, resource) == 0 or first.of(resource) == @used.of(resource) + 1
    })
  }
}

fn Bar.offer(self, drink: Drink) -> Allocation {
  if @shortage(drink) is some(ingredient) { return :short(ingredient) }
  var first = Tally()
  for resource in Resource.all {
    if need(drink, resource) > 0 { first.set(resource, @used.of(resource) + 1) }
  }

  :granted(first)
}

fn Bar.shortage(self, drink: Drink) -> Resource? {
  Resource.all.first_where(resource => @is_short(drink, resource))
}

fn Bar.is_short(self, drink: Drink, resource: Resource) -> Bool {
  portions = need(drink, resource)
  resource.is_ingredient and portions > 0 and portions > @stock.of(resource) - @used.of(resource)
}

fn Bar.set_aside(edit self, plan: Plan) {
  proved require is_due(@stock, @served, plan)
  claim @stock == old @stock and @served == old @served + [plan]

  var used = @used
  if plan.allocation is :granted(_) {
    for resource in Resource.all {
      used.set(resource, @used.of(resource) + need(plan.ticket.drink, resource))
    }
  }

  @used = used
  @served = proof_only(@served + [plan])
}

pub proof fn stock_is_never_exceeded(stock: Tally, plans: [Plan], ingredient: Resource) {
  require is_serial(stock, plans), ingredient.is_ingredient, stock.of(ingredient) >= 0

  claim used_by(plans, ingredient) <= stock.of(ingredient)
}

// A later ticket's portions and turns all come after an earlier one's.
pub proof fn nothing_is_given_twice(
  stock: Tally,
  plans: [Plan],
  early: Int,
  late: Int,
  resource: Resource,
) {
  require is_serial(stock, plans), 0 <= early < late < plans.size
  require taken_by(plans[early], resource) > 0, taken_by(plans[late], resource) > 0

  claim plans[early].allocation is :granted(a)
    and plans[late].allocation is :granted(b)
    and a.of(resource) + taken_by(plans[early], resource) <= b.of(resource)
}
