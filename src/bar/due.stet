// What a ticket is due, given the opening stock and the plans that are ahead of it. Nothing here
// runs. Bar is proved to follow these rules, so they mustn't call its code.
part of bar

// The ways in which portions come and go. Missing ones count as spoiled, and turns are only used.
pub type Flow = restocked | used | spoiled

// A drink that's refused takes nothing at all.
pub spec fn moved_by(plan: Plan, flow: Flow, resource: Resource) -> Int {
  match (flow, plan.allocation) {
    (:used, :granted(_)) => plan.ticket.request.need(resource)
    (:restocked, :restocked(ingredient, amount)) if ingredient == resource => amount
    (:spoiled, :spoiled(ingredient, _, portions)) if ingredient == resource => portions
    (:spoiled, :missing(ingredient, _, portions, _)) if ingredient == resource => portions
    else => 0
  }
}

pub spec fn total(plans: [Plan], flow: Flow, resource: Resource) -> Int {
  plans.sum(plan => moved_by(plan, flow, resource))
}

spec fn next_number(ahead: [Plan], resource: Resource) -> Int {
  total(ahead, :used, resource) + total(ahead, :spoiled, resource) + 1
}

pub spec fn left_after(stock: Tally, plans: [Plan], ingredient: Resource) -> Int {
  stock.of(ingredient)
    + total(plans, :restocked, ingredient)
    - total(plans, :used, ingredient)
    - total(plans, :spoiled, ingredient)
}

spec fn is_stop_of(plan: Plan, resource: Resource) -> Bool {
  plan.ticket.request is :stop(machine) and machine == resource
}

spec fn is_start_of(plan: Plan, resource: Resource) -> Bool {
  plan.ticket.request is :start(machine) and machine == resource
}

spec fn is_restock_of(plan: Plan, resource: Resource) -> Bool {
  plan.ticket.request is :restock(ingredient, _) and ingredient == resource
}

// An ingredient's restocks overtake its counts, and a machine's stops and starts overtake each
// other.
pub spec fn can_overtake(plan: Plan, resource: Resource) -> Bool {
  is_restock_of(plan, resource) or is_stop_of(plan, resource) or is_start_of(plan, resource)
}

// Whether a newer change has got ahead of the count, stop or start that has this number.
spec fn is_overtaken(ahead: [Plan], resource: Resource, number: Int) -> Bool {
  any plan in ahead { can_overtake(plan, resource) and plan.ticket.number > number }
}

spec fn has_start_above(plans: [Plan], machine: Resource, number: Int) -> Bool {
  any plan in plans { is_start_of(plan, machine) and plan.ticket.number > number }
}

// Only a newer start ends a stop, whichever of them comes first in the order.
spec fn is_stopped(ahead: [Plan], machine: Resource) -> Bool {
  any plan in ahead {
    is_stop_of(plan, machine) and not has_start_above(ahead, machine, plan.ticket.number)
  }
}

spec fn holds_up(stock: Tally, ahead: [Plan], drink: Drink, resource: Resource) -> Bool {
  need(drink, resource) > 0
    and if resource.is_ingredient {
      need(drink, resource) > left_after(stock, ahead, resource)
    } else {
      is_stopped(ahead, resource)
    }
}

// The plan is what its ticket gets if it's served right after the plans that are ahead of it.
pub spec fn is_due(stock: Tally, ahead: [Plan], plan: Plan) -> Bool {
  match (plan.ticket.request, plan.allocation) {
    (:drink(drink), :granted(first)) => every resource: Resource {
      not holds_up(stock, ahead, drink, resource)
        and (need(drink, resource) == 0 or first.of(resource) == next_number(ahead, resource))
    }
    (:drink(drink), :short(resource)) => holds_up(stock, ahead, drink, resource)
      and every other: Resource {
        if Int(other) < Int(resource) { not holds_up(stock, ahead, drink, other) }
      }
    (:restock(ingredient, amount), allocation) => allocation == :restocked(ingredient, amount)
    (:spoil(ingredient, amount), :spoiled(named, first, portions)) => named == ingredient
      and first == next_number(ahead, ingredient)
      and portions == min(amount, left_after(stock, ahead, ingredient))
    (:spoil(ingredient, _), :none_to_spoil(named)) =>
      named == ingredient and left_after(stock, ahead, ingredient) <= 0
    (:count(ingredient, _), allocation) if is_overtaken(ahead, ingredient, plan.ticket.number) =>
      allocation == :overtaken(ingredient)
    (:count(ingredient, counted), :missing(named, first, portions, left)) => named == ingredient
      and first == next_number(ahead, ingredient)
      and portions == left_after(stock, ahead, ingredient) - counted
      and left == counted
    (:count(ingredient, counted), :none_missing(named, left)) =>
      named == ingredient and left == left_after(stock, ahead, ingredient) and left == counted
    (:count(ingredient, counted), :too_high(named, shown, left)) => named == ingredient
      and shown == counted
      and left == left_after(stock, ahead, ingredient)
      and left < counted
    (:stop(machine) | :start(machine), allocation) => allocation
      == if is_overtaken(ahead, machine, plan.ticket.number) {
        :overtaken(machine)
      } else {
        :switched(machine)
      }
    else => false
  }
}

// The plans are those from serving their tickets one at a time, in this order.
pub spec fn is_serial(stock: Tally, plans: [Plan]) -> Bool {
  every at in 0..plans.size { is_due(stock, plans[..at], plans[at]) }
}
