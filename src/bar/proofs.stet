// What holds of the stock and the machines when each ticket gets what it's due. Nothing here runs.
part of bar

proof fn only_one_plan_is_due(stock: Tally, ahead: [Plan], due: Plan, other: Plan) {
  require is_due(stock, ahead, due), other.ticket == due.ticket

  claim is_due(stock, ahead, other) == (other.allocation == due.allocation)
}

// This holds after each ticket, so no drink or spoil draws on a restock that's behind it.
pub proof fn stock_is_never_exceeded(stock: Tally, plans: [Plan], ingredient: Resource) {
  require is_serial(stock, plans), ingredient.is_ingredient, stock.of(ingredient) >= 0

  claim left_after(stock, plans, ingredient) >= 0
}

spec fn has_restock_above(plans: [Plan], ingredient: Resource, number: Int) -> Bool {
  any plan in plans {
    is_restock_of(plan, ingredient) and plan.ticket.number > number
  }
}

// The drinks behind a count that isn't overtaken get no more than was counted, plus what's
// restocked behind it. This too holds after each ticket.
pub proof fn a_count_is_never_exceeded(
  stock: Tally,
  plans: [Plan],
  at: Int,
  ingredient: Ingredient,
  counted: ShelfCount,
) {
  require is_serial(stock, plans), stock.of(ingredient) >= 0, 0 <= at < plans.size
  require plans[at].ticket.request == :count(ingredient, counted)
  require not has_restock_above(plans[..at], ingredient, plans[at].ticket.number)

  claim total(plans[at + 1..], :used, ingredient)
    <= counted + total(plans[at + 1..], :restocked, ingredient)

  // The count leaves no more than was counted, and what's left never goes below 0.
  prove left_after(stock, plans[..at + 1], ingredient) <= counted

  stock_is_never_exceeded(stock, plans, ingredient)

  // A spoil behind the count only leaves less for the drinks.
  totals_split(plans, at, :spoiled, ingredient)
}

// A count lowers what's left to the number counted, unless a newer restock has overtaken it. It
// moves nothing but that, to spoiled.
pub proof fn a_count_only_writes_off(
  stock: Tally,
  ahead: [Plan],
  plan: Plan,
  ingredient: Ingredient,
  counted: ShelfCount,
) {
  require is_due(stock, ahead, plan), plan.ticket.request == :count(ingredient, counted)

  spec had = left_after(stock, ahead, ingredient)
  claim (plan.allocation is :overtaken(_))
    == has_restock_above(ahead, ingredient, plan.ticket.number)
  claim left_after(stock, ahead + [plan], ingredient)
    == if plan.allocation is :overtaken(_) { had } else { min(counted, had) }
  claim every flow: Flow {
    every resource: Resource {
      moved_by(plan, flow, resource) == 0 or (flow == :spoiled and resource == ingredient)
    }
  }
}

// Staff are told that a count matches just when the bar has what they counted.
pub proof fn only_an_equal_count_matches(
  stock: Tally,
  ahead: [Plan],
  plan: Plan,
  ingredient: Ingredient,
  counted: ShelfCount,
) {
  require is_due(stock, ahead, plan), plan.ticket.request == :count(ingredient, counted)
  require plan.allocation is not :overtaken(_)

  claim (plan.allocation is :none_missing(_, _))
    == (counted == left_after(stock, ahead, ingredient))
}

// A delivery that came after a count wasn't on the shelf to be counted, so it can't be missing.
pub proof fn a_count_spares_a_later_delivery(
  stock: Tally,
  plans: [Plan],
  restock_at: Int,
  count_at: Int,
  ingredient: Ingredient,
) {
  require is_serial(stock, plans), 0 <= restock_at < count_at < plans.size
  require plans[restock_at].ticket.request is :restock(delivered, _) and delivered == ingredient
  require plans[count_at].ticket.request is :count(named, _) and named == ingredient
  require plans[restock_at].ticket.number > plans[count_at].ticket.number

  claim plans[count_at].allocation is not :missing(_, _, _, _)
  claim left_after(stock, plans[..count_at + 1], ingredient)
    == left_after(stock, plans[..count_at], ingredient)
}

proof fn totals_split(plans: [Plan], at: Int, flow: Flow, resource: Resource) {
  require 0 <= at < plans.size

  claim total(plans, flow, resource)
    == total(plans[..at], flow, resource)
      + moved_by(plans[at], flow, resource)
      + total(plans[at + 1..], flow, resource)
  claim total(plans[at + 1..], flow, resource) >= 0
}

spec fn taken_by(plan: Plan, resource: Resource) -> Int {
  moved_by(plan, :used, resource) + moved_by(plan, :spoiled, resource)
}

spec fn first_taken_by(plan: Plan, resource: Resource) -> Int {
  match plan.allocation {
    :granted(first) => first.of(resource)
    :spoiled(_, first, _) | :missing(_, first, _, _) => first
    else => 0
  }
}

// A later ticket's portions and turns all come after an earlier one's, whether used or spoiled.
pub proof fn nothing_is_given_twice(
  stock: Tally,
  plans: [Plan],
  early: Int,
  late: Int,
  resource: Resource,
) {
  require is_serial(stock, plans), 0 <= early < late < plans.size
  require taken_by(plans[early], resource) > 0, taken_by(plans[late], resource) > 0

  claim first_taken_by(plans[early], resource) + taken_by(plans[early], resource)
    <= first_taken_by(plans[late], resource)

  // The earlier ticket starts at the next number.
  prove first_taken_by(plans[early], resource) == next_number(plans[..early], resource)

  // So does the later one, and by then that has passed all that the earlier one took.
  prove first_taken_by(plans[late], resource) == next_number(plans[..late], resource)
}

// Once a stop has taken effect, no drink gets that machine until a newer start is ahead of it too.
pub proof fn a_stopped_machine_is_never_granted(
  stock: Tally,
  plans: [Plan],
  stop_at: Int,
  drink_at: Int,
  machine: Resource,
) {
  require is_serial(stock, plans), 0 <= stop_at < drink_at < plans.size
  require is_stop_of(plans[stop_at], machine), plans[stop_at].allocation is :switched(_)
  require taken_by(plans[drink_at], machine) > 0

  claim any at in stop_at + 1..drink_at {
    is_start_of(plans[at], machine) and plans[at].ticket.number > plans[stop_at].ticket.number
  }
}
