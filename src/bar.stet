// Gives out numbered portions and machine turns, and takes changes to the bar, one ticket at a
// time.
import ./menu {
  Amount, Drink, Ingredient, Machine, Resource, ShelfCount, Tally, Ticket, involves, need,
}

// A count can find any number of portions missing, so this isn't an Amount.
pub type Shortfall = Int where it >= 1

pub type Allocation =
  | granted(first: Tally)  // the number of the drink's first portion or turn of each resource
  | short(Resource)        // the first of its resources that has run out or is stopped
  | restocked(Ingredient, Amount)
  | spoiled(Ingredient, first: Int, count: Amount)
  | none_to_spoil(Ingredient)
  | missing(Ingredient, first: Int, count: Shortfall, left: Int)
  | none_missing(Ingredient, left: Int)
  | too_high(Ingredient, counted: ShelfCount, left: Int)
  | switched(Machine)
  | overtaken(Resource)  // a stop, a start or a count that a newer change has made stale

pub type Plan { pub readonly ticket: Ticket, pub readonly allocation: Allocation }
  claim if @allocation is :granted(first) {
    every resource: Resource {
      @ticket.request.need(resource) > 0 or first.of(resource) == 0
    }
  }

  claim if @allocation is :restocked(ingredient, _)
      | :spoiled(ingredient, _, _)
      | :missing(ingredient, _, _, _) {
        involves(@ticket.request, ingredient)
      }

// The ways in which portions come and go. Missing ones count as spoiled, and turns are only used.
pub type Flow = restocked | used | spoiled

// A drink that's refused takes nothing at all.
pub spec fn moved_by(plan: Plan, flow: Flow, resource: Resource) -> Int {
  match (flow, plan.allocation) {
    (:used, :granted(_)) => plan.ticket.request.need(resource)
    (:restocked, :restocked(ingredient, amount)) if ingredient == resource => amount
    (:spoiled, :spoiled(ingredient, _, count)) if ingredient == resource => count
    (:spoiled, :missing(ingredient, _, count, _)) if ingredient == resource => count
    else => 0
  }
}

pub spec fn total(plans: [Plan], flow: Flow, resource: Resource) -> Int {
  plans.sum(plan => moved_by(plan, flow, resource))
}

spec fn next_number(ahead: [Plan], resource: Resource) -> Int {
  total(ahead, :used, resource) + total(ahead, :spoiled, resource) + 1
}

pub spec fn left_after(stock: Tally, plans: [Plan], ingredient: Resource) -> Int {
  stock.of(ingredient)
    + total(plans, :restocked, ingredient)
    - total(plans, :used, ingredient)
    - total(plans, :spoiled, ingredient)
}

pub spec fn is_stop_of(plan: Plan, resource: Resource) -> Bool {
  plan.ticket.request is :stop(machine) and machine == resource
}

pub spec fn is_start_of(plan: Plan, resource: Resource) -> Bool {
  plan.ticket.request is :start(machine) and machine == resource
}

pub spec fn is_restock_of(plan: Plan, resource: Resource) -> Bool {
  plan.ticket.request is :restock(ingredient, _) and ingredient == resource
}

spec fn has_restock_above(plans: [Plan], ingredient: Resource, number: Int) -> Bool {
  any plan in plans {
    is_restock_of(plan, ingredient) and plan.ticket.number > number
  }
}

spec fn has_stop_above(plans: [Plan], machine: Resource, number: Int) -> Bool {
  any plan in plans { is_stop_of(plan, machine) and plan.ticket.number > number }
}

spec fn has_start_above(plans: [Plan], machine: Resource, number: Int) -> Bool {
  any plan in plans { is_start_of(plan, machine) and plan.ticket.number > number }
}

spec fn is_overtaken(ahead: [Plan], machine: Resource, number: Int) -> Bool {
  has_stop_above(ahead, machine, number) or has_start_above(ahead, machine, number)
}

// Only a newer start ends a stop, whichever of them comes first in the order.
spec fn is_stopped(ahead: [Plan], machine: Resource) -> Bool {
  any plan in ahead {
    is_stop_of(plan, machine) and not has_start_above(ahead, machine, plan.ticket.number)
  }
}

spec fn holds_up(stock: Tally, ahead: [Plan], drink: Drink, resource: Resource) -> Bool {
  need(drink, resource) > 0
    and if resource.is_ingredient {
      need(drink, resource) > left_after(stock, ahead, resource)
    } else {
      is_stopped(ahead, resource)
    }
}

// The plan is what its ticket gets if it's served right after the plans that are ahead of it.
pub spec fn is_due(stock: Tally, ahead: [Plan], plan: Plan) -> Bool {
  match (plan.ticket.request, plan.allocation) {
    (:drink(drink), :granted(first)) => every resource: Resource {
      not holds_up(stock, ahead, drink, resource)
        and (need(drink, resource) == 0 or first.of(resource) == next_number(ahead, resource))
    }
    (:drink(drink), :short(resource)) => holds_up(stock, ahead, drink, resource)
      and every other: Resource {
        if Int(other) < Int(resource) { not holds_up(stock, ahead, drink, other) }
      }
    (:restock(ingredient, amount), allocation) => allocation == :restocked(ingredient, amount)
    (:spoil(ingredient, amount), :spoiled(named, first, count)) => named == ingredient
      and first == next_number(ahead, ingredient)
      and count == min(amount, left_after(stock, ahead, ingredient))
    (:spoil(ingredient, _), :none_to_spoil(named)) =>
      named == ingredient and left_after(stock, ahead, ingredient) <= 0
    (:count(ingredient, _), allocation)
      if has_restock_above(ahead, ingredient, plan.ticket.number) =>
        allocation == :overtaken(ingredient)
    (:count(ingredient, counted), :missing(named, first, count, left)) => named == ingredient
      and first == next_number(ahead, ingredient)
      and count == left_after(stock, ahead, ingredient) - counted
      and left == counted
    (:count(ingredient, counted), :none_missing(named, left)) =>
      named == ingredient and left == left_after(stock, ahead, ingredient) and left == counted
    (:count(ingredient, counted), :too_high(named, shown, left)) => named == ingredient
      and shown == counted
      and left == left_after(stock, ahead, ingredient)
      and left < counted
    (:stop(machine) | :start(machine), allocation) => allocation
      == if is_overtaken(ahead, machine, plan.ticket.number) {
        :overtaken(machine)
      } else {
        :switched(machine)
      }
    else => false
  }
}

// The plans are those from serving their tickets one at a time, in this order.
pub spec fn is_serial(stock: Tally, plans: [Plan]) -> Bool {
  every at in 0..plans.size { is_due(stock, plans[..at], plans[at]) }
}

pub type Bar {
  pub readonly stock: Tally,  // the portions of each ingredient at opening
  pub readonly restocked: Tally,
  pub readonly used: Tally,
  pub readonly spoiled: Tally,
  newest_restock: Tally,  // the highest ticket number among each ingredient's restocks
  switches: [Switch; Resource.all.size],
  pub readonly served: ProofOnly<List<Plan>>,
}
  claim every resource: Resource {
    @restocked.of(resource) == total(@served, :restocked, resource)
      and @used.of(resource) == total(@served, :used, resource)
      and @spoiled.of(resource) == total(@served, :spoiled, resource)
  }

  claim every ingredient: Resource {
    is_newest_restock(@newest_restock.of(ingredient), @served, ingredient)
  }

  claim every machine: Resource { follows(@switches[Int(machine)], @served, machine) }
  claim is_serial(@stock, @served)

spec fn is_newest_restock(number: Int, plans: [Plan], ingredient: Resource) -> Bool {
  not has_restock_above(plans, ingredient, number)
    and (number == 0 or has_restock_above(plans, ingredient, number - 1))
}

// The state of a machine, and the highest number among its stops and starts.
data Switch { is_stopped: Bool = false, newest: Size = 0 }

spec fn follows(switch: Switch, plans: [Plan], machine: Resource) -> Bool {
  not is_overtaken(plans, machine, switch.newest)
    and (switch.newest == 0 or is_overtaken(plans, machine, switch.newest - 1))
    and switch.is_stopped == has_stop_above(plans, machine, switch.newest - 1)
}

pub fn Bar.new(stock: Tally) -> Bar {
  claim result.stock == stock and result.served == []

  Bar {
    stock,
    restocked: Tally(),
    used: Tally(),
    spoiled: Tally(),
    newest_restock: Tally(),
    switches: [Switch {}; Resource.all.size],
    served: proof_only([]),
  }
}

// Plans the ticket as the next one, and sets aside what it gets.
pub fn Bar.serve(edit self, ticket: Ticket) -> Plan {
  claim result.ticket == ticket
  claim @stock == old @stock and @served == old @served + [result]

  plan = Plan { ticket, allocation: @offer(ticket) }
  @set_aside(plan)
  plan
}

// Takes a plan that was made earlier as the next one, if it still holds. Returns whether it did.
pub fn Bar.keep(edit self, plan: Plan) -> Bool {
  claim result == is_due(@stock, old @served, plan)
  claim @stock == old @stock and @served == if result { old @served + [plan] } else { old @served }

  fresh = Plan { ticket: plan.ticket, allocation: @offer(plan.ticket) }
  proof only_one_plan_is_due(@stock, @served, fresh, plan)
  if fresh.allocation != plan.allocation { return false }
  @set_aside(plan)
  true
}

pub fn Bar.left(self, ingredient: Resource) -> Int {
  claim @stock.of(ingredient) + @restocked.of(ingredient)
    == @used.of(ingredient) + @spoiled.of(ingredient) + result
  claim if ingredient.is_ingredient and @stock.of(ingredient) >= 0 { result >= 0 } by {
    stock_is_never_exceeded(@stock, @served, ingredient)
  }

  @stock.of(ingredient) + @restocked.of(ingredient) - @taken(ingredient)
}

fn Bar.taken(self, resource: Resource) -> Int { @used.of(resource) + @spoiled.of(resource) }

// This looks only at the ticket's own ingredients and machines, so other tickets can't disturb it.
fn Bar.offer(self, ticket: Ticket) -> Allocation {
  match ticket.request {
    :drink(drink) => @offer_drink(drink)
    :restock(ingredient, amount) => :restocked(ingredient, amount)
    :spoil(ingredient, amount) => {
      count = min(amount, @left(ingredient))
      if count <= 0 { return :none_to_spoil(ingredient) }
      :spoiled(ingredient, @taken(ingredient) + 1, i32(count))
    }
    :count(ingredient, counted) => {
      if @newest_restock.of(ingredient) > ticket.number { return :overtaken(ingredient) }
      left = @left(ingredient)

      // A higher count adds nothing, or the bar would pour portions that it spoiled or never had.
      if counted > left { return :too_high(ingredient, counted, left) }
      if counted == left { return :none_missing(ingredient, left) }
      :missing(ingredient, @taken(ingredient) + 1, left - counted, counted)
    }
    :stop(machine) | :start(machine) => if @switches[Int(machine)].newest > ticket.number {
      :overtaken(machine)
    } else {
      :switched(machine)
    }
  }
}

fn Bar.offer_drink(self, drink: Drink) -> Allocation {
  if @shortage(drink) is some(resource) { return :short(resource) }
  var first = Tally()
  for resource in Resource.all {
    if need(drink, resource) > 0 { first.set(resource, @taken(resource) + 1) }
  }

  :granted(first)
}

// Resource lists the ingredients before the machines, so a missing ingredient is named first.
fn Bar.shortage(self, drink: Drink) -> Resource? {
  Resource.all.first_where(resource => @is_short(drink, resource))
}

fn Bar.is_short(self, drink: Drink, resource: Resource) -> Bool {
  portions = need(drink, resource)
  if portions == 0 { return false }
  if resource.is_ingredient {
    portions > @left(resource)
  } else {
    @switches[Int(resource)].is_stopped
  }
}

fn Bar.set_aside(edit self, plan: Plan) {
  proved require is_due(@stock, @served, plan)
  claim @stock == old @stock and @served == old @served + [plan]

  match plan.allocation {
    :granted(_) => {
      var used = @used
      for resource in Resource.all { used.add(resource, plan.ticket.request.need(resource)) }
      @used = used
    }
    :restocked(ingredient, amount) => {
      @restocked.add(ingredient, amount)
      @newest_restock.set(ingredient, max(@newest_restock.of(ingredient), plan.ticket.number))
    }
    :spoiled(ingredient, _, count) => @spoiled.add(ingredient, count)
    :missing(ingredient, _, count, _) => @spoiled.add(ingredient, count)
    :switched(machine) => {
      Ticket { number, request, .. } = plan.ticket
      edit switch = @switches[Int(machine)]

      // If a stop and a start ever shared a number, the stop would win in either order.
      if request is :stop(_) or number > switch.newest {
        switch = Switch { is_stopped: request is :stop(_), newest: number }
      }
    }
    :short(_) | :none_to_spoil(_) | :none_missing(_, _) | :too_high(_, _, _) | :overtaken(_) => {}
  }

  @served = proof_only(@served + [plan])
}

proof fn only_one_plan_is_due(stock: Tally, ahead: [Plan], due: Plan, other: Plan) {
  require is_due(stock, ahead, due), other.ticket == due.ticket

  claim is_due(stock, ahead, other) == (other.allocation == due.allocation)
}

// This holds after each ticket, so no drink or spoil draws on a restock that's behind it.
pub proof fn stock_is_never_exceeded(stock: Tally, plans: [Plan], ingredient: Resource) {
  require is_serial(stock, plans), ingredient.is_ingredient, stock.of(ingredient) >= 0

  claim left_after(stock, plans, ingredient) >= 0
}

// The drinks behind a count that isn't overtaken get no more than was counted, plus what's
// restocked behind it. This too holds after each ticket.
pub proof fn a_count_is_never_exceeded(
  stock: Tally,
  plans: [Plan],
  at: Int,
  ingredient: Ingredient,
  counted: ShelfCount,
) {
  require is_serial(stock, plans), stock.of(ingredient) >= 0, 0 <= at < plans.size
  require plans[at].ticket.request == :count(ingredient, counted)
  require not has_restock_above(plans[..at], ingredient, plans[at].ticket.number)

  claim total(plans[at + 1..], :used, ingredient)
    <= counted + total(plans[at + 1..], :restocked, ingredient)

  // The count leaves no more than was counted, and what's left never goes below 0.
  prove left_after(stock, plans[..at + 1], ingredient) <= counted

  stock_is_never_exceeded(stock, plans, ingredient)
  totals_split(plans, at, :spoiled, ingredient)
}

// A count lowers what's left to the number counted, unless a newer restock has overtaken it. It
// moves nothing but that, to spoiled.
pub proof fn a_count_only_writes_off(
  stock: Tally,
  ahead: [Plan],
  plan: Plan,
  ingredient: Ingredient,
  counted: ShelfCount,
) {
  require is_due(stock, ahead, plan), plan.ticket.request == :count(ingredient, counted)

  spec had = left_after(stock, ahead, ingredient)
  claim (plan.allocation is :overtaken(_))
    == has_restock_above(ahead, ingredient, plan.ticket.number)
  claim left_after(stock, ahead + [plan], ingredient)
    == if plan.allocation is :overtaken(_) { had } else { min(counted, had) }
  claim every flow: Flow {
    every resource: Resource {
      moved_by(plan, flow, resource) == 0 or (flow == :spoiled and resource == ingredient)
    }
  }
}

// Staff are told that a count matches just when the bar has what they counted.
pub proof fn only_an_equal_count_matches(
  stock: Tally,
  ahead: [Plan],
  plan: Plan,
  ingredient: Ingredient,
  counted: ShelfCount,
) {
  require is_due(stock, ahead, plan), plan.ticket.request == :count(ingredient, counted)
  require plan.allocation is not :overtaken(_)

  claim (plan.allocation is :none_missing(_, _))
    == (counted == left_after(stock, ahead, ingredient))
}

// A delivery that came after a count wasn't on the shelf to be counted, so it can't be missing.
pub proof fn a_count_spares_a_later_delivery(
  stock: Tally,
  plans: [Plan],
  restock: Int,
  count: Int,
  ingredient: Ingredient,
) {
  require is_serial(stock, plans), 0 <= restock < count < plans.size
  require plans[restock].ticket.request is :restock(delivered, _) and delivered == ingredient
  require plans[count].ticket.request is :count(counted, _) and counted == ingredient
  require plans[restock].ticket.number > plans[count].ticket.number

  claim plans[count].allocation is not :missing(_, _, _, _)
  claim left_after(stock, plans[..count + 1], ingredient)
    == left_after(stock, plans[..count], ingredient)
}

proof fn totals_split(plans: [Plan], at: Int, flow: Flow, resource: Resource) {
  require 0 <= at < plans.size

  claim total(plans, flow, resource)
    == total(plans[..at], flow, resource)
      + moved_by(plans[at], flow, resource)
      + total(plans[at + 1..], flow, resource)
  claim total(plans[at + 1..], flow, resource) >= 0
}

spec fn taken_by(plan: Plan, resource: Resource) -> Int {
  moved_by(plan, :used, resource) + moved_by(plan, :spoiled, resource)
}

spec fn first_taken_by(plan: Plan, resource: Resource) -> Int {
  match plan.allocation {
    :granted(first) => first.of(resource)
    :spoiled(_, first, _) | :missing(_, first, _, _) => first
    else => 0
  }
}

// A later ticket's portions and turns all come after an earlier one's, whether used or spoiled.
pub proof fn nothing_is_given_twice(
  stock: Tally,
  plans: [Plan],
  early: Int,
  late: Int,
  resource: Resource,
) {
  require is_serial(stock, plans), 0 <= early < late < plans.size
  require taken_by(plans[early], resource) > 0, taken_by(plans[late], resource) > 0

  claim first_taken_by(plans[early], resource) + taken_by(plans[early], resource)
    <= first_taken_by(plans[late], resource)

  // The earlier ticket starts at the next number.
  prove first_taken_by(plans[early], resource) == next_number(plans[..early], resource)

  // So does the later one, and by then that has passed all that the earlier one took.
  prove first_taken_by(plans[late], resource) == next_number(plans[..late], resource)
}

// Once a stop has taken effect, no drink gets that machine until a newer start is ahead of it too.
pub proof fn a_stopped_machine_is_never_granted(
  stock: Tally,
  plans: [Plan],
  stop: Int,
  drink: Int,
  machine: Resource,
) {
  require is_serial(stock, plans), 0 <= stop < drink < plans.size
  require is_stop_of(plans[stop], machine), plans[stop].allocation is :switched(_)
  require taken_by(plans[drink], machine) > 0

  claim any at in stop + 1..drink {
    is_start_of(plans[at], machine) and plans[at].ticket.number > plans[stop].ticket.number
  }
}
