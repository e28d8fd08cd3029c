// Why a change of order touches only the tickets that compete. A ticket's rivals share an
// ingredient or a machine with it, and the rest are strangers. Nothing here runs.
import ./bar { Flow, Plan, can_overtake, is_due, is_serial, moved_by, total }
import ./menu { Request, Resource, Tally, Ticket, compete, involves }

pub spec fn rivals_of(request: Request, plans: [Plan]) -> [Plan] {
  plans.filter(plan => compete(request, plan.ticket.request))
}

// A ticket had the plan `was` in one order, and has `now` in another. The rival plans that are
// ahead of it in the two differ by more than a shuffle.
pub spec fn has_other_rivals_ahead(before: [Plan], was: Plan, after: [Plan], now: Plan) -> Bool {
  opaque
  request = was.ticket.request
  any i in 0..before.size {
    any j in 0..after.size {
      before[i] == was
        and after[j] == now
        and not is_permutation(rivals_of(request, before[..i]), rivals_of(request, after[..j]))
    }
  }
}

// The two orders of tickets differ only in that two neighbors who share nothing have swapped.
pub spec fn is_swap_of_strangers(before: [Plan], after: [Plan]) -> Bool {
  opaque
  any at in 0..before.size - 1 { strangers_swap_at(before, after, at) }
}

spec fn strangers_swap_at(before: [Plan], after: [Plan], at: Int) -> Bool {
  0 <= at < before.size - 1
    and after.size == before.size
    and not compete(before[at].ticket.request, before[at + 1].ticket.request)
    and every i in 0..before.size { before[i].ticket == after[swapped(i, at)].ticket }
}

spec fn swapped(i: Int, at: Int) -> Int {
  if i == at { at + 1 } else if i == at + 1 { at } else { i }
}

// Each ticket has one plan, which is what it gets if the tickets are served in this order.
pub spec fn is_schedule(stock: Tally, plans: [Plan]) -> Bool {
  is_serial(stock, plans) and plans.all_distinct(plan => plan.ticket)
}

spec fn is_ahead(plans: [Plan], a: Ticket, b: Ticket) -> Bool {
  any j in 0..plans.size {
    plans[j].ticket == b and any i in 0..j { plans[i].ticket == a }
  }
}

// A rival is ahead of the ticket in just one of the two orders. It may be new in the second.
pub spec fn is_crossed_by_a_rival(before: [Plan], after: [Plan], ticket: Ticket) -> Bool {
  any rival: Ticket {
    compete(ticket.request, rival.request)
      and is_ahead(before, rival, ticket) != is_ahead(after, rival, ticket)
  }
}

// This is how a repair spreads to a ticket that no rival has crossed.
pub spec fn is_behind_an_undone_rival(before: [Plan], after: [Plan], ticket: Ticket) -> Bool {
  any rival in before {
    compete(ticket.request, rival.ticket.request)
      and is_ahead(before, rival.ticket, ticket)
      and not after.has(rival)
  }
}

// However many tickets move, crossing a stranger is never what changes a plan.
pub proof fn a_change_has_a_cause(
  stock: Tally,
  before: [Plan],
  was: Plan,
  after: [Plan],
  now: Plan,
) {
  require is_schedule(stock, before), is_schedule(stock, after), before.has(was), after.has(now)
  require was.ticket == now.ticket, was != now

  claim is_crossed_by_a_rival(before, after, was.ticket)
    or is_behind_an_undone_rival(before, after, was.ticket)

  ticket = was.ticket
  if is_crossed_by_a_rival(before, after, ticket) { return }
  if is_behind_an_undone_rival(before, after, ticket) { return }
  i = before.find(was) else return
  j = after.find(now) else return
  earlier = rivals_of(ticket.request, before[..i])
  later = rivals_of(ticket.request, after[..j])
  prove every plan in earlier { later.has(plan) } by {
    prove is_ahead(before, plan.ticket, ticket)
    prove is_ahead(after, plan.ticket, ticket)
    prove after.has(plan)
    prove after[..j].has(plan)
  }

  prove every plan in later { earlier.has(plan) } by {
    prove is_ahead(after, plan.ticket, ticket)
    prove is_ahead(before, plan.ticket, ticket)
    prove before[..i].has(plan)
  }

  prove every resource: Resource {
    if involves(ticket.request, resource) { leave_alike(before[..i], after[..j], resource) }
  } by {
    strangers_leave_it_alone(ticket.request, before[..i], resource)
    strangers_leave_it_alone(ticket.request, after[..j], resource)
    prove every flow: Flow {
      total(earlier, flow, resource) == total(later, flow, resource)
    } by {
      fewer_move_less(earlier, later, flow, resource)
      fewer_move_less(later, earlier, flow, resource)
    }
  }

  same_state_same_plan(stock, before[..i], was, after[..j], now)
}

// By induction on the first `count` plans, since a repair only spreads to later tickets.
pub proof fn strangers_move_freely(stock: Tally, before: [Plan], after: [Plan], count: Int) {
  require is_schedule(stock, before), is_schedule(stock, after), 0 <= count <= before.size
  require every plan in before {
    any other in after { other.ticket == plan.ticket }
  }

  require every plan in before { not is_crossed_by_a_rival(before, after, plan.ticket) }
  decreases count

  claim every at in 0..count { after.has(before[at]) }

  if count == 0 { return }
  strangers_move_freely(stock, before, after, count - 1)
  was = before[count - 1]
  now = after.first_where(plan => plan.ticket == was.ticket) else return
  if was != now { a_change_has_a_cause(stock, before, was, after, now) }
}

// The order of the tickets decides all of their plans.
pub proof fn same_order_same_plans(stock: Tally, few: [Plan], many: [Plan]) {
  require is_serial(stock, few), is_serial(stock, many), few.size <= many.size
  require every at, plan in few { plan.ticket == many[at].ticket }
  decreases few.size

  claim few.is_prefix_of(many)

  if few.size == 0 { return }
  last = few.size - 1
  same_order_same_plans(stock, few[..last], many)
}

proof fn fewer_move_less(few: [Plan], many: [Plan], flow: Flow, resource: Resource) {
  require few.all_distinct(plan => plan.ticket), every plan in few { many.has(plan) }
  decreases few.size

  claim total(few, flow, resource) <= total(many, flow, resource)

  last = few.last() else return
  at = many.find(last) else return
  fewer_move_less(few[..few.size - 1], many.without(at), flow, resource)
}

pub proof fn only_rivals_change_a_plan(
  stock: Tally,
  before: [Plan],
  was: Plan,
  after: [Plan],
  now: Plan,
) {
  require is_serial(stock, before), is_serial(stock, after), before.has(was), after.has(now)
  require was.ticket == now.ticket, was != now

  claim has_other_rivals_ahead(before, was, after, now)

  request = was.ticket.request
  if before.find(was) is some(i) and after.find(now) is some(j) {
    if is_permutation(rivals_of(request, before[..i]), rivals_of(request, after[..j])) {
      prove every resource: Resource {
        if involves(request, resource) { leave_alike(before[..i], after[..j], resource) }
      } by {
        strangers_leave_it_alone(request, before[..i], resource)

        // So on both sides only the rivals count, and shuffling them doesn't change their sum.
        strangers_leave_it_alone(request, after[..j], resource)
      }

      same_state_same_plan(stock, before[..i], was, after[..j], now)
    }
  }
}

pub proof fn strangers_swap_freely(stock: Tally, before: [Plan], after: [Plan]) {
  require is_serial(stock, before), is_serial(stock, after), is_swap_of_strangers(before, after)

  claim every plan in before { after.has(plan) }

  prove every at in 0..before.size - 1 {
    if strangers_swap_at(before, after, at) {
      every plan in before { after.has(plan) }
    }
  } by {
    swap_keeps_plans(stock, before, after, at, before.size)
  }
}

// By induction on the first `count` plans, taking the swapped pair in one step.
proof fn swap_keeps_plans(stock: Tally, before: [Plan], after: [Plan], at: Int, count: Int) {
  require is_serial(stock, before), is_serial(stock, after), strangers_swap_at(before, after, at)
  require 0 <= count <= before.size, count != at + 1
  decreases count

  claim every i in 0..count { before[i] == after[swapped(i, at)] }
  claim every resource: Resource { leave_alike(before[..count], after[..count], resource) }

  if count == at + 2 {
    swap_keeps_plans(stock, before, after, at, at)
    one_more(before, at)
    same_state_same_plan(stock, before[..at], before[at], after[..at + 1], after[at + 1])
    same_state_same_plan(stock, before[..at + 1], before[at + 1], after[..at], after[at])
  } else if count > 0 {
    last = count - 1
    swap_keeps_plans(stock, before, after, at, last)
    same_state_same_plan(stock, before[..last], before[last], after[..last], after[last])
  }
}

proof fn one_more(plans: [Plan], at: Int) {
  require 0 <= at < plans.size

  claim every resource: Resource {
    every flow: Flow {
      total(plans[..at + 1], flow, resource)
        == total(plans[..at], flow, resource) + moved_by(plans[at], flow, resource)
    }
  }
}

proof fn strangers_leave_it_alone(request: Request, plans: [Plan], resource: Resource) {
  require involves(request, resource)

  claim leave_alike(plans, rivals_of(request, plans), resource)
}

// The two lists of plans leave an ingredient or a machine in the same state.
spec fn leave_alike(a: [Plan], b: [Plan], resource: Resource) -> Bool {
  (every flow: Flow { total(a, flow, resource) == total(b, flow, resource) })
    and has_the_overtakers_of(a, b, resource)
    and has_the_overtakers_of(b, a, resource)
}

spec fn has_the_overtakers_of(a: [Plan], b: [Plan], resource: Resource) -> Bool {
  every plan in b {
    if can_overtake(plan, resource) { a.has(plan) }
  }
}

// A plan depends only on the state in which it finds its own resources.
proof fn same_state_same_plan(
  stock: Tally,
  ahead_of_a: [Plan],
  a: Plan,
  ahead_of_b: [Plan],
  b: Plan,
) {
  require is_due(stock, ahead_of_a, a), is_due(stock, ahead_of_b, b), a.ticket == b.ticket
  require every resource: Resource {
    if involves(a.ticket.request, resource) { leave_alike(ahead_of_a, ahead_of_b, resource) }
  }

  claim a == b
}
