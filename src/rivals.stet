// Why a change of order touches only the tickets that compete. A ticket's rivals share an
// ingredient or a machine with it, and the rest are strangers. Nothing here runs.
import ./bar { Plan, is_due, is_serial, runs_out, taken_by, used_by }
import ./menu { Drink, Resource, Tally, Ticket, compete, need }

pub spec fn rivals_of(drink: Drink, plans: [Plan]) -> [Plan] {
  plans.filter(plan => compete(drink, plan.ticket.drink))
}

// A ticket had the plan `was` in one order, and has `now` in another. The rival plans that are
// ahead of it in the two differ by more than a shuffle.
pub spec fn has_other_rivals_ahead(before: [Plan], was: Plan, after: [Plan], now: Plan) -> Bool {
  opaque
  drink = was.ticket.drink
  any i in 0..before.size {
    any j in 0..after.size {
      before[i] == was
        and after[j] == now
        and not is_permutation(rivals_of(drink, before[..i]), rivals_of(drink, after[..j]))
    }
  }
}

// The two orders of tickets differ only in that two neighbors who share nothing have swapped.
pub spec fn is_swap_of_strangers(before: [Plan], after: [Plan]) -> Bool {
  opaque
  any at in 0..before.size - 1 { strangers_swap_at(before, after, at) }
}

spec fn strangers_swap_at(before: [Plan], after: [Plan], at: Int) -> Bool {
  0 <= at < before.size - 1
    and after.size == before.size
    and not compete(before[at].ticket.drink, before[at + 1].ticket.drink)
    and every i in 0..before.size { before[i].ticket == after[swapped(i, at)].ticket }
}

spec fn swapped(i: Int, at: Int) -> Int {
  if i == at { at + 1 } else if i == at + 1 { at } else { i }
}

// Each ticket has one plan, which is what it gets if the tickets are served in this order.
pub spec fn is_schedule(stock: Tally, plans: [Plan]) -> Bool {
  is_serial(stock, plans) and plans.all_distinct(plan => plan.ticket)
}

spec fn is_ahead(plans: [Plan], a: Ticket, b: Ticket) -> Bool {
  any j in 0..plans.size {
    plans[j].ticket == b and any i in 0..j { plans[i].ticket == a }
  }
}

// A rival is ahead of the ticket in just one of the two orders. It may be new in the second.
pub spec fn is_crossed_by_a_rival(before: [Plan], after: [Plan], ticket: Ticket) -> Bool {
  any rival: Ticket {
    compete(ticket.drink, rival.drink)
      and is_ahead(before, rival, ticket) != is_ahead(after, rival, ticket)
  }
}

// This is how a repair spreads to a ticket that no rival has crossed.
pub spec fn is_behind_an_undone_rival(before: [Plan], after: [Plan], ticket: Ticket) -> Bool {
  any rival in before {
    compete(ticket.drink, rival.ticket.drink)
      and is_ahead(before, rival.ticket, ticket)
      and not after.has(rival)
  }
}

// However many tickets move, crossing a stranger is never what changes a plan.
pub proof fn a_change_has_a_cause(
  stock: Tally,
  before: [Plan],
  was: Plan,
  after: [Plan],
  now: Plan,
) {
  require is_schedule(stock, before), is_schedule(stock, after), before.has(was), after.has(now)
  require was.ticket == now.ticket, was != now

  claim is_crossed_by_a_rival(before, after, was.ticket)
    or is_behind_an_undone_rival(before, after, was.ticket)

  ticket = was.ticket
  if is_crossed_by_a_rival(before, after, ticket) { return }
  if is_behind_an_undone_rival(before, after, ticket) { return }
  i = before.find(was) else return
  j = after.find(now) else return
  earlier = rivals_of(ticket.drink, before[..i])
  later = rivals_of(ticket.drink, after[..j])
  prove every plan in earlier { later.has(plan) } by {
    prove is_ahead(before, plan.ticket, ticket)
    prove is_ahead(after, plan.ticket, ticket)
    prove after.has(plan)
    prove after[..j].has(plan)
  }

  prove every plan in later { earlier.has(plan) } by {
    prove is_ahead(after, plan.ticket, ticket)
    prove is_ahead(before, plan.ticket, ticket)
    prove before[..i].has(plan)
  }

  prove every resource: Resource {
    if need(ticket.drink, resource) > 0 {
      used_by(before[..i], resource) == used_by(after[..j], resource)
    }
  } by {
    strangers_use_nothing(ticket.drink, before[..i], resource)
    strangers_use_nothing(ticket.drink, after[..j], resource)
    fewer_use_less(earlier, later, resource)
    fewer_use_less(later, earlier, resource)
  }

  same_use_same_plan(stock, before[..i], was, after[..j], now)
}

// By induction on the first `count` plans, since a repair only spreads to later tickets.
pub proof fn strangers_move_freely(stock: Tally, before: [Plan], after: [Plan], count: Int) {
  require is_schedule(stock, before), is_schedule(stock, after), 0 <= count <= before.size
  require every plan in before {
    any other in after { other.ticket == plan.ticket }
  }

  require every plan in before { not is_crossed_by_a_rival(before, after, plan.ticket) }
  decreases count

  claim every at in 0..count { after.has(before[at]) }

  if count == 0 { return }
  strangers_move_freely(stock, before, after, count - 1)
  was = before[count - 1]
  now = after.first_where(plan => plan.ticket == was.ticket) else return
  if was != now { a_change_has_a_cause(stock, before, was, after, now) }
}

// The order of the tickets decides all of their plans.
pub proof fn same_order_same_plans(stock: Tally, few: [Plan], many: [Plan]) {
  require is_serial(stock, few), is_serial(stock, many), few.size <= many.size
  require every at, plan in few { plan.ticket == many[at].ticket }
  decreases few.size

  claim few.is_prefix_of(many)

  if few.size == 0 { return }
  last = few.size - 1
  same_order_same_plans(stock, few[..last], many)
}

proof fn fewer_use_less(few: [Plan], many: [Plan], resource: Resource) {
  require few.all_distinct(plan => plan.ticket), every plan in few { many.has(plan) }
  decreases few.size

  claim used_by(few, resource) <= used_by(many, resource)

  last = few.last() else return
  at = many.find(last) else return
  fewer_use_less(few[..few.size - 1], many.without(at), resource)
}

pub proof fn only_rivals_change_a_plan(
  stock: Tally,
  before: [Plan],
  was: Plan,
  after: [Plan],
  now: Plan,
) {
  require is_serial(stock, before), is_serial(stock, after), before.has(was), after.has(now)
  require was.ticket == now.ticket, was != now

  claim has_other_rivals_ahead(before, was, after, now)

  drink = was.ticket.drink
  if before.find(was) is some(i) and after.find(now) is some(j) {
    if is_permutation(rivals_of(drink, before[..i]), rivals_of(drink, after[..j])) {
      prove every resource: Resource {
        if need(drink, resource) > 0 {
          used_by(before[..i], resource) == used_by(after[..j], resource)
        }
      } by {
        strangers_use_nothing(drink, before[..i], resource)

        // So on both sides only the rivals count, and shuffling them doesn't change their sum.
        strangers_use_nothing(drink, after[..j], resource)
      }

      same_use_same_plan(stock, before[..i], was, after[..j], now)
    }
  }
}

pub proof fn strangers_swap_freely(stock: Tally, before: [Plan], after: [Plan]) {
  require is_serial(stock, before), is_serial(stock, after), is_swap_of_strangers(before, after)

  claim every plan in before { after.has(plan) }

  prove every at in 0..before.size - 1 {
    if strangers_swap_at(before, after, at) {
      every plan in before { after.has(plan) }
    }
  } by {
    swap_keeps_plans(stock, before, after, at, before.size)
  }
}

// By induction on the first `count` plans, taking the swapped pair in one step.
proof fn swap_keeps_plans(stock: Tally, before: [Plan], after: [Plan], at: Int, count: Int) {
  require is_serial(stock, before), is_serial(stock, after), strangers_swap_at(before, after, at)
  require 0 <= count <= before.size, count != at + 1
  decreases count

  claim every i in 0..count { before[i] == after[swapped(i, at)] }
  claim every resource: Resource {
    used_by(before[..count], resource) == used_by(after[..count], resource)
  }

  if count == at + 2 {
    swap_keeps_plans(stock, before, after, at, at)
    one_more(before, at)
    one_more(after, at)
    one_more(after, at + 1)
    same_use_same_plan(stock, before[..at], before[at], after[..at + 1], after[at + 1])
    same_use_same_plan(stock, before[..at + 1], before[at + 1], after[..at], after[at])
  } else if count > 0 {
    last = count - 1
    swap_keeps_plans(stock, before, after, at, last)
    one_more(after, last)
    same_use_same_plan(stock, before[..last], before[last], after[..last], after[last])
  }
}

proof fn one_more(plans: [Plan], at: Int) {
  require 0 <= at < plans.size

  claim every resource: Resource {
    used_by(plans[..at + 1], resource)
      == used_by(plans[..at], resource) + taken_by(plans[at], resource)
  }
}

proof fn strangers_use_nothing(drink: Drink, plans: [Plan], resource: Resource) {
  require need(drink, resource) > 0

  claim used_by(plans, resource) == used_by(rivals_of(drink, plans), resource)
}

// A plan depends only on how much of its own resources has been used ahead of it.
proof fn same_use_same_plan(
  stock: Tally,
  ahead_of_a: [Plan],
  a: Plan,
  ahead_of_b: [Plan],
  b: Plan,
) {
  require is_due(stock, ahead_of_a, a), is_due(stock, ahead_of_b, b), a.ticket == b.ticket
  require every resource: Resource {
    if need(a.ticket.drink, resource) > 0 {
      used_by(ahead_of_a, resource) == used_by(ahead_of_b, resource)
    }
  }

  claim a == b
}
