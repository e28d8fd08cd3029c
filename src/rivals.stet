// Why a change of order touches only the tickets that compete. A ticket's rivals share an
// ingredient or a machine with it, and the rest are strangers. Nothing here runs.
import ./bar { Plan, is_due, is_serial, runs_out, taken_by, used_by }
import ./menu { Drink, Resource, Tally, compete, need }

pub spec fn rivals_of(drink: Drink, plans: [Plan]) -> [Plan] {
  plans.filter(plan => compete(drink, plan.ticket.drink))
}

// A ticket had the plan `was` in one order, and has `now` in another. The rival plans that are
// ahead of it in the two differ by more than a shuffle.
pub spec fn has_other_rivals_ahead(before: [Plan], was: Plan, after: [Plan], now: Plan) -> Bool {
  opaque
  drink = was.ticket.drink
  any i in 0..before.size {
    any j in 0..after.size {
      before[i] == was
        and after[j] == now
        and not is_permutation(rivals_of(drink, before[..i]), rivals_of(drink, after[..j]))
    }
  }
}

// The two orders of tickets differ only in that two neighbors who share nothing have swapped.
pub spec fn is_swap_of_strangers(before: [Plan], after: [Plan]) -> Bool {
  opaque
  any at in 0..before.size - 1 { strangers_swap_at(before, after, at) }
}

spec fn strangers_swap_at(before: [Plan], after: [Plan], at: Int) -> Bool {
  0 <= at < before.size - 1
    and after.size == before.size
    and not compete(before[at].ticket.drink, before[at + 1].ticket.drink)
    and every i in 0..before.size { before[i].ticket == after[swapped(i, at)].ticket }
}

spec fn swapped(i: Int, at: Int) -> Int {
  if i == at { at + 1 } else if i == at + 1 { at } else { i }
}

pub proof fn only_rivals_change_a_plan(
  stock: Tally,
  before: [Plan],
  was: Plan,
  after: [Plan],
  now: Plan,
) {
  require is_serial(stock, before), is_serial(stock, after), before.has(was), after.has(now)
  require was.ticket == now.ticket, was != now

  claim has_other_rivals_ahead(before, was, after, now)

  drink = was.ticket.drink
  if before.find(was) is some(i) and after.find(now) is some(j) {
    if is_permutation(rivals_of(drink, before[..i]), rivals_of(drink, after[..j])) {
      prove every resource: Resource {
        if need(drink, resource) > 0 {
          used_by(before[..i], resource) == used_by(after[..j], resource)
        }
      } by {
        strangers_use_nothing(drink, before[..i], resource)

        // So on both sides only the rivals count, and shuffling them doesn't change their sum.
        strangers_use_nothing(drink, after[..j], resource)
      }

      same_use_same_plan(stock, before[..i], was, after[..j], now)
    }
  }
}

pub proof fn strangers_swap_freely(stock: Tally, before: [Plan], after: [Plan]) {
  require is_serial(stock, before), is_serial(stock, after), is_swap_of_strangers(before, after)

  claim every plan in before { after.has(plan) }

  prove every at in 0..before.size - 1 {
    if strangers_swap_at(before, after, at) {
      every plan in before { after.has(plan) }
    }
  } by {
    swap_keeps_plans(stock, before, after, at, before.size)
  }
}

// By induction on the first `count` plans, taking the swapped pair in one step.
proof fn swap_keeps_plans(stock: Tally, before: [Plan], after: [Plan], at: Int, count: Int) {
  require is_serial(stock, before), is_serial(stock, after), strangers_swap_at(before, after, at)
  require 0 <= count <= before.size, count != at + 1
  decreases count

  claim every i in 0..count { before[i] == after[swapped(i, at)] }
  claim every resource: Resource {
    used_by(before[..count], resource) == used_by(after[..count], resource)
  }

  if count == at + 2 {
    swap_keeps_plans(stock, before, after, at, at)
    one_more(before, at)
    one_more(after, at)
    one_more(after, at + 1)
    same_use_same_plan(stock, before[..at], before[at], after[..at + 1], after[at + 1])
    same_use_same_plan(stock, before[..at + 1], before[at + 1], after[..at], after[at])
  } else if count > 0 {
    last = count - 1
    swap_keeps_plans(stock, before, after, at, last)
    one_more(before, last)
    one_more(after, last)
    same_use_same_plan(stock, before[..last], before[last], after[..last], after[last])
  }
}

proof fn one_more(plans: [Plan], at: Int) {
  require 0 <= at < plans.size

  claim every resource: Resource {
    used_by(plans[..at + 1], resource)
      == used_by(plans[..at], resource) + taken_by(plans[at], resource)
  }
}

proof fn strangers_use_nothing(drink: Drink, plans: [Plan], resource: Resource) {
  require need(drink, resource) > 0

  claim used_by(plans, resource) == used_by(rivals_of(drink, plans), resource)
}

// A plan depends only on how much of its own resources has been used ahead of it.
proof fn same_use_same_plan(
  stock: Tally,
  ahead_of_a: [Plan],
  a: Plan,
  ahead_of_b: [Plan],
  b: Plan,
) {
  require is_due(stock, ahead_of_a, a), is_due(stock, ahead_of_b, b), a.ticket == b.ticket
  require every resource: Resource {
    if need(a.ticket.drink, resource) > 0 {
      used_by(ahead_of_a, resource) == used_by(ahead_of_b, resource)
    }
  }

  claim a == b
}
