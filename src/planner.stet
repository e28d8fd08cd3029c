// One station's plans: tentative ones in the order of arrival, behind confirmed ones in the agreed
// order.
import ./bar { Bar, Plan, is_due, is_serial }
import ./rivals {
  has_other_rivals_ahead, is_behind_an_undone_rival, is_crossed_by_a_rival, is_schedule,
  is_swap_of_strangers,
}
import ./menu { Tally, Ticket }
import ./sequence { followed_by }

pub data Reversal { was: Plan, now: Plan }

pub data Settlement { confirmed: List<Plan>, reversals: List<Reversal> }

pub type Planner {
  pub readonly confirmed: Map<Ticket, Plan>,
  pub readonly tentative: Map<Ticket, Plan>,
  confirmed_bar: Bar,
  tentative_bar: Bar,  // what the bar will be like if every tentative plan is confirmed
}
  claim @confirmed_bar.served == @confirmed.values()
  claim @tentative_bar.served == @confirmed.values() + @tentative.values()
  claim @tentative_bar.stock == @confirmed_bar.stock
  claim every ticket, plan in @confirmed { plan.ticket == ticket }
  claim every ticket, plan in @tentative { plan.ticket == ticket and not @confirmed.has(ticket) }

pub spec fn Planner.stock(self) -> Tally { @confirmed_bar.stock }

pub spec fn Planner.plans(self) -> [Plan] { @confirmed.values() + @tentative.values() }

pub spec fn Planner.has_plan(self, ticket: Ticket) -> Bool {
  @confirmed.has(ticket) or @tentative.has(ticket)
}

// The reversals are just the changes from one list of plans to the other, each once.
pub spec fn lists_changes(reversals: [Reversal], before: [Plan], after: [Plan]) -> Bool {
  (every reversal in reversals { is_change(reversal, before, after) })
    and (every plan in before { is_kept_or_reversed(plan, after, reversals) })
    and reversals.all_distinct(reversal => reversal.was.ticket)
}

spec fn is_change(reversal: Reversal, before: [Plan], after: [Plan]) -> Bool {
  Reversal { was, now } = reversal
  before.has(was) and after.has(now) and was.ticket == now.ticket and was != now
}

spec fn is_kept_or_reversed(plan: Plan, plans: [Plan], reversals: [Reversal]) -> Bool {
  plans.has(plan) or any reversal in reversals { reversal.was == plan }
}

// Only competition undoes a plan, whatever else moves in the same repair.
pub spec fn is_due_to_competition(reversals: [Reversal], before: [Plan], after: [Plan]) -> Bool {
  opaque
  (every reversal in reversals { has_cause(reversal, before, after) })
    and (reversals.is_empty() or not is_swap_of_strangers(before, after))
    and (reversals.is_empty()
      or any plan in before { is_crossed_by_a_rival(before, after, plan.ticket) })
}

spec fn has_cause(reversal: Reversal, before: [Plan], after: [Plan]) -> Bool {
  Reversal { was, now } = reversal
  has_other_rivals_ahead(before, was, after, now)
    and (is_crossed_by_a_rival(before, after, was.ticket)
      or is_behind_an_undone_rival(before, after, was.ticket))
}

pub fn Planner.new(stock: Tally) -> Planner {
  claim result.stock() == stock and result.confirmed.is_empty() and result.tentative.is_empty()

  Planner {
    confirmed: Map(),
    tentative: Map(),
    confirmed_bar: Bar(stock),
    tentative_bar: Bar(stock),
  }
}

// Plans a ticket behind all the others, tentatively. Returns none if it already has a plan.
pub fn Planner.arrive(edit self, ticket: Ticket) -> Plan? {
  claim identical(@confirmed, old @confirmed) and @stock() == (old self).stock()
  claim (result is none) == (@confirmed.has(ticket) or (old @tentative).has(ticket))
  claim @tentative.keys() == (old @tentative).keys() + if result is none { [] } else { [ticket] }

  // The other plans stay as they were, and the one that's returned is the one that's kept.
  claim @tentative.values()
    == (old @tentative).values() + if result is some(plan) { [plan] } else { [] }
  claim if result is some(plan) {
    plan.ticket == ticket and is_due(@stock(), (old self).plans(), plan)
  }

  if @confirmed.has(ticket) or @tentative.has(ticket) { return none }
  plan = @tentative_bar.serve(ticket)
  @tentative[ticket] = plan
  plan
}

// Confirms the next tickets of the agreed order, which needn't have arrived, and repairs the plans
// that this spoils. Taking them together means that a station that's catching up undoes a plan at
// most once.
pub fn Planner.settle(edit self, agreed: [Ticket]) -> Settlement {
  // The agreed tickets are confirmed, each once, as if they'd been served one at a time.
  claim @confirmed.keys() == followed_by((old @confirmed).keys(), agreed)
  claim @confirmed.values() == (old @confirmed).values() + result.confirmed
  claim @stock() == (old self).stock() and is_serial(@stock(), @confirmed.values())

  // The other tickets stay in the order of their arrival.
  claim @tentative.keys() == (old @tentative).keys().filter(ticket => not @confirmed.has(ticket))

  // A plan stays as it was, unless it's reported as reversed, along with the one in its place.
  claim lists_changes(result.reversals, (old self).plans(), @plans())

  claim is_due_to_competition(result.reversals, (old self).plans(), @plans())

  // If the agreed order is that of arrival, the plans are confirmed as they stand.
  claim if @confirmed.keys() == (old @confirmed).keys() + (old @tentative).keys() {
    @confirmed.values() == (old self).plans()
      and @tentative.is_empty()
      and result.reversals.is_empty()
  } by {
    rivals.same_order_same_plans(@stock(), @confirmed.values(), (old self).plans())
  }

  spec before = @plans()
  spec stock = @stock()
  guesses = replace(edit @tentative, Map())
  var confirmed = List<Plan>(), reversals = List<Reversal>()
  for at, ticket in agreed {
    invariant @confirmed.keys() == followed_by((old @confirmed).keys(), agreed[..at])
    invariant @confirmed.values() == (old @confirmed).values() + confirmed
    invariant @confirmed_bar.served == @confirmed.values() and @confirmed_bar.stock == stock
    invariant every key, plan in @confirmed { plan.ticket == key }
    invariant every reversal in reversals { is_change(reversal, before, @confirmed_bar.served) }
    invariant every reversal in reversals { @confirmed.has(reversal.was.ticket) }
    invariant reversals.all_distinct(reversal => reversal.was.ticket)
    invariant every key, plan in guesses {
      if @confirmed.has(key) { is_kept_or_reversed(plan, @confirmed_bar.served, reversals) }
    }

    if @confirmed.has(ticket) { continue }
    plan = match guesses.get(ticket) {
      some(guess) => keep_or_redo(edit @confirmed_bar, guess, edit reversals)
      none => @confirmed_bar.serve(ticket)
    }

    @confirmed[ticket] = plan
    confirmed.push(plan)
  }

  @tentative_bar = @confirmed_bar
  for at, ticket in guesses.keys() {
    invariant @tentative_bar.served == @confirmed.values() + @tentative.values()
    invariant @tentative_bar.stock == stock
    invariant every key, plan in @tentative {
      plan.ticket == key and not @confirmed.has(key) and guesses.keys()[..at].has(key)
    }

    invariant @tentative.keys() == guesses.keys()[..at].filter(key => not @confirmed.has(key))
    invariant every key, plan in guesses {
      if @confirmed.has(key) or @tentative.has(key) {
        is_kept_or_reversed(plan, @tentative_bar.served, reversals)
      }
    }

    invariant every reversal in reversals { is_change(reversal, before, @tentative_bar.served) }
    invariant every reversal in reversals {
      @confirmed.has(reversal.was.ticket) or @tentative.has(reversal.was.ticket)
    }

    invariant reversals.all_distinct(reversal => reversal.was.ticket)

    if @confirmed.has(ticket) { continue }
    prove not @tentative.has(ticket)  // So its plan goes at the end, as it does on the bar.
    @tentative[ticket] = keep_or_redo(edit @tentative_bar, guesses[ticket], edit reversals)
  }

  proof plans_are_a_schedule(old self)
  proof plans_are_a_schedule(self)
  proof changes_come_from_rivals(stock, before, @plans(), reversals)
  Settlement { confirmed, reversals }
}

fn keep_or_redo(edit bar: Bar, guess: Plan, edit reversals: List<Reversal>) -> Plan {
  claim result.ticket == guess.ticket
  claim bar.stock == old bar.stock and bar.served == old bar.served + [result]
  claim reversals
    == old reversals + if result == guess { [] } else { [Reversal { was: guess, now: result }] }

  if bar.keep(guess) { return guess }
  plan = bar.serve(guess.ticket)
  reversals.push(Reversal { was: guess, now: plan })
  plan
}

proof fn plans_are_a_schedule(planner: Planner) {
  claim is_schedule(planner.stock(), planner.plans())
}

proof fn changes_come_from_rivals(
  stock: Tally,
  before: [Plan],
  after: [Plan],
  reversals: [Reversal],
) {
  require is_schedule(stock, before), is_schedule(stock, after)
  require lists_changes(reversals, before, after)

  claim is_due_to_competition(reversals, before, after)

  prove every reversal in reversals { has_cause(reversal, before, after) } by {
    rivals.only_rivals_change_a_plan(stock, before, reversal.was, after, reversal.now)
    rivals.a_change_has_a_cause(stock, before, reversal.was, after, reversal.now)
  }

  if is_swap_of_strangers(before, after) { rivals.strangers_swap_freely(stock, before, after) }
  if every plan in before { not is_crossed_by_a_rival(before, after, plan.ticket) } {
    rivals.strangers_move_freely(stock, before, after, before.size)
  }
}
