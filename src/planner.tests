import ./menu { Drink, Request }
import ./samples {
  FewPortions, numbered, one_at_a_time, scaled_down, stock_of, ticket, tickets_for,
}

// The drinks arrive as tickets 1, 2 and so on, and then the numbers in `agreed` are settled.
// Returns the numbers of the tickets that were undone.
fn undone(drinks: [Drink], agreed: [Int], portions: Int = 99) -> List<Int> {
  undone_among(tickets_for(drinks), agreed, portions)
}

fn undone_among(tickets: [Ticket], agreed: [Int], portions: Int = 99) -> List<Int> {
  var planner = Planner(stock_of(portions))
  for arrival in tickets { _ = planner.arrive(arrival) }
  settlement = planner.settle(agreed.map(number => tickets[number - 1]))
  settlement.reversals.map(reversal => reversal.was.ticket.number)
}

test "nothing is undone if tickets arrive in the agreed order" {
  expect undone([:latte, :latte, :cocoa], [1, 2, 3]) == []
}

test "swapping two tickets that share nothing undoes neither" {
  expect undone([:latte, :tea], [2, 1]) == []
  expect undone([:latte, :tea], [2]) == []
}

test "two strangers that swap are left alone, while others move in the same repair" {
  expect undone([:espresso, :tea, :smoothie, :smoothie], [2, 1, 4, 3]) == [4, 3]
  expect undone([:espresso, :tea, :cocoa, :smoothie], [4, 3, 2, 1]) == []
}

test "one of two strangers that swap is undone if it crosses a rival on the way" {
  // The latte and the tea swap, which puts the latte behind the espresso.
  expect undone([:latte, :espresso, :tea], [3, 2, 1]) == [2, 1]
}

test "one of two strangers that swap is undone if a repair spreads to it" {
  // The espresso crosses only the tea, but the oat latte ahead of it has lost its oat milk.
  expect undone([:oat_latte, :smoothie, :espresso, :tea], [2, 1, 4, 3], portions: 2) == [2, 1, 3]
  expect undone([:oat_latte, :smoothie, :espresso, :tea], [2, 1, 3, 4], portions: 2) == [2, 1, 3]
}

test "swapping two tickets that share only a machine, or only an ingredient, undoes both" {
  expect undone([:oat_latte, :cocoa], [2, 1]) == [2, 1]
  expect undone([:oat_latte, :smoothie], [2]) == [2, 1]
}

test "a swap leaves alone a stranger between the two, and a rival behind them" {
  expect undone([:latte, :tea, :espresso, :latte], [3, 2, 1]) == [3, 1]
}

test "losing the last of an ingredient frees a machine for a third ticket" {
  // The smoothie leaves too little oat milk for the oat latte, so the espresso moves up a turn.
  expect undone([:oat_latte, :espresso, :tea, :smoothie], [4], portions: 2) == [4, 1, 2]
}

test "a ticket that's short in either order is undone only if it's short of something else" {
  expect undone([:oat_latte, :cocoa], [2, 1], portions: 1) == []

  // The latte lacked milk, and now the espresso has had the last of the beans too.
  expect undone([:latte, :espresso], [2, 1], portions: 1) == [1]
}

test "a ticket that looked short gets its drink if it's agreed first" {
  var planner = Planner(stock_of(1))
  _ = planner.arrive(ticket(1, :tea))
  expect planner.arrive(ticket(2, :tea))?.allocation == :short(:tea_leaves)
  expect planner.confirmed.is_empty()
  expect planner.settle([ticket(2, :tea)]).confirmed[0].allocation is :granted(_)
}

test "a restock is never undone, and undoes a drink only if that depended on it" {
  tickets = numbered([:restock(:milk, 4), :drink(:latte)])
  expect undone_among(tickets, [2, 1], portions: 1) == [2]
  expect undone_among(tickets, [2, 1], portions: 2) == []
}

test "a spoil competes only for its ingredient, and isn't undone if it finds none either way" {
  expect undone_among(numbered([:spoil(:milk, 1), :drink(:latte)]), [2, 1]) == [2, 1]
  expect undone_among(numbered([:spoil(:milk, 1), :drink(:oat_latte)]), [2, 1]) == []

  tickets = numbered([:spoil(:milk, 1), :restock(:milk, 1), :spoil(:milk, 1)])
  expect undone_among(tickets, [2, 3, 1], portions: 0) == []
}

test "a count competes only for its ingredient" {
  expect undone_among(numbered([:count(:milk, 3), :drink(:latte)]), [2, 1]) == [2, 1]
  expect undone_among(numbered([:count(:milk, 3), :restock(:milk, 1)]), [2, 1]) == [1]
  expect undone_among(numbered([:count(:milk, 3), :drink(:oat_latte)]), [2, 1]) == []
}

test "a count isn't undone if it finds as many left and none missing either way" {
  tickets = numbered([:drink(:latte), :restock(:milk, 2), :count(:milk, 2)])
  expect undone_among(tickets, [3, 1, 2], portions: 2) == []
}

test "a count that's too high either way is undone only if what's left has changed" {
  tickets = numbered([:drink(:latte), :restock(:milk, 2), :count(:milk, 9)])
  expect undone_among(tickets, [3, 1, 2], portions: 2) == []
  expect undone_among(tickets, [1, 3, 2], portions: 2) == [3]
}

test "a count that falls behind a newer restock is undone, even if it would have matched" {
  tickets = numbered([:count(:milk, 2), :drink(:latte), :restock(:milk, 2)])
  expect undone_among(tickets, [2, 3, 1], portions: 2) == [1]
}

test "a stop competes only for its machine" {
  expect undone_among(numbered([:stop(:steamer), :drink(:latte)]), [2, 1]) == [2]
  expect undone_among(numbered([:stop(:steamer), :drink(:espresso), :start(:kettle)]), [3, 2, 1])
    == []
}

test "a stop that falls behind a newer start is undone, and the drink behind both isn't" {
  expect undone_among(numbered([:stop(:kettle), :start(:kettle), :drink(:tea)]), [2, 1, 3]) == [1]
}

type Pick = Int where 0 <= it < 8
type Step = arrive(Pick) | settle(List<Pick>)

test "any mix of arrivals and agreements matches the model" (
  portions: FewPortions,
  drinks: [Drink; 8],
  early: List<Pick>,
  steps: List<Step>,
) {
  expect_the_model(stock_of(portions), tickets_for(drinks), early, steps)
}

test "any mix of arrivals and agreements matches the model, with changes to the bar" (
  portions: FewPortions,
  requests: [Request; 8],
  early: List<Pick>,
  steps: List<Step>,
) {
  expect_the_model(stock_of(portions), numbered(scaled_down(requests)), early, steps)
}

fn expect_the_model(stock: Tally, tickets: [Ticket], early: [Pick], steps: [Step]) {
  var planner = Planner(stock), agreed = List<Ticket>(), arrived = List<Ticket>()
  var screen = Map<Ticket, Plan>()  // what a screen would show, given only the results of the calls
  for step in early.map(pick => Step.arrive(pick)) + steps {
    match step {
      :arrive(pick) => {
        arrived.push_unique(tickets[pick])
        if planner.arrive(tickets[pick]) is some(plan) { screen[plan.ticket] = plan }
      }
      :settle(picks) => {
        for pick in picks { agreed.push_unique(tickets[pick]) }
        settlement = planner.settle(picks.map(pick => tickets[pick]))
        for Reversal { was, now } in settlement.reversals {
          expect screen.get(was.ticket) == was and now != was
          screen[was.ticket] = now
        }

        for plan in settlement.confirmed { expect screen.get_or_insert(plan.ticket, plan) == plan }
      }
    }

    order = agreed + arrived.filter(arrival => not agreed.has(arrival))
    expect planner.confirmed.keys() == agreed
    expect order.map(next => screen[next].allocation) == one_at_a_time(stock, order)
  }
}
