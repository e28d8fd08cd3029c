import ./bar { Bar }
import ./samples { stock_of }

const tea = Ticket { number: 1, request: :drink(:tea), taken_at: 0 }

fn plan_with(portions: Int) -> Plan {
  var bar = Bar(stock_of(portions))
  bar.serve(tea)
}

test "a plan that stands saves the whole wait for agreement" {
  var score = Score()
  score.plan(1s, tea)
  expect score.confirm(4s, plan_with(1)) == 3s
  expect score == Score { confirmed: 1, granted: 1, saved: 3s.micros() }
}

test "a plan that's repaired saves only the time since its last repair" {
  var score = Score()
  score.plan(1s, tea)
  score.reverse(2s, tea)
  score.reverse(5s, tea)
  expect score.confirm(7s, plan_with(1)) == 2s
  expect score
    == Score { confirmed: 1, granted: 1, reversals: 2, saved: 2s.micros(), misled: 4s.micros() }
}

test "a ticket that's sold out, or was never shown, saves nothing" {
  var score = Score()
  expect score.confirm(1s, plan_with(1)) == 0s
  score.plan(1s, tea)
  expect score.confirm(4s, plan_with(0)) == 0s
  expect score == Score { confirmed: 2, granted: 1, sold_out: 1 }
}

test "a change can mislead, but saves nothing and is never sold out" {
  spoil = Ticket { number: 1, request: :spoil(:milk, 1), taken_at: 0 }
  var score = Score(), bar = Bar(stock_of(each(0, 1)))
  score.plan(1s, spoil)
  score.reverse(2s, spoil)
  expect score.confirm(4s, bar.serve(spoil)) == 0s
  expect score == Score { confirmed: 1, reversals: 1, misled: 1s.micros() }
}
