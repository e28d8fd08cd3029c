import ./bar { Bar }
import ./samples { stock_of, ticket }

// The plan for ticket 2, a latte, when it's served behind these drinks.
fn latte_behind(drinks: [Drink]) -> Plan {
  var bar = Bar(stock_of(3))
  for drink in drinks { _ = bar.serve(ticket(1, drink)) }
  bar.serve(ticket(2, :latte))
}

test "a reversal names only what moved, and only the station that took the order pours" {
  (was, now) = (latte_behind([]), latte_behind([:cocoa]))
  var report = Report(2, shows_plans: true)
  expect report.record(1s, 0, Reaction { planned: [was] }) == [
    "  1.000s  station 1 plans    #2 latte       beans 1, milk 1-2, espresso machine 1, steamer 1",
  ]
  expect report.record(1.25s, 0, Reaction { reversals: [Reversal { was, now }] })
    == ["  1.250s  station 1 reverses #2 latte       milk 1-2 -> 2-3, steamer 1 -> 2"]

  granted = "beans 1, milk 2-3, espresso machine 1, steamer 2"
  expect report.record(2s, 0, Reaction { confirmed: [now] })
    == ["  2.000s  station 1 confirms #2 latte       POUR: {granted} (saved 0.750s)"]
  expect report.record(2s, 1, Reaction { confirmed: [now] })
    == ["  2.000s  station 2 confirms #2 latte       {granted} (saved 0.000s)"]
  expect report.totals().lines() == [
    "station  confirmed  sold out  reversals  time saved  time misled",
    "      1          1         0          1      0.750s       0.250s",
    "      2          1         0          0      0.000s       0.000s",
    "On average, a drink's final plan was on screen 0.375s before it was confirmed.",
  ]
}

test "a shortage is on hold until it's confirmed" {
  short = latte_behind([:latte])
  var report = Report(1, shows_plans: true)
  expect report.record(0s, 0, Reaction { planned: [short] })
    == ["  0.000s  station 1 plans    #2 latte       on hold for milk"]
  expect report.record(1s, 0, Reaction { confirmed: [short] })
    == ["  1.000s  station 1 confirms #2 latte       SOLD OUT: not enough milk"]
  expect report.totals().ends_with("No drinks were poured.\n")
}

test "no tentative plan is worded as poured or sold out" (first: List<Drink>, second: List<Drink>) {
  (was, now) = (latte_behind(first), latte_behind(second))
  var report = Report(1, shows_plans: true)
  planned = report.record(0s, 0, Reaction { planned: [was] })
  reversed = report.record(1s, 0, Reaction { reversals: [Reversal { was, now }] })
  for line in planned + reversed {
    expect not line.contains("POUR") and not line.contains("SOLD OUT")
  }
}
