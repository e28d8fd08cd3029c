import ./samples { numbered, stock_of }
import ./storms { stormy_rush }

test "the table follows whichever station is furthest, and counts each ticket once" {
  var bar = Bar(stock_of(3))
  tickets = numbered([:drink(:latte), :restock(:milk, 7), :spoil(:milk, 4)])
  plans = tickets.map(ticket => bar.serve(ticket))

  var stocktake = Stocktake(3, stock_of(3))
  stocktake.record(0, plans[..1])
  stocktake.record(2, plans)
  stocktake.record(0, plans[1..2])
  expect stocktake.as_table().lines().first_items(3) == [
    "ingredient  opening  restocked  used  spoiled  left",
    "     beans        3          0     1        0     2",
    "      milk        3          7     2        4     4",
  ]
}

// The portions that a confirmation names, by their numbers.
fn portions_in(plan: Plan, ingredient: Resource) -> List<Int> {
  (first, portions) = match plan.allocation {
    :granted(firsts) => (firsts.of(ingredient), Int(plan.ticket.request.need(ingredient)))
    :spoiled(named, start, amount) if named == ingredient => (start, Int(amount))
    :missing(named, start, amount, _) if named == ingredient => (start, Int(amount))
    else => return []
  }

  List.filled_by(portions, at => first + at)
}

test "in any weather, even after giving up, the table accounts for each portion once" (
  seed: u32,
  is_hopeless: Bool,
) {
  set_time_limit(120s)
  var rush = stormy_rush(seed)
  if is_hopeless { rush.conditions.loss = 97 }
  var stocktake = Stocktake(rush.stations, rush.stock)
  var confirmed = List.filled(rush.stations, List<Plan>())
  _ = rush.run((_, id, reaction) => {
    stocktake.record(id, reaction.confirmed)
    confirmed[id] += reaction.confirmed
  })

  furthest = confirmed.max_by(plans => plans.size) else panic("a rush has a station")
  printed = stocktake.as_table()
  for row, ingredient in Resource.all.filter(resource => resource.is_ingredient) {
    opening = rush.stock.of(ingredient)
    var shelf = List.filled_by(opening, at => at + 1), restocked = 0, used = 0, spoiled = 0
    var restocks = List<Int>()
    for plan in furthest {
      if plan.ticket.request is :restock(named, amount) and named == ingredient {
        shelf += List.filled_by(amount, at => opening + restocked + at + 1)
        restocked += amount
        restocks.push(plan.ticket.number)
      }

      had = shelf.size
      for portion in portions_in(plan, ingredient) {
        _ = shelf.remove(shelf.find(portion) else panic("the portion is on the shelf"))
        if plan.ticket.request is :drink(_) { used += 1 } else { spoiled += 1 }
      }

      if plan.ticket.request is :count(named, counted) and named == ingredient {
        is_overtaken = restocks.any(number => number > plan.ticket.number)
        expect shelf.size == if is_overtaken { had } else { min(counted, had) }
      }
    }

    expect printed.lines()[row + 1].words().list().join(" ")
      == "{ingredient.title} {opening} {restocked} {used} {spoiled} {shelf.size}"
  }
}
