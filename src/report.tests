import ./bar { Bar }
import ./menu { Drink }
import ./samples { stock_of, ticket }
import ./storms { stormy_rush }

// The plan for ticket 2, a latte, when it's served behind these drinks.
fn latte_behind(drinks: [Drink]) -> Plan {
  var bar = Bar(stock_of(3))
  for drink in drinks { _ = bar.serve(ticket(1, drink)) }
  bar.serve(ticket(2, :latte))
}

test "a reversal names only what moved, and only the station that took the order pours" {
  (was, now) = (latte_behind([]), latte_behind([:cocoa]))
  var report = Report(2, shows_plans: true)
  expect report.record(1s, 0, Reaction { planned: [was] }) == [
    "  1.000s  station 1 plans    #2 latte       beans 1, milk 1-2, espresso machine 1, steamer 1",
  ]
  expect report.record(1.25s, 0, Reaction { reversals: [Reversal { was, now }] })
    == ["  1.250s  station 1 reverses #2 latte       milk 1-2 -> 2-3, steamer 1 -> 2"]

  granted = "beans 1, milk 2-3, espresso machine 1, steamer 2"
  expect report.record(2s, 0, Reaction { confirmed: [now] })
    == ["  2.000s  station 1 confirms #2 latte       POUR: {granted} (saved 0.750s)"]
  expect report.record(2s, 1, Reaction { confirmed: [now] })
    == ["  2.000s  station 2 confirms #2 latte       {granted} (saved 0.000s)"]
  expect report.totals().lines() == [
    "station  confirmed  sold out  reversals  time saved  time misled",
    "      1          1         0          1      0.750s       0.250s",
    "      2          1         0          0      0.000s       0.000s",
    "On average, a drink's final plan was on screen 0.375s before it was confirmed.",
  ]
}

test "a shortage is on hold until it's confirmed" {
  short = latte_behind([:latte])
  var report = Report(1, shows_plans: true)
  expect report.record(0s, 0, Reaction { planned: [short] })
    == ["  0.000s  station 1 plans    #2 latte       on hold for milk"]
  expect report.record(1s, 0, Reaction { confirmed: [short] })
    == ["  1.000s  station 1 confirms #2 latte       SOLD OUT: not enough milk"]
  expect report.totals().ends_with("No drinks were poured.\n")
}

test "no tentative plan is worded as poured or sold out" (first: List<Drink>, second: List<Drink>) {
  (was, now) = (latte_behind(first), latte_behind(second))
  var report = Report(1, shows_plans: true)
  planned = report.record(0s, 0, Reaction { planned: [was] })
  reversed = report.record(1s, 0, Reaction { reversals: [Reversal { was, now }] })
  for line in planned + reversed {
    expect not line.contains("POUR") and not line.contains("SOLD OUT")
  }
}

test "the totals can be longer than the clock runs" {
  (was, now) = (latte_behind([]), latte_behind([:cocoa]))
  wait = 500_000_000_000s  // about 16,000 years
  var report = Report(1, shows_plans: false)
  for _ in 0..4 {
    _ = report.record(0s, 0, Reaction { planned: [was] })
    _ = report.record(wait, 0, Reaction { reversals: [Reversal { was, now }] })
    _ = report.record(wait * 2, 0, Reaction { confirmed: [now] })
  }

  expect report.totals().count(" 2000000000000.000s") == 2
  expect report.totals().contains("on screen 500000000000.000s before")
}

type Shown { wording: Text, first_shown: Duration, last_changed: Duration }

// What someone would see and add up who read only one station's lines of the timeline.
type Reader {
  screen: Map<Int, Shown> = Map(),  // by ticket number
  granted: List<Int> = [],
  poured: List<Int> = [],
  sold_out: List<Int> = [],
  changes: List<Int> = [],
  reversals: Int = 0,
  saved: Duration = 0s,
  misled: Duration = 0s,
}

fn Reader.read(edit self, now: Duration, line: Str) {
  (start, some(rest)) = line.cut('#') else {
    expect line.ends_with(" is elected leader")
    return
  }

  (digits, some(named)) = rest.cut(' ') else panic("a name follows the number")
  number = digits.to_int() else panic("a ticket has a number")
  drink = Drink.all.first_where(drink => named.starts_with(drink.title))
  title = drink?.title else named.cut(' ').0
  is_change = drink is none
  expect is_change == ["restock", "spoil", "count", "stop", "start"].has(title)
  detail = named.trim_prefix(title).trim()
  if start.contains(" confirms ") and not is_change {
    return @read_confirmation(now, number, detail)
  }

  expect not detail.contains("POUR") and not detail.contains("SOLD OUT")
  if start.contains(" confirms ") { return @read_change(number, detail) }
  if start.contains(" plans ") {
    expect @screen.put(number, Shown { wording: detail, first_shown: now, last_changed: now })
      is none
  } else {
    expect start.contains(" reverses ")
    edit shown = @screen[number]
    wording = changed(shown.wording, detail, is_change)
    expect wording != shown.wording
    shown = Shown { ..shown, wording, last_changed: now }
    @reversals += 1
  }
}

fn Reader.read_confirmation(edit self, now: Duration, number: Int, detail: Str) {
  shown = @screen.swap_remove(number)
  if shown is some(seen) { @misled += seen.last_changed - seen.first_shown }
  if detail.strip_prefix("SOLD OUT: ") is some(reason) {
    lacking = Resource.all.first_where(resource => {
      reason
        == if resource.is_ingredient {
          "not enough {resource.title}"
        } else {
          "{resource.title} is stopped"
        }
    }) else panic("it names an ingredient or a machine")

    expect shown is none or shown?.wording == "on hold for {lacking.title}"
    @sold_out.push(number)
    return
  }

  saved = now - (shown?.last_changed else now)
  (wording, some(saving)) = detail.trim_prefix("POUR: ").cut_text(" (saved ") else panic("a saving")
  expect shown is none or shown?.wording == wording
  expect saving == "{format_duration(saved)})"
  @saved += saved
  @granted.push(number)
  if detail.starts_with("POUR: ") { @poured.push(number) }
}

fn Reader.read_change(edit self, number: Int, detail: Str) {
  expect not detail.contains("saved")
  @changes.push(number)
  shown = @screen.swap_remove(number) else return
  expect shown.wording == detail
  @misled += shown.last_changed - shown.first_shown
}

// Applies a reversal, which has either the whole of both plans or just the numbers that moved.
fn changed(wording: Str, reversal: Str, is_change: Bool) -> Text {
  if is_change or reversal.contains("on hold") {
    return reversal.strip_prefix("{wording} -> ") else panic("it reverses the plan on screen")
  }

  var parts = wording.split_text(", ").map(part => Text(part))
  for move in reversal.split_text(", ") {
    (was, some(numbers)) = move.cut_text(" -> ") else panic("a move has an arrow")
    at = parts.find_where(part => part == was) else panic("it moves numbers that are on screen")
    parts[at] = "{was.cut_last(' ').0} {numbers}"
  }

  parts.join(", ")
}

test "in any weather, the timeline leads from plan to confirmation, and adds up to the totals" (
  seed: u32,
) {
  set_time_limit(120s)
  rush = stormy_rush(seed)
  var report = Report(rush.stations, shows_plans: true)
  var readers = List.filled(rush.stations, Reader {})
  _ = rush.run((now, id, reaction) => {
    for line in report.record(now, id, reaction) {
      expect line.trim().starts_with("{format_duration(now)}  station {id + 1} ")
      readers[id].read(now, line)
    }
  })

  totals = report.totals().lines().map(line => Text(line))
  var saved = 0s
  for id, reader in readers {
    expect reader.screen.is_empty()
    expect (reader.granted + reader.sold_out + reader.changes).sorted()
      == rush.orders.map(order => order.ticket.number)

    // Each drink that's granted is poured once, by the station that took its order.
    expect reader.granted == readers[0].granted
    expect reader.poured
      == reader.granted.filter(number => rush.orders[number].ticket.taken_at == id)

    counts = "{id + 1} {rush.orders.size} {reader.sold_out.size} {reader.reversals}"
    expect totals[id + 1].words().list().join(" ")
      == "{counts} {format_duration(reader.saved)} {format_duration(reader.misled)}"
    saved += reader.saved
  }

  drinks = rush.stations * readers[0].granted.size
  average = if drinks == 0 { "No drinks" } else { " {format_duration(saved / drinks)} " }
  expect totals[rush.stations + 1].contains(average)
}
