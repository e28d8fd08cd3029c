import ./menu { Drink, Ticket }
import ./network { Cut }
import ./samples { one_at_a_time }
import ./station { Letter }
import ./storms { drawn_out_storm, drink_order, rush_of, rush_with_long_cuts, stormy_rush }

test "in any weather, every station confirms each ticket once, as the model would" (seed: u32) {
  set_time_limit(120s)
  rush = stormy_rush(seed)
  var confirmed = List.filled(rush.stations, List<Plan>()), latest = 0s
  unconfirmed = rush.run((now, id, reaction) => {
    expect now >= latest
    latest = now
    confirmed[id] += reaction.confirmed
  })

  expect unconfirmed == 0
  for plans in confirmed { expect plans == confirmed[0] }
  agreed = confirmed[0].map(plan => plan.ticket)
  expect agreed.sorted_by(ticket => ticket.number) == rush.orders.map(order => order.ticket)
  expect confirmed[0].map(plan => plan.allocation) == one_at_a_time(rush.stock, agreed)
}

test "in any weather, a screen shows the confirmed plans and then the rest in order of arrival" (
  seed: u32,
) {
  set_time_limit(120s)
  rush = stormy_rush(seed)
  var screens = List.filled(rush.stations, Map<Ticket, Plan>())
  var confirmed = List.filled(rush.stations, List<Ticket>())
  _ = rush.run((_, id, reaction) => {
    if reaction.reversals == [] and reaction.planned == [] and reaction.confirmed == [] { return }
    edit screen = screens[id]
    for reversal in reaction.reversals {
      expect screen.put(reversal.was.ticket, reversal.now) == reversal.was
      expect reversal.now != reversal.was
    }

    for plan in reaction.planned { expect screen.put(plan.ticket, plan) is none }
    for plan in reaction.confirmed {
      expect screen.get_or_insert(plan.ticket, plan) == plan
      confirmed[id].push(plan.ticket)
    }

    order = confirmed[id] + screen.keys().filter(ticket => not confirmed[id].has(ticket))
    expect order.map(ticket => screen[ticket].allocation) == one_at_a_time(rush.stock, order)
  })
}

test "in any weather, only a cut's larger side confirms what's ordered during it" (seed: u32) {
  set_time_limit(120s)
  rush = stormy_rush(seed)
  _ = rush.run(
    (now, id, reaction) => for plan in reaction.confirmed {
      ordered_at = rush.orders[plan.ticket.number].at
      for cut in rush.conditions.cuts.filter(cut => cut.from <= ordered_at and now < cut.until) {
        sides = List.filled_by(rush.stations, other => cut.stations.has(other))
        expect sides[plan.ticket.taken_at] == sides[id]
        expect 2 * sides.count(side => side == sides[id]) > rush.stations
      }
    }
  )
}

// What an eavesdropper learns of one term: the places that its leader gave out, and how many of
// them each station has said that it holds.
type Term { places: Map<Int, Ticket> = Map(), held: Map<StationId, Int> = Map() }

fn overhear(edit terms: Map<Int, Term>, letter: Letter) {
  :log(message) = letter.packet else return
  edit term = terms.get_or_insert(message.term, Term {})
  size = match message.body {
    :append(excerpt) => {
      for at, ticket in excerpt.tickets {
        expect term.places.get_or_insert(excerpt.from + at, ticket) == ticket
      }

      excerpt.from + excerpt.tickets.size
    }
    :holding(size) => size
    :ask_for_vote(_) | :vote(_) | :outdated | :missing(_) => return
  }

  term.held[message.sender] = max(size, term.held.get(message.sender) else 0)
}

test "in any weather, a ticket is confirmed only after a majority has said that it holds its place" (
  seed: u32,
) {
  set_time_limit(120s)
  rush = stormy_rush(seed)
  var terms = Map<Int, Term>(), next_place = List.filled(rush.stations, 0)
  _ = rush.run((_, id, reaction) => {
    for plan in reaction.confirmed {
      place = next_place[id]
      next_place[id] += 1
      expect rush.stations == 1 or terms.any((_, term) => {
        term.places.get(place) == plan.ticket
          and 2 * term.held.count((_, size) => size > place) > rush.stations
      })
    }

    for letter in reaction.letters { overhear(edit terms, letter) }
  })
}

// Each station takes one of the drinks at the same moment, and so sees its own ticket first.
fn all_at_once(drinks: [Drink], conditions: Conditions, seed: Int = 1) -> Rush {
  orders = List.filled_by(drinks.size, id => drink_order(id, drinks[id], at: 1h, taken_at: id))
  rush_of(orders, stations: drinks.size, conditions, seed)
}

fn reversals_in(rush: Rush) -> Int {
  var reversals = 0
  expect rush.run((_, _, reaction) => reversals += reaction.reversals.size) == 0
  reversals
}

test "tickets that cross on the network are undone only if they compete" (seed: u32) {
  conditions = Conditions { max_delay: 200ms, loss: 20 }
  expect reversals_in(all_at_once([:espresso, :cocoa, :tea, :smoothie], conditions, seed)) == 0
  expect reversals_in(all_at_once([:espresso, :latte], conditions, seed)) > 0
}

test "while the network is split, only the side with a majority confirms" (seed: u32) {
  cut = Cut { stations: [0, 1], from: 0s, until: 1h + 30s }
  rush = all_at_once(List.filled(5, Drink.tea), Conditions { max_delay: 200ms, cuts: [cut] }, seed)
  var during_the_cut = [0; 5]
  unconfirmed = rush.run((now, id, reaction) => {
    if now < cut.until { during_the_cut[id] += reaction.confirmed.size }
  })

  expect during_the_cut == [0, 0, 3, 3, 3] and unconfirmed == 0
}

test "a rush on a dead network is given up, with nothing confirmed" {
  rush = all_at_once([:tea, :latte, :cocoa], Conditions { max_delay: 200ms, loss: 100 })
  expect rush.run((_, _, reaction) => { expect reaction.confirmed == [] }) == 3
}

test "a station that's cut off for a year catches up, without a year's worth of ticks" {
  cut = Cut { stations: [2], from: 0s, until: 365 * 24h }
  rush = all_at_once([:tea, :latte, :cocoa], Conditions { max_delay: 200ms, cuts: [cut] })
  var steps = 0
  unconfirmed = rush.run((now, id, reaction) => {
    steps += 1
    expect steps < 100_000
    if id == 2 and reaction.confirmed != [] { expect cut.until < now < cut.until + 1m }
  })

  expect unconfirmed == 0
}

// How many events the stations handle, which is what a rush's time goes on.
fn work_in(rush: Rush) -> Int {
  var steps = 0
  expect rush.run((_, _, _) => steps += 1) == 0
  steps
}

test "with an order a minute, a cut of a year takes no more work than one of five minutes" {
  tills = each(2, 3)  // With three, the station that's cut off takes orders too.
  orders = List.filled_by(500, number => {
    drink_order(number, :latte, at: number * 1m, taken_at: number % tills)
  })

  work = [5m, 365 * 24h].map(until => {
    conditions = Conditions { max_delay: 200ms, cuts: [Cut { stations: [2], from: 0s, until }] }
    work_in(rush_of(orders, stations: 3, conditions))
  })

  expect work[1] <= work[0]
}

test "a cut costs a few elections, however long it is and whatever is ordered during it" (
  seed: u32,
) {
  set_time_limit(120s)
  rush = rush_with_long_cuts(seed)
  uncut = Rush { ..rush, conditions: Conditions { ..rush.conditions, cuts: [] } }

  // An election takes some 60 ticks, and a tick brings each station about three events.
  election = 60 * 3 * rush.stations
  expect work_in(rush) <= 2 * work_in(uncut) + 5 * election * rush.conditions.cuts.size
}

test "a rush's work depends on how much happens, and not on how long it lasts" (
  seed: u32,
  is_dead: Bool,
) {
  set_time_limit(120s)
  var rush = drawn_out_storm(seed), steps = 0
  if is_dead { rush.conditions.loss = 100 }

  // Some 2,000 ticks for each order and each end of a cut, and time to give up.
  ticks = 2000 * (rush.orders.size + 2 * rush.conditions.cuts.size) + 20_000
  _ = rush.run((_, _, _) => {
    steps += 1
    expect steps <= ticks * rush.stations * rush.stations
  })
}

// How many stations the cuts leave in a station's group.
fn group_size(rush: Rush, id: StationId, time: Duration) -> Int {
  open = rush.conditions.cuts.filter(cut => cut.from <= time < cut.until)
  sides = List.filled_by(rush.stations, other => open.map(cut => cut.stations.has(other)))
  sides.count(side => side == sides[id])
}

// When a station has first spent `patience` in a group of at least `size`, from `start` on. Cuts
// have to start and end further apart than that.
fn deadline(rush: Rush, id: StationId, size: Int, start: Duration, patience: Duration) -> Duration {
  for time in [start] + rush.conditions.cuts.map(cut => max(start, cut.until)).sorted() {
    end = time + patience
    if group_size(rush, id, time) >= size and group_size(rush, id, end) >= size { return end }
  }

  panic("every cut ends")
}

test "however long a rush lasts, a ticket is confirmed within minutes of when it can be" (
  seed: u32,
) {
  set_time_limit(120s)
  expect_no_dawdling(drawn_out_storm(seed), 5m)
}

test "stations that rejoin while the leader is cut off catch up when there's a leader again" {
  expect_no_dawdling(drawn_out_storm(3270850145), 5m)
}

test "with no loss, a ticket is confirmed within seconds of when it can be, whatever cuts came before" (
  seed: u32,
) {
  set_time_limit(120s)
  expect_no_dawdling(rush_with_long_cuts(seed), 30s)
}

test "a majority that's cut up before it can elect a leader leaves its ticket to the next" {
  expect_no_dawdling(rush_with_long_cuts(3323334967), 30s)
}

// A station that has heard of a ticket needs just a majority. One that hasn't needs the leader too.
fn expect_no_dawdling(rush: Rush, patience: Duration) {
  var heard = Map<(StationId, Ticket), Duration>(), steps = 0
  unconfirmed = rush.run((now, id, reaction) => {
    steps += 1
    expect steps < 2_000_000
    for plan in reaction.planned { heard[(id, plan.ticket)] = now }
    for Plan { ticket, .. } in reaction.confirmed {
      expect now < deadline(rush, id, rush.stations, rush.orders[ticket.number].at, patience)
      if heard.get((id, ticket)) is some(at) {
        expect now < deadline(rush, id, rush.stations / 2 + 1, at, patience)
      }
    }
  })

  expect unconfirmed == 0
}

test "on a very lossy network, the stations keep trying all through a long gap" {
  orders = List.filled_by(2, day => drink_order(day, :tea, at: day * 24h, taken_at: 1))
  conditions = Conditions { max_delay: 200ms, loss: 95 }
  rush = rush_of(orders, stations: 3, conditions, seed: each(0..10))
  var on_the_first_day = 0
  _ = rush.run((now, _, reaction) => if now < 24h { on_the_first_day += reaction.confirmed.size })
  expect on_the_first_day == 3
}
