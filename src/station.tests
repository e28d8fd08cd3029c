import ./samples { stock_of, ticket }

fn three_stations(portions: Int) -> List<Station> {
  List.filled_by(3, id => Station(id, 3, stock_of(portions), random.new(id)))
}

// Gives ticks to the stations in `reachable`, and delivers their letters to each other at once.
// Returns all that each station did.
fn run(edit stations: List<Station>, reachable: [StationId], ticks: Int) -> List<Reaction> {
  var totals = List.filled(stations.size, Reaction {})
  for _ in 0..ticks {
    var events = reachable.map(id => (id, Event.tick))
    while events.pop() is some((id, event)) {
      reaction = stations[id].handle(event)
      totals[id].reversals += reaction.reversals
      totals[id].confirmed += reaction.confirmed
      for letter in reaction.letters {
        if reachable.has(letter.to) { events.push((letter.to, :packet(letter.packet))) }
      }
    }
  }

  totals
}

fn numbers(plans: [Plan]) -> List<Int> { plans.map(plan => plan.ticket.number) }

test "an order is planned at once and passed on, but isn't confirmed" {
  var stations = three_stations(9)
  reaction = stations[each(0, 1)].handle(:order(ticket(1, :latte)))
  expect numbers(reaction.planned) == [1] and reaction.confirmed == []
  expect reaction.letters.size == 2
}

test "a station without a majority confirms nothing, even that a drink is sold out" {
  var stations = three_stations(each(0, 9))
  alone: StationId = each(0, 1)
  _ = stations[alone].handle(:order(ticket(1, :tea)))
  expect run(edit stations, [alone], 500)[alone].confirmed == []

  for total in run(edit stations, [0, 1, 2], 500) { expect numbers(total.confirmed) == [1] }
}

test "two stations plan on the last tea at the same time, and only one ticket gets it" {
  var stations = three_stations(1)
  expect stations[0].handle(:order(ticket(1, :tea))).planned[0].allocation is :granted(_)
  expect stations[1].handle(:order(ticket(2, :tea))).planned[0].allocation is :granted(_)

  totals = run(edit stations, [0, 1, 2], 5)
  for total in totals {
    expect numbers(total.confirmed) == [1, 2]
    expect total.confirmed[0].allocation is :granted(_)
    expect total.confirmed[1].allocation == :short(:tea_leaves)
  }

  expect totals.map(total => total.reversals.size) == [0, 2, 0]
}

test "the others carry on without their leader, who later catches up" {
  var stations = three_stations(9)
  _ = stations[0].handle(:order(ticket(1, :latte)))
  _ = stations[1].handle(:order(ticket(2, :tea)))
  expect numbers(run(edit stations, [1, 2], 200)[2].confirmed) == [2]

  caught_up = run(edit stations, [0, 1, 2], 200)[0]
  expect numbers(caught_up.confirmed) == [2, 1] and caught_up.reversals == []
}

test "a station that's too far behind to win doesn't leave the idle ones leaderless" {
  var stations = three_stations(9)
  for id in [0, 2] {
    _ = stations[id].handle(:packet(:tickets([ticket(1, :tea)])))
  }

  _ = run(edit stations, [0, 1], 5)
  _ = run(edit stations, [2], 200)
  expect numbers(run(edit stations, [0, 1, 2], 200)[2].confirmed) == [1]
}

// A rush skips the ticks in which nothing can be agreed, but here the stations get them all.
test "however the stations were split before, a majority soon confirms all that it has heard of" (
  seed: u32,
) {
  set_time_limit(120s)
  var rng = random.new(seed)
  count = rng.between(3, 5)
  var stations =
    List.filled_by(count, id => Station(id, count, stock_of(9), random.stream(seed, id)))
  var ids: List<StationId> = List.filled_by(count, id => id)
  for number in 0..8 {
    _ = stations[rng.below(count)].handle(:order(ticket(number, :tea)))
    rng.shuffle(edit ids)
    most = rng.between(count / 2 + 1, count)
    _ = run(edit stations, ids[most..], rng.below(3000))
    _ = run(edit stations, ids[..most], 400)
    for id in ids[..most] { expect stations[id].planner.tentative.is_empty() }
  }
}
