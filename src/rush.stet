// Runs the stations and the network through a rush, in simulated time.
import ./bar { Plan }
import ./menu { StationId, Tally, Ticket }
import ./network { Conditions, end_of_time }
import ./rivals { is_schedule }
import ./shop { Shop, are_alike, confirmations_agree }
import ./skipping { is_lull, is_standoff }
import ./station { Event, Reaction, Station, ticks_per_delay }

// After the last order and the last cut, a rush is given up if this many ticks pass with no
// confirmation. That's long enough for hundreds of elections.
const ticks_before_giving_up = 10_000

pub type StationCount = Size where it >= 1

pub data Order { at: Duration, ticket: Ticket }

pub data Rush {
  stations: StationCount,
  stock: Tally,
  orders: List<Order>,
  conditions: Conditions,
  seed: Int,
} where every at in 1..orders.size { orders[at - 1].at <= orders[at].at }

// Calls `watch` with all that the stations do, in order of time. Returns the number of tickets that
// some station never confirmed.
pub fn Rush.run(self, watch: fn(Duration, StationId, Reaction)) -> Int {
  var shop = Shop(@stations, @stock, @conditions, @seed)
  tick = max(@conditions.max_delay / ticks_per_delay, 1ms)
  disturbances = @disturbances()
  var orders_taken: Size = 0, next_tick = tick, last_confirmation = 0s
  var told: ProofOnly<List<List<Plan>>> = proof_only(shop.stations.map(_ => List<Plan>()))
  loop {
    invariant told == shop.confirmations() and shop.stock == @stock

    next_order = @orders.get(orders_taken)?.at
    now = earliest(earliest(next_tick, next_order), shop.next_arrival())
    if now > end_of_time { return @orders.size - confirmed_by_all(shop.stations) }

    var events = List<(StationId, Event)>()
    if next_order == now {
      ticket = @orders[orders_taken].ticket
      events.push((ticket.taken_at, :order(ticket)))
      orders_taken += 1
    } else if shop.next_arrival() == now {
      letter = shop.deliver() else panic("a letter is due")
      events.push((letter.to, :packet(letter.packet)))
    } else {
      waiting = orders_taken - confirmed_by_all(shop.stations)
      if next_order is none and waiting == 0 { return 0 }

      past = disturbances.partition_point(at => at <= now)
      next_disturbance = disturbances.get(past)
      stalled_ticks = (now - max(last_confirmation, disturbances[..past].last() else 0s)) / tick
      if next_disturbance is none and stalled_ticks > ticks_before_giving_up { return waiting }

      next_tick += tick
      if is_lull(shop.stations, waiting) and next_order is some(at) {
        next_tick = at.round_up(tick)
      } else if next_disturbance is some(at) and is_standoff(shop.stations, @conditions, now) {
        // This tick is skipped too, or there would always be another packet to wait for.
        next_tick = earliest(at, shop.next_arrival()).round_up(tick)
        continue
      }

      for id in 0..@stations { events.push((id, :tick)) }
    }

    for (id, event) in events {
      invariant every (_, later) in events { shop.allows(later) }

      reaction = shop.handle(now, id, event)
      proof confirmations_agree(shop, id)
      if not reaction.confirmed.is_empty() { last_confirmation = now }
      @tell(watch, now, id, reaction, edit told)
    }
  }
}

// `told` has, for each station, all the confirmations that `watch` has been given. They never
// disagree, and they're what serving the tickets one at a time gives.
fn Rush.tell(
  self,
  watch: fn(Duration, StationId, Reaction),
  now: Duration,
  id: StationId,
  reaction: Reaction,
  edit told: ProofOnly<List<List<Plan>>>,
) {
  proved require id < told.size and is_schedule(@stock, told[id] + reaction.confirmed)
  proved require every other in told { are_alike(told[id] + reaction.confirmed, other) }
  claim told == (old told).with_item_at(id, old told[id] + reaction.confirmed)

  told = proof_only(told.with_item_at(id, told[id] + reaction.confirmed))
  watch(now, id, reaction)
}

// The times of the orders, and of the start and the end of each cut, in order.
fn Rush.disturbances(self) -> List<Duration> {
  cuts = @conditions.cuts
  (@orders.map(order => order.at) + cuts.map(cut => cut.from) + cuts.map(cut => cut.until)).sorted()
}

fn earliest(time: Duration, other: Duration?) -> Duration { min(time, other else time) }

fn confirmed_by_all(stations: [Station]) -> Int {
  stations.map(one => one.planner.confirmed.size).min() else panic("a rush has a station")
}
