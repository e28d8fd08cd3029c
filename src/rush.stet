// Runs the stations and the network through a rush, in simulated time.
import ./bar { Plan }
import ./menu { StationId, Tally }
import ./network { Conditions, end_of_time }
import ./rivals { is_schedule }
import ./shop { Shop, are_alike, confirmations_agree }
import ./station { Event, Reaction }
import ./timetable { Order, Step, Timetable }

pub type StationCount = Size where it >= 1

pub data Rush {
  stations: StationCount,
  stock: Tally,
  orders: List<Order>,
  conditions: Conditions,
  seed: Int,
} where every at in 1..orders.size { orders[at - 1].at <= orders[at].at }

// Calls `watch` with all that the stations do, in order of time. Returns the number of tickets that
// some station never confirmed.
pub fn Rush.run(self, watch: fn(Duration, StationId, Reaction)) -> Int {
  var run = Run(self)
  while run.timetable.next_step(run.shop) is some((now, step)) { run.take_step(now, step, watch) }

  @orders.size - run.shop.confirmed_by_all()
}

// A rush that's under way. `told` has, for each station, all the confirmations that `watch` has
// been given.
type Run { rush: read Rush, shop: Shop, timetable: Timetable, told: ProofOnly<List<List<Plan>>> }
  claim @told == @shop.confirmations() and @shop.stock == @rush.stock

fn Run.new(rush: read Rush) -> Run {
  shop = Shop(rush.stations, rush.stock, rush.conditions, rush.seed)
  told: ProofOnly<List<List<Plan>>> = proof_only(shop.stations.map(_ => List<Plan>()))
  Run { rush, shop, timetable: Timetable(rush.orders, rush.conditions), told }
}

// This and Timetable.next_step are inline because a rush takes millions of small steps.
inline fn Run.take_step(
  edit self,
  now: Duration,
  step: Step,
  watch: fn(Duration, StationId, Reaction),
) {
  proved require now <= end_of_time

  match step {
    :order(ticket) => @handle(now, ticket.taken_at, :order(ticket), watch)
    :delivery => {
      letter = @shop.deliver() else panic("a letter is due")
      @handle(now, letter.to, :packet(letter.packet), watch)
    }
    :tick => for id in 0..@rush.stations { @handle(now, id, :tick, watch) }
  }
}

fn Run.handle(
  edit self,
  now: Duration,
  id: StationId,
  event: Event,
  watch: fn(Duration, StationId, Reaction),
) {
  proved require @shop.allows(event) and now <= end_of_time

  reaction = @shop.handle(now, id, event)
  if not reaction.confirmed.is_empty() { @timetable.note_confirmation(now) }
  proof confirmations_agree(@shop, id)
  @rush.tell(watch, now, id, reaction, edit @told)
}

// The confirmations that `watch` is given never disagree, and they're what serving the tickets one
// at a time gives.
fn Rush.tell(
  self,
  watch: fn(Duration, StationId, Reaction),
  now: Duration,
  id: StationId,
  reaction: Reaction,
  edit told: ProofOnly<List<List<Plan>>>,
) {
  proved require id < told.size and is_schedule(@stock, told[id] + reaction.confirmed)
  proved require every other in told { are_alike(told[id] + reaction.confirmed, other) }
  claim told == (old told).with_item_at(id, old told[id] + reaction.confirmed)

  told = proof_only(told.with_item_at(id, told[id] + reaction.confirmed))
  watch(now, id, reaction)
}
