// Decides what happens next in a rush and when, and whether the rush is over.
import ./menu { Ticket }
import ./network { Conditions, end_of_time }
import ./shop { Shop }
import ./skipping { is_lull, is_standoff }
import ./station { ticks_per_delay }

// After the last order and the last cut, a rush is given up if this many ticks pass with no
// confirmation. That's long enough for hundreds of elections.
const ticks_before_giving_up = 10_000

pub data Order { at: Duration, ticket: Ticket }

// Steps that are due at the same time are taken in this order.
pub type Step = order(Ticket) | delivery | tick

pub type Timetable {
  orders: [Order],
  conditions: read Conditions,
  disturbances: List<Duration>,  // the times of the orders and of both ends of each cut, in order
  tick: Duration,
  next_tick: Duration,
  orders_taken: Size = 0,
  last_confirmation: Duration = 0s,
}

pub fn Timetable.new(orders: [Order], conditions: read Conditions) -> Timetable {
  cuts = conditions.cuts
  times = orders.map(order => order.at) + cuts.map(cut => cut.from) + cuts.map(cut => cut.until)
  tick = max(conditions.max_delay / ticks_per_delay, 1ms)
  Timetable { orders, conditions, disturbances: times.sorted(), tick, next_tick: tick }
}

// Returns none once every station has confirmed every ticket, or the rush is given up.
pub inline fn Timetable.next_step(edit self, shop: Shop) -> (Duration, Step)? {
  claim if result is some((now, _)) { now <= end_of_time }

  loop {
    now = earliest(earliest(@next_tick, @next_order()), shop.next_arrival())
    if now > end_of_time { return none }
    if @next_order() == now { return (now, :order(@take_order())) }
    if shop.next_arrival() == now { return (now, :delivery) }

    waiting = @orders_taken - shop.confirmed_by_all()
    if (@next_order() is none and waiting == 0) or @has_stalled(now) { return none }
    if @take_tick(now, shop, waiting) { return (now, :tick) }
  }
}

pub fn Timetable.note_confirmation(edit self, now: Duration) { @last_confirmation = now }

fn Timetable.next_order(self) -> Duration? { @orders.get(@orders_taken)?.at }

fn Timetable.take_order(edit self) -> Ticket {
  ticket = @orders[@orders_taken].ticket
  @orders_taken += 1
  ticket
}

fn Timetable.has_stalled(self, now: Duration) -> Bool {
  since = max(@last_confirmation, @disturbances.last() else 0s)
  now > since and (now - since) / @tick > ticks_before_giving_up
}

// Sets the time of the next tick that could matter. Returns whether the stations get this one.
fn Timetable.take_tick(edit self, now: Duration, shop: Shop, waiting: Int) -> Bool {
  if is_lull(shop.stations, waiting) and @next_order() is some(at) {
    @next_tick = at.round_up(@tick)
  } else if @next_disturbance(now) is some(at) and is_standoff(shop.stations, @conditions, now) {
    @next_tick = earliest(at, shop.next_arrival()).round_up(@tick)
    return false  // If they did, there would always be another packet to wait for.
  } else {
    @next_tick += @tick
  }

  true
}

fn Timetable.next_disturbance(self, now: Duration) -> Duration? {
  @disturbances.get(@disturbances.partition_point(at => at <= now))
}

fn earliest(time: Duration, other: Duration?) -> Duration { min(time, other else time) }
