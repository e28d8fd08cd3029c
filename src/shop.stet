// The stations and the network between them, as the command runs them. Every event at a station
// goes through here, so this is where the stations are proved to agree.
import ./agreement/history
import ./agreement/runs { is_history_of }
import ./agreement/steps { is_genuine }
import ./bar { Plan }
import ./chance { rng_for }
import ./majority_log { Replica }
import ./menu { StationId, Tally, Ticket }
import ./network { Conditions, Network, end_of_time }
import ./rivals { is_schedule }
import ./sequence { followed_by, order_only_grows }
import ./station { Event, Letter, Packet, Reaction, Station }

pub type Shop {
  pub readonly stations: List<Station>,
  pub readonly stock: ProofOnly<Tally>,
  network: Network,
  past: ProofOnly<List<Replica>>,  // every state that any station's log has been in
}
  // Any two stations have confirmed the same plans in the same order, though one may be behind.
  claim are_in_agreement(@stations)

  // A station confirms only what its log calls agreed, and more than half of the logs hold that.
  claim every one in @stations { is_held_by_most(one.replica.agreed(), @stations) }

  claim every one in @stations { one.planner.stock() == @stock }
  claim is_history_of(@past, replicas_of(@stations))
  claim every letter in @network.sent { is_genuine_packet(@past, letter.packet) }

pub spec fn are_alike(a: [Plan], b: [Plan]) -> Bool { a.is_prefix_of(b) or b.is_prefix_of(a) }

spec fn are_in_agreement(stations: [Station]) -> Bool {
  every a in stations {
    every b in stations {
      are_alike(a.planner.confirmed.values(), b.planner.confirmed.values())
    }
  }
}

spec fn is_held_by_most(order: [Ticket], stations: [Station]) -> Bool {
  2 * stations.count(one => order.is_prefix_of(one.replica.log)) > stations.size
}

spec fn replicas_of(stations: [Station]) -> [Replica] { stations.map(one => one.replica) }

spec fn is_genuine_packet(past: [Replica], packet: Packet) -> Bool {
  if packet is :log(message) { is_genuine(past, message) }
}

pub spec fn Shop.confirmations(self) -> [List<Plan>] {
  @stations.map(one => one.planner.confirmed.values())
}

// Orders and ticks may come at any time, but a packet has to have been sent.
pub spec fn Shop.allows(self, event: Event) -> Bool {
  if event is :packet(packet) {
    any letter in @network.sent { letter.packet == packet }
  }
}

pub fn Shop.new(count: Size, stock: Tally, take conditions: Conditions, seed: Int) -> Shop {
  claim result.stock == stock and result.stations.size == count
  claim every one in result.stations { one.planner.confirmed.is_empty() }

  stations = List.filled_by(count, id => Station(id, count, stock, rng_for(:elections(id), seed)))
  spec past = replicas_of(stations)
  proof runs.opening_starts_history(past)
  Shop {
    stations,
    stock: proof_only(stock),
    network: Network(conditions, rng_for(:network, seed)),
    past: proof_only(past),
  }
}

// Has a station handle an event, and sends its letters.
pub fn Shop.handle(edit self, now: Duration, id: StationId, event: Event) -> Reaction {
  require id < @stations.size
  proved require @allows(event) and now <= end_of_time
  claim every later: Event { @allows(later) or not (old self).allows(later) }
  claim @stock == old @stock and @stations.size == old @stations.size

  // The reaction has just the confirmations that are new.
  spec earlier = (old self).confirmations()
  claim @confirmations() == earlier.with_item_at(id, earlier[id] + result.confirmed)

  spec before = replicas_of(@stations)
  reaction = @stations[id].handle(event)
  proof runs.step_extends_history(@past, before, event.message(), @stations[id].replica)
  @past = proof_only(@past + [@stations[id].replica])
  proof history_brings_agreement(@past, @stations, @stock)
  for letter in reaction.letters { @network.send(now, id, letter) }

  reaction
}

// How many tickets every station has confirmed.
pub fn Shop.confirmed_by_all(self) -> Int {
  @stations.map(one => one.planner.confirmed.size).min() else panic("a rush has a station")
}

pub fn Shop.next_arrival(self) -> Duration? { @network.next_arrival() }

// Takes the letter that arrives next from the network.
pub fn Shop.deliver(edit self) -> Letter? {
  claim identical(@stations, old @stations) and @stock == old @stock
  claim if result is some(letter) { @allows(:packet(letter.packet)) }

  @network.deliver()
}

pub proof fn confirmations_agree(shop: Shop, id: StationId) {
  require id < shop.stations.size

  claim is_schedule(shop.stock, shop.confirmations()[id])
  claim every other in shop.confirmations() { are_alike(shop.confirmations()[id], other) }
}

proof fn history_brings_agreement(past: [Replica], stations: [Station], stock: Tally) {
  require is_history_of(past, replicas_of(stations))
  require every one in stations { one.planner.stock() == stock }

  claim are_in_agreement(stations)
  claim every one in stations { is_held_by_most(one.replica.agreed(), stations) }

  prove every a in stations {
    every b in stations {
      are_alike(a.planner.confirmed.values(), b.planner.confirmed.values())
    }
  } by {
    history.states_agree(past, a.replica, b.replica)
    if a.replica.agreed().is_prefix_of(b.replica.agreed()) {
      same_log_same_plans(a, b)
    } else {
      // The same, the other way round.
      same_log_same_plans(b, a)
    }
  }

  prove every one in stations { is_held_by_most(one.replica.agreed(), stations) } by {
    runs.most_hold_what_is_agreed(past, replicas_of(stations), one.replica)
  }
}

proof fn same_log_same_plans(behind: Station, ahead: Station) {
  require behind.replica.agreed().is_prefix_of(ahead.replica.agreed())
  require behind.planner.stock() == ahead.planner.stock()

  claim behind.planner.confirmed.values().is_prefix_of(ahead.planner.confirmed.values())

  order_only_grows(ahead.replica.agreed(), behind.replica.agreed_size)
  rivals.same_order_same_plans(
    ahead.planner.stock(),
    behind.planner.confirmed.values(),
    ahead.planner.confirmed.values(),
  )
}
