// The rules that each station follows. It plans a ticket as soon as it hears of it, and confirms it
// when the majority log has fixed its place.
import random { Rng }
import ./agreement/steps { is_opening, is_step, may_send }
import ./bar { Plan, is_serial }
import ./majority_log { Message, Replica }
import ./menu { StationId, Tally, Ticket }
import ./planner { Planner, Reversal, is_due_to_competition, lists_changes }
import ./sequence { followed_by, followed_in_two_parts, new_tickets_follow, one_more_follows }

// A station should get this many ticks in the time that the slowest packet takes.
pub const ticks_per_delay = 4
const ticks_per_round_trip = 2 * ticks_per_delay

pub type Packet = tickets(List<Ticket>) | log(Message)

pub type Event = order(Ticket) | packet(Packet) | tick

pub data Letter { to: StationId, packet: Packet }

// What a station does about an event. Only a plan in `confirmed` may be poured or declared sold
// out.
pub data Reaction {
  letters: List<Letter> = [],
  planned: List<Plan> = [],
  reversals: List<Reversal> = [],
  confirmed: List<Plan> = [],
  was_elected: Bool = false,
}

pub type Station {
  pub readonly planner: Planner,
  pub readonly replica: Replica,
  timer: ElectionTimer,
}
  // The confirmed tickets are just those that the log has agreed, in its order.
  claim @planner.confirmed.keys() == followed_by([], @replica.agreed())

  // A lone station confirms each ticket as it arrives.
  claim if @replica.stations == 1 {
    @replica.role is :leader and @replica.agreed() == @replica.log and @planner.tentative.is_empty()
  }

// A screen that showed the plans of `before`, and then takes the reversals and then the new plans,
// shows those of `after`. All that it lacks is the tickets that were confirmed before they arrived.
spec fn keeps_screen_true(before: Planner, reaction: Reaction, after: Planner) -> Bool {
  repaired = after.plans()[..max(after.plans().size - reaction.planned.size, 0)]
  arrived = before.tentative.keys() + reaction.planned.map(plan => plan.ticket)
  after.plans() == repaired + reaction.planned
    and after.tentative.keys() == arrived.filter(ticket => not after.confirmed.has(ticket))
    and lists_changes(reaction.reversals, before.plans(), repaired)
    and is_due_to_competition(reaction.reversals, before.plans(), repaired)
}

// Just those of the tickets that are new are planned, in their order, and no plan is undone.
spec fn plans_as_they_come(before: Planner, tickets: [Ticket], reaction: Reaction) -> Bool {
  reaction.reversals.is_empty() and are_the_new_ones(reaction.planned, before, tickets)
}

spec fn are_the_new_ones(planned: [Plan], before: Planner, tickets: [Ticket]) -> Bool {
  known = before.confirmed.keys() + before.tentative.keys()
  known + planned.map(plan => plan.ticket) == followed_by(known, tickets)
}

pub spec fn Packet.message(self) -> Message? {
  if self is :log(message) { message } else { none }
}

pub spec fn Event.message(self) -> Message? {
  if self is :packet(packet) { packet.message() } else { none }
}

// The replica takes one of the steps that the proof of agreement allows, and the letters tell the
// truth about it.
spec fn keeps_to_protocol(
  before: Replica,
  cause: Message?,
  after: Replica,
  letters: [Letter],
) -> Bool {
  is_step(before, cause, after) and every letter in letters {
    if letter.packet is :log(message) { may_send(after, cause, message) }
  }
}

pub fn Station.new(id: StationId, stations: Size, stock: Tally, take rng: Rng) -> Station {
  claim result.planner.stock() == stock and result.planner.plans() == []
  claim result.replica.id == id
    and result.replica.stations == stations
    and is_opening(result.replica)

  Station {
    planner: Planner(stock),
    replica: Replica(id, stations),
    timer: ElectionTimer(stations, rng),
  }
}

pub fn Station.handle(edit self, event: Event) -> Reaction {
  // It announces each confirmation once, and they add up to serving the tickets one at a time.
  claim @planner.confirmed.values() == (old @planner.confirmed).values() + result.confirmed
  claim @planner.stock() == (old @planner).stock()
  claim is_serial(@planner.stock(), @planner.confirmed.values())

  // It announces each new plan and each change of plan, and only competition makes a change.
  claim keeps_screen_true(old @planner, result, @planner)

  // The proof of agreement in shop.stet rests on this.
  claim keeps_to_protocol(old @replica, event.message(), @replica, result.letters)

  // It plans a ticket at once.
  claim if event is :order(ticket) { @planner.has_plan(ticket) }
  claim if event is :packet(:tickets(tickets)) {
    every ticket in tickets { @planner.has_plan(ticket) }
  }

  claim if event is :packet(:log(_)) {
    every ticket in @replica.unagreed() { @planner.has_plan(ticket) }
  }

  // It plans tickets in the order of their arrival, and only a message of the log undoes a plan.
  claim if event is :order(ticket) { plans_as_they_come(old @planner, [ticket], result) }
  claim if event is :packet(:tickets(tickets)) { plans_as_they_come(old @planner, tickets, result) }
  claim if event is :tick {
    result.planned.is_empty() and identical(@planner, old @planner)
  }

  match event {
    :order(ticket) => {
      var reaction = @hear_of([ticket])
      reaction.letters = @to_the_others(:tickets([ticket]))
      reaction
    }
    :packet(:tickets(tickets)) => @hear_of(tickets)
    :packet(:log(message)) => @receive(message)
    :tick => Reaction { letters: @tick() }
  }
}

// An idle station is waiting for neither a ticket nor a leader, so it calls no election.
pub fn Station.is_idle(self) -> Bool { @planner.tentative.is_empty() and @has_leader() }

pub fn Station.has_leader(self) -> Bool { @replica.role is :leader | :follower(some(_)) }

fn Station.hear_of(edit self, tickets: [Ticket]) -> Reaction {
  claim @planner.confirmed.values() == (old @planner.confirmed).values() + result.confirmed
  claim keeps_screen_true(old @planner, result, @planner)
  claim every ticket in tickets { @planner.has_plan(ticket) }
  claim plans_as_they_come(old @planner, tickets, result)
  claim is_step(old @replica, none, @replica) and result.letters.is_empty()

  settled = @replica.agreed_size
  var reaction = Reaction { planned: plan_new(edit @planner, tickets) }
  if @replica.role is :leader { @replica.propose(reaction.planned.map(plan => plan.ticket)) }
  spec arrived = @planner
  spec fresh = reaction.planned.map(plan => plan.ticket)
  prove if @replica.stations == 1 {
    followed_by([], @replica.agreed()) == @planner.confirmed.keys() + @planner.tentative.keys()
  } by {
    followed_in_two_parts(@replica.log, settled)
    new_tickets_follow(@planner.confirmed.keys(), fresh)
  }

  confirm(edit @planner, @replica.agreed(), settled, edit reaction)
  prove reaction.reversals.is_empty() and @planner.plans() == arrived.plans()
  reaction
}

fn Station.receive(edit self, message: Message) -> Reaction {
  require message.sender != @replica.id
  claim @planner.confirmed.values() == (old @planner.confirmed).values() + result.confirmed
  claim keeps_screen_true(old @planner, result, @planner)
  claim keeps_to_protocol(old @replica, message, @replica, result.letters)
  claim every ticket in @replica.unagreed() { @planner.has_plan(ticket) }

  var reaction = Reaction {}
  settled = @replica.agreed_size
  was_leader = @replica.role is :leader
  reply = @replica.receive(message)
  if reply is some(answer) {
    reaction.letters.push(Letter { to: message.sender, packet: :log(answer) })
  }

  reaction.was_elected = @replica.role is :leader and not was_leader
  if reaction.was_elected { @replica.propose(unlogged(@planner, @replica)) }

  confirm(edit @planner, @replica.agreed(), settled, edit reaction)

  // A ticket whose own packet is lost or slow may first arrive in the leader's log.
  spec repaired = @planner
  reaction.planned = plan_new(edit @planner, @replica.unagreed())
  spec fresh = reaction.planned.map(plan => plan.ticket)
  proof filter_all(fresh, ticket => not @planner.confirmed.has(ticket))
  prove @planner.plans() == repaired.plans() + reaction.planned

  // A station puts off its election whenever there's progress: it hears from its leader, gives its
  // vote, is elected, or learns that more is agreed. Turning a candidate down isn't progress.
  is_progress =
    @replica.backs_sender_of(message) or reaction.was_elected or @replica.agreed_size > settled
  if is_progress { @timer.restart() }
  reaction
}

fn Station.tick(edit self) -> List<Letter> {
  claim keeps_to_protocol(old @replica, none, @replica, result)

  if not @is_idle() and @timer.runs_out() { @replica.stand_for_election() }
  if @replica.announcement() is some(message) { return @to_the_others(:log(message)) }

  // The leader may have missed some of the tickets that arrived here.
  :follower(some(leader)) = @replica.role else return []
  missed = unlogged(@planner, @replica)
  if missed.is_empty() { [] } else { [Letter { to: leader, packet: :tickets(missed) }] }
}

fn Station.to_the_others(self, packet: Packet) -> List<Letter> {
  claim every letter in result { letter.packet == packet }

  var letters = List<Letter>()
  for to in 0..@replica.stations {
    if to != @replica.id { letters.push(Letter { to, packet }) }
  }

  letters
}

// Plans those of the tickets that have no plan yet, and returns their plans.
fn plan_new(edit planner: Planner, tickets: [Ticket]) -> List<Plan> {
  claim identical(planner.confirmed, old planner.confirmed)
    and planner.stock() == (old planner).stock()
  claim planner.tentative.values() == (old planner.tentative).values() + result
  claim planner.tentative.keys() == (old planner.tentative).keys() + result.map(plan => plan.ticket)
  claim every ticket in tickets { planner.has_plan(ticket) }
  claim are_the_new_ones(result, old planner, tickets)

  var planned = List<Plan>()
  for at, ticket in tickets {
    invariant planner.tentative.values() == (old planner.tentative).values() + planned
    invariant planner.tentative.keys()
      == (old planner.tentative).keys() + planned.map(plan => plan.ticket)
    invariant every earlier in tickets[..at] { planner.has_plan(earlier) }
    invariant are_the_new_ones(planned, old planner, tickets[..at])

    spec known = (old planner.confirmed).keys() + (old planner.tentative).keys()
    prove followed_by(known, tickets[..at]).has(ticket) == planner.has_plan(ticket)

    // So the ticket takes a place in that sequence just when it gets a plan here.
    proof one_more_follows(known, tickets, at)
    planned.push(planner.arrive(ticket) else continue)
  }

  planned
}

// Confirms the agreed tickets that come after the first `settled`.
fn confirm(edit planner: Planner, agreed: [Ticket], settled: Size, edit reaction: Reaction) {
  proved require settled <= agreed.size
    and planner.confirmed.keys() == followed_by([], agreed[..settled])
  claim planner.confirmed.keys() == followed_by([], agreed)
  claim planner.tentative.keys()
    == (old planner.tentative).keys().filter(ticket => not planner.confirmed.has(ticket))
  claim every ticket: Ticket {
    planner.has_plan(ticket) or not (old planner).has_plan(ticket)
  }

  if settled == agreed.size { return }
  settlement = planner.settle(agreed[settled..])
  proof followed_in_two_parts(agreed, settled)
  prove every ticket in (old planner).confirmed.keys() { planner.confirmed.has(ticket) }
  prove every ticket in (old planner).tentative.keys() { planner.has_plan(ticket) }
  reaction.reversals = settlement.reversals
  reaction.confirmed = settlement.confirmed
}

// The tentative tickets that aren't in the log, in the order of their arrival.
fn unlogged(planner: Planner, replica: Replica) -> List<Ticket> {
  logged = Set.of(replica.unagreed())
  planner.tentative.keys().filter(ticket => not logged.has(ticket))
}

// Counts down the ticks that a station will wait without progress.
type ElectionTimer { stations: Size, rng: Rng, ticks_left: Int = 0 }

fn ElectionTimer.new(stations: Size, take rng: Rng) -> ElectionTimer {
  var timer = ElectionTimer { stations, rng }
  timer.restart()
  timer
}

// The random part grows with the number of stations, so that two seldom stand at once.
fn ElectionTimer.restart(edit self) {
  @ticks_left = 3 * ticks_per_round_trip + @rng.below(@stations * ticks_per_round_trip)
}

// Counts one tick. If that was the last, it starts again and returns true.
fn ElectionTimer.runs_out(edit self) -> Bool {
  @ticks_left -= 1
  if @ticks_left > 0 { return false }
  @restart()
  true
}
