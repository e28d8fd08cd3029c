// The rules that each station follows. It plans a ticket as soon as it hears of it, and confirms it
// when the majority log has fixed its place.
import random { Rng }
import ./bar { Plan, is_serial }
import ./majority_log { Message, Replica }
import ./menu { StationId, Tally, Ticket }
import ./planner { Planner, Reversal, followed_by }

// A station should get this many ticks in the time that the slowest packet takes.
pub const ticks_per_delay = 4
const ticks_per_round_trip = 2 * ticks_per_delay

pub type Packet = tickets(List<Ticket>) | log(Message)

pub type Event = order(Ticket) | packet(Packet) | tick

pub data Letter { to: StationId, packet: Packet }

// What a station does about an event. Only a plan in `confirmed` may be poured or declared sold
// out.
pub data Reaction {
  letters: List<Letter> = [],
  planned: List<Plan> = [],
  reversals: List<Reversal> = [],
  confirmed: List<Plan> = [],
  was_elected: Bool = false,
}

pub type Station {
  pub readonly planner: Planner,
  pub readonly replica: Replica,
  timer: ElectionTimer,
}
  // The confirmed tickets are just those that the log has agreed, in its order.
  claim @planner.confirmed.keys() == followed_by([], @replica.agreed())

pub fn Station.new(id: StationId, stations: Size, stock: Tally, take rng: Rng) -> Station {
  claim result.planner.stock() == stock

  Station {
    planner: Planner(stock),
    replica: Replica(id, stations),
    timer: ElectionTimer(stations, rng),
  }
}

pub fn Station.handle(edit self, event: Event) -> Reaction {
  // It announces each confirmation once, and they add up to serving the tickets one at a time.
  claim @planner.confirmed.values() == (old @planner.confirmed).values() + result.confirmed
  claim @planner.stock() == (old @planner).stock()
  claim is_serial(@planner.stock(), @planner.confirmed.values())

  var reaction = Reaction {}
  match event {
    :order(ticket) => {
      reaction.letters = @to_the_others(:tickets([ticket]))
      @hear_of([ticket], edit reaction)
    }
    :packet(:tickets(tickets)) => @hear_of(tickets, edit reaction)
    :packet(:log(message)) => @receive(message, edit reaction)
    :tick => reaction.letters = @tick()
  }

  reaction
}

// An idle station is waiting for neither a ticket nor a leader, so it calls no election.
pub fn Station.is_idle(self) -> Bool {
  @planner.tentative.is_empty() and @replica.role is :leader | :follower(some(_))
}

fn Station.hear_of(edit self, tickets: [Ticket], edit reaction: Reaction) {
  settled = @replica.agreed_size
  for ticket in tickets {
    reaction.planned.push(@planner.arrive(ticket) else continue)
    if @replica.role is :leader { @replica.propose(ticket) }
  }

  confirm(edit @planner, @replica.agreed(), settled, edit reaction)
}

fn Station.receive(edit self, message: Message, edit reaction: Reaction) {
  settled = @replica.agreed_size
  was_leader = @replica.role is :leader
  reply = @replica.receive(message)
  if reply is some(answer) {
    reaction.letters.push(Letter { to: message.sender, packet: :log(answer) })
  }

  reaction.was_elected = @replica.role is :leader and not was_leader
  if reaction.was_elected {
    for ticket in unlogged(@planner, @replica) { @replica.propose(ticket) }
  }

  confirm(edit @planner, @replica.agreed(), settled, edit reaction)

  // A ticket whose own packet is lost or slow may first arrive in the leader's log.
  for ticket in @replica.unagreed() { reaction.planned.push(@planner.arrive(ticket) else continue) }

  // A follower replies only to its leader, or to the candidate that it votes for.
  is_led = @replica.role is :follower(_) and reply is not none
  if is_led or reaction.was_elected or @replica.agreed_size > settled { @timer.restart() }
}

fn Station.tick(edit self) -> List<Letter> {
  if not @is_idle() and @timer.runs_out() { @replica.stand_for_election() }
  if @replica.announcement() is some(message) { return @to_the_others(:log(message)) }

  // The leader may have missed some of the tickets that arrived here.
  :follower(some(leader)) = @replica.role else return []
  missed = unlogged(@planner, @replica)
  if missed.is_empty() { [] } else { [Letter { to: leader, packet: :tickets(missed) }] }
}

fn Station.to_the_others(self, packet: Packet) -> List<Letter> {
  var letters = List<Letter>()
  for to in 0..@replica.stations {
    if to != @replica.id { letters.push(Letter { to, packet }) }
  }

  letters
}

// Confirms the agreed tickets that come after the first `settled`.
fn confirm(edit planner: Planner, agreed: [Ticket], settled: Size, edit reaction: Reaction) {
  proved require settled <= agreed.size
    and planner.confirmed.keys() == followed_by([], agreed[..settled])
  claim planner.confirmed.keys() == followed_by([], agreed)

  if settled == agreed.size { return }
  settlement = planner.settle(agreed[settled..])
  proof followed_in_two_parts(agreed, settled)
  reaction.reversals = settlement.reversals
  reaction.confirmed = settlement.confirmed
}

proof fn followed_in_two_parts(tickets: [Ticket], at: Int) {
  require 0 <= at <= tickets.size

  claim followed_by(followed_by([], tickets[..at]), tickets[at..]) == followed_by([], tickets)
}

// The tentative tickets that aren't in the log, in the order of their arrival.
fn unlogged(planner: Planner, replica: Replica) -> List<Ticket> {
  logged = Set.of(replica.unagreed())
  planner.tentative.keys().filter(ticket => not logged.has(ticket))
}

// Counts down the ticks that a station will wait without progress.
type ElectionTimer { stations: Size, rng: Rng, ticks_left: Int = 0 }

fn ElectionTimer.new(stations: Size, take rng: Rng) -> ElectionTimer {
  var timer = ElectionTimer { stations, rng }
  timer.restart()
  timer
}

// The random part grows with the number of stations, so that two seldom stand at once.
fn ElectionTimer.restart(edit self) {
  @ticks_left = 3 * ticks_per_round_trip + @rng.below(@stations * ticks_per_round_trip)
}

// Counts one tick. If that was the last, it starts again and returns true.
fn ElectionTimer.runs_out(edit self) -> Bool {
  @ticks_left -= 1
  if @ticks_left > 0 { return false }
  @restart()
  true
}
