// A simulated network that delays, reorders, loses and repeats packets. Times count from opening.
import random { Rng }
import ./menu { StationId }
import ./station { Letter }

pub type Percent = Int where 0 <= it <= 100

const year = 365 * 24h

pub type Span = Duration where 0s <= it <= year, "must be from 0s to a year"

// Nothing happens after this, since a Duration is silently clamped at the end of its range.
pub const end_of_time = 36_000 * year

// Until then, any wait moves the clock by just that much.
claim every now: Duration {
  every wait: Span {
    if now <= end_of_time { (now + wait).micros() == now.micros() + wait.micros() }
  }
}

// For a while, these stations can reach only each other.
pub data Cut { stations: List<StationId>, from: Span, until: Span }

pub data Conditions {
  max_delay: Span,  // each packet takes from a tenth of this to all of it
  loss: Percent = 0,
  repeats: Percent = 0,
  cuts: List<Cut> = [],
}

// Whether a station has any chance of reaching another at this time. It always reaches itself.
pub fn Conditions.connects(self, a: StationId, b: StationId, now: Duration) -> Bool {
  a == b or (@loss < 100 and not @cuts.any(cut => cut.separates(a, b) and cut.overlaps(now, now)))
}

// Those of the stations that can reach more than half of them at this time. There may be none.
pub fn Conditions.majority(self, stations: Size, now: Duration) -> List<StationId> {
  member = @member_of_any_majority(stations, now)
  var group = List<StationId>()
  for id in 0..stations {
    if @connects(member, id, now) { group.push(id) }
  }

  if 2 * group.size > stations { group } else { [] }
}

// A station that's in the majority, if there is one. This is Boyer and Moore's majority vote, which
// takes one pass over the stations, where sizing every group would take a pass for each.
//
// Cuts split the stations into groups whose members reach only each other. Each station in turn is
// paired off with an earlier one from another group, if one is unpaired, so the unpaired ones are
// always of one group. A majority is too large to be all paired off, so it's the group that's left.
fn Conditions.member_of_any_majority(self, stations: Size, now: Duration) -> StationId {
  var member: StationId = 0, unpaired = 0
  for id in 0..stations {
    if unpaired == 0 { member = id }
    unpaired += if @connects(member, id, now) { 1 } else { -1 }
  }

  member
}

type Delivery { at: Duration, letter: Letter }

pub type Network {
  conditions: Conditions,
  rng: Rng,
  in_flight: Heap<Delivery>,
  pub readonly sent: ProofOnly<List<Letter>>,
}
  claim every delivery in @in_flight.items() { @sent.has(delivery.letter) }

pub fn Network.new(take conditions: Conditions, take rng: Rng) -> Network {
  claim result.sent == []

  Network { conditions, rng, in_flight: Heap(), sent: proof_only([]) }
}

pub fn Network.send(edit self, now: Duration, from: StationId, letter: Letter) {
  proved require now <= end_of_time
  claim @sent == old @sent + [letter]

  @sent = proof_only(@sent + [letter])
  copies = if @happens(@conditions.repeats) { 2 } else { 1 }
  longest = @conditions.max_delay.micros()
  for _ in 0..copies {
    at = now + @rng.between(longest / 10, longest) * 1us
    is_cut = @conditions.cuts.any(cut => cut.separates(from, letter.to) and cut.overlaps(now, at))
    if is_cut or @happens(@conditions.loss) { continue }
    @in_flight.push(Delivery { at, letter }, is_earlier)
  }
}

pub fn Network.next_arrival(self) -> Duration? { @in_flight.peek()?.at }

// Removes the letter that arrives next.
pub fn Network.deliver(edit self) -> Letter? {
  // The network never invents a letter, or alters one.
  claim @sent == old @sent
  claim if result is some(letter) { @sent.has(letter) }

  @in_flight.pop(is_earlier)?.letter
}

fn Network.happens(edit self, chance: Percent) -> Bool { @rng.below(100) < chance }

fn is_earlier(a: Delivery, b: Delivery) -> Bool { a.at < b.at }

fn Cut.separates(self, a: StationId, b: StationId) -> Bool { @stations.has(a) != @stations.has(b) }

fn Cut.overlaps(self, sent: Duration, arrives: Duration) -> Bool {
  sent < @until and @from <= arrives
}
