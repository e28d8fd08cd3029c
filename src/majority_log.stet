// One station's copy of the log that fixes the official order of tickets.
//
// Time is divided into terms, each with at most one leader, who's elected by a majority and adds
// tickets to the log. A place in the log is agreed once a majority holds it in the leader's term.
// Elections are as in Raft. But as in Viewstamped Replication, a term marks a whole log and not
// each entry, since a follower always copies up to the end of its leader's log.
//
// There's no clock here. The station decides when to announce and when to stand for election.
import ./menu { StationId, Ticket }

// How up to date a log is: the term of the leader that it came from, and then its size.
pub data Rank { term: Int, size: Int }

pub fn Rank.is_at_most(self, other: Rank) -> Bool {
  @term < other.term or (@term == other.term and @size <= other.size)
}

// The leader's log from the position `from` to its end, and how much of the whole log is agreed.
pub data Excerpt { from: Size, tickets: List<Ticket>, agreed_size: Size }
  where agreed_size <= from + tickets.size

pub type Body =
  | ask_for_vote(Rank)
  | vote(candidate: StationId)
  | outdated  // the candidate's term is behind the sender's
  | append(Excerpt)
  | holding(size: Size)
  | missing(from: Size)

pub data Message { sender: StationId, term: Int, body: Body }

pub type Role = follower(leader: StationId?) | candidate | leader

pub type Replica {
  pub readonly id: StationId,
  pub readonly stations: Size,
  pub readonly term: Int,
  pub readonly role: Role,
  pub readonly voted_for: StationId?,  // in this term
  pub readonly log: List<Ticket>,
  pub readonly log_term: Int,
  pub readonly agreed_size: Size,
  pub readonly votes: List<Bool>,  // for a candidate, which stations have voted for it
  pub readonly held: List<Size>,   // for a leader, how much of its log each station holds
}
  claim @id < @stations and @votes.size == @stations and @held.size == @stations
  claim 0 <= @log_term <= @term and @agreed_size <= @log.size
  claim if @role is :leader { @log_term == @term }
  claim if @role is :candidate { @log_term < @term }
  claim @role is :follower(_) or @voted_for == @id

// The first station leads at opening, so the first tickets don't wait for an election.
pub fn Replica.new(id: StationId, stations: Size) -> Replica {
  require id < stations

  Replica {
    id,
    stations,
    term: 0,
    role: if id == 0 { :leader } else { :follower(0) },
    voted_for: 0,
    log: [],
    log_term: 0,
    agreed_size: 0,
    votes: List.filled(stations, false),
    held: List.filled(stations, Size(0)),
  }
}

pub fn Replica.agreed(self) -> [Ticket] { @log[..@agreed_size] }

pub fn Replica.unagreed(self) -> [Ticket] { @log[@agreed_size..] }

pub fn Replica.rank(self) -> Rank { Rank { term: @log_term, size: @log.size } }

pub fn Replica.propose(edit self, tickets: [Ticket]) {
  require @role is :leader
  claim (old self).agreed().is_prefix_of(@agreed())
  claim @agreed() == if @stations == 1 { @log } else { (old self).agreed() }

  @log.extend(tickets)
  @held[@id] = max(@held[@id], @log.size)

  // Nobody else holds them yet, so only a lone station has a majority for them.
  if @stations == 1 { @agreed_size = @log.size }
}

pub fn Replica.stand_for_election(edit self) {
  claim @agreed() == (old self).agreed()

  if @stations == 1 { return }  // A lone station leads for good.
  @enter_term(@term + 1)
  @role = :candidate
  @voted_for = @id
  @votes = List.filled(@stations, false)
  @votes[@id] = true
}

// What to tell all the other stations now. Repeating it makes up for any that were lost.
pub fn Replica.announcement(self) -> Message? {
  match @role {
    :leader => @message(@append_from(@agreed_size))
    :candidate => @message(:ask_for_vote(@rank()))
    :follower(_) => none
  }
}

// Returns the reply for the message's sender, if there is one.
pub fn Replica.receive(edit self, message: Message) -> Message? {
  require message.sender < @stations

  // What's agreed is never taken back, whatever the message says.
  claim (old self).agreed().is_prefix_of(@agreed())

  // A long cut can put a station thousands of terms ahead. A candidate that wasn't told so would
  // have to call as many elections to catch up.
  if message.term < @term {
    return if message.body is :ask_for_vote(_) { @message(:outdated) } else { none }
  }

  if message.term > @term { @enter_term(message.term) }
  match message.body {
    :ask_for_vote(rank) => if @may_vote_for(message.sender, rank) {
      @voted_for = message.sender
      return @message(:vote(message.sender))
    }
    :vote(candidate) => if @role is :candidate and candidate == @id { @count_vote(message.sender) }
    :outdated => {}
    :append(excerpt) => {
      reply = @follow(message.sender, excerpt)
      return @message(reply)
    }
    :holding(size) => if @role is :leader { @note_holding(message.sender, size) }
    :missing(from) => if @role is :leader { return @message(@append_from(from)) }
  }

  none
}

// Of a message that it has just received, whether that came from its leader or won its vote.
pub fn Replica.backs_sender_of(self, message: Message) -> Bool {
  if message.term < @term { return false }
  match message.body {
    :append(_) => true
    :ask_for_vote(rank) => @may_vote_for(message.sender, rank)
    :vote(_) | :outdated | :holding(_) | :missing(_) => false
  }
}

fn Replica.message(self, take body: Body) -> Message { Message { sender: @id, term: @term, body } }

fn Replica.append_from(self, from: Size) -> Body {
  :append(Excerpt { from, tickets: copy @log[from..], agreed_size: @agreed_size })
}

fn Replica.enter_term(edit self, term: Int) {
  require term > @term

  @term = term
  @role = :follower(none)
  @voted_for = none
}

// Any majority has a member who holds each agreed ticket, so a candidate that lacks one can't win.
fn Replica.may_vote_for(self, candidate: StationId, rank: Rank) -> Bool {
  (@voted_for is none or @voted_for == candidate) and @rank().is_at_most(rank)
}

fn Replica.count_vote(edit self, voter: StationId) {
  require @role is :candidate

  @votes[voter] = true
  if not is_majority(@votes.count(vote => vote), @stations) { return }
  @role = :leader
  @log_term = @term
  @held = List.filled(@stations, Size(0))
  @held[@id] = @log.size
}

fn Replica.follow(edit self, leader: StationId, excerpt: Excerpt) -> Body {
  @role = :follower(leader)

  // Of a log from an earlier leader, only the agreed part is sure to match this leader's.
  matching = if @log_term == @term { @log.size } else { @agreed_size }
  if excerpt.from > matching { return :missing(matching) }

  // An excerpt that was overtaken on the way may have nothing new.
  overlap = matching - excerpt.from
  @log.truncate(matching)
  if overlap < excerpt.tickets.size { @log.extend(excerpt.tickets[overlap..]) }
  @log_term = @term
  @agreed_size = max(@agreed_size, excerpt.agreed_size)
  :holding(@log.size)
}

fn Replica.note_holding(edit self, holder: StationId, size: Size) {
  claim @held == (old @held).with_item_at(holder, max(old @held[holder], size))
  claim @agreed_size == old @agreed_size
    or 2 * @held.count(held => held >= @agreed_size) > @stations

  @held[holder] = max(@held[holder], size)
  while @agreed_size < @log.size
      and is_majority(@held.count(held => held > @agreed_size), @stations) {
    @agreed_size += 1
  }
}

fn is_majority(count: Int, stations: Size) -> Bool { count > stations / 2 }
