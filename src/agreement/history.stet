// The first half of the proof that stations agree. Nothing here runs.
//
// A history is every state that any replica has ever been in. It's sound if each state has evidence
// in the others: votes that were really cast, and logs that were really held. This module shows
// that the states of a sound history agree, and runs.stet that each step keeps a history sound.
import /src/majority_log { Rank, Replica }

pub spec fn is_sound(past: [Replica], stations: Int) -> Bool {
  (every state in past { state.stations == stations and has_evidence(past, state) })
    and every a in past {
      every b in past { a.id != b.id or precedes(a, b) or precedes(b, a) }
    }
}

// How one replica may change over time. It votes once in a term, its log only grows within a term,
// and it takes nothing from the leader of a term that it has left.
pub spec fn precedes(a: Replica, b: Replica) -> Bool {
  a.id == b.id
    and a.term <= b.term
    and (a.term < b.term or a.voted_for is none or a.voted_for == b.voted_for)
    and (a.log_term < b.log_term or (a.log_term == b.log_term and a.log.is_prefix_of(b.log)))
    and (a.rank() == b.rank() or b.log_term >= a.term)
}

pub spec fn has_evidence(past: [Replica], state: Replica) -> Bool {
  opaque
  (any leader in past { is_source(leader, state) })
    and (state.agreed_size == 0 or any leader in past { vouches_for(leader, state) })
    and (state.role is not :candidate or votes_were_cast(past, state, state.rank()))
    and (state.role is not :leader or (was_elected(past, state) and logs_were_held(past, state)))
}

pub spec fn is_source(leader: Replica, state: Replica) -> Bool {
  leader.role is :leader and leader.term == state.log_term and leader.log == state.log
}

// The leader knew that a majority held all that `state` calls agreed.
pub spec fn vouches_for(leader: Replica, state: Replica) -> Bool {
  leader.role is :leader
    and leader.term <= state.log_term
    and state.agreed().is_prefix_of(leader.log)
    and most_hold(leader, state.agreed_size)
}

pub spec fn most_hold(leader: Replica, size: Int) -> Bool {
  2 * leader.held.count(held => held >= size) > leader.stations
}

pub spec fn most_voted(leader: Replica) -> Bool {
  2 * leader.votes.count(vote => vote) > leader.stations
}

pub spec fn was_elected(past: [Replica], leader: Replica) -> Bool {
  if leader.term == 0 { return leader.id == 0 }
  most_voted(leader) and any candidate in past { stood_as(past, leader, candidate) }
}

pub spec fn stood_as(past: [Replica], leader: Replica, candidate: Replica) -> Bool {
  candidate.log_term < leader.term
    and candidate.log.is_prefix_of(leader.log)
    and votes_were_cast(past, leader, candidate.rank())
}

// Each vote that the state has counted came from a replica whose log ranked no higher than `rank`.
pub spec fn votes_were_cast(past: [Replica], state: Replica, rank: Rank) -> Bool {
  every id in 0..state.votes.size {
    not state.votes[id] or has_voted(past, id, state.term, state.id, rank)
  }
}

pub spec fn has_voted(past: [Replica], id: Int, term: Int, candidate: Int, rank: Rank) -> Bool {
  any voter in past { is_vote(voter, id, term, candidate, rank) }
}

pub spec fn is_vote(voter: Replica, id: Int, term: Int, candidate: Int, rank: Rank) -> Bool {
  voter.id == id
    and voter.term == term
    and voter.voted_for is some(chosen)
    and chosen == candidate
    and voter.rank().is_at_most(rank)
}

pub spec fn logs_were_held(past: [Replica], leader: Replica) -> Bool {
  every id in 0..leader.held.size {
    leader.held[id] == 0 or has_held(past, id, leader.term, leader.held[id])
  }
}

pub spec fn has_held(past: [Replica], id: Int, term: Int, size: Int) -> Bool {
  any holder in past { is_holding(holder, id, term, size) }
}

pub spec fn is_holding(holder: Replica, id: Int, term: Int, size: Int) -> Bool {
  holder.id == id and holder.log_term == term and holder.log.size >= size
}

pub proof fn states_agree(past: [Replica], a: Replica, b: Replica) {
  require is_sound(past, a.stations), past.has(a), past.has(b)

  claim a.agreed().is_prefix_of(b.agreed()) or b.agreed().is_prefix_of(a.agreed())

  if a.log_term == b.log_term {
    logs_of_a_term_match(past, a, b)
  } else if a.log_term < b.log_term {
    later_logs_keep_the_agreed(past, a, b)
  } else {
    // The same, the other way round.
    later_logs_keep_the_agreed(past, b, a)
  }
}

pub proof fn logs_of_a_term_match(past: [Replica], a: Replica, b: Replica) {
  require is_sound(past, a.stations), past.has(a), past.has(b), a.log_term == b.log_term

  claim a.log.is_prefix_of(b.log) or b.log.is_prefix_of(a.log)

  first = past.first_where(leader => is_source(leader, a)) else return
  second = past.first_where(leader => is_source(leader, b)) else return
  a_term_has_one_leader(past, first, second)
}

pub proof fn later_logs_keep_the_agreed(past: [Replica], early: Replica, late: Replica) {
  require is_sound(past, early.stations), past.has(early), past.has(late)
  require early.log_term < late.log_term

  claim early.agreed().is_prefix_of(late.log)

  if early.agreed_size == 0 { return }
  voucher = past.first_where(leader => vouches_for(leader, early)) else return
  what_most_hold_survives(past, voucher, early.agreed_size, late)
}

pub proof fn a_holder_never_lets_go(
  past: [Replica],
  voucher: Replica,
  replica: Replica,
  latest: Replica,
) {
  require is_sound(past, replica.stations), past.has(voucher), past.has(latest)
  require replica.agreed_size > 0, vouches_for(voucher, replica)
  require latest.id < voucher.held.size, voucher.held[latest.id] >= replica.agreed_size
  require every state in past { state.id != latest.id or precedes(state, latest) }

  claim replica.agreed().is_prefix_of(latest.log)

  prove has_evidence(past, voucher)

  if latest.log_term == voucher.term {
    logs_of_a_term_match(past, voucher, latest)
  } else {
    what_most_hold_survives(past, voucher, replica.agreed_size, latest)
  }
}

// Some replica voted for both.
proof fn a_term_has_one_leader(past: [Replica], a: Replica, b: Replica) {
  require is_sound(past, a.stations), past.has(a), past.has(b)
  require a.role is :leader, b.role is :leader, a.term == b.term

  claim a.id == b.id

  prove was_elected(past, a) and was_elected(past, b)

  if a.term == 0 { return }
  majorities_meet(a.votes, vote => vote, b.votes, vote => vote)
}

// The heart of it, by induction on the term of `late`'s log. One of those who held the tickets
// voted for that term's leader, whose log therefore ranked at least as high.
proof fn what_most_hold_survives(past: [Replica], leader: Replica, size: Int, late: Replica) {
  require is_sound(past, leader.stations), past.has(leader), past.has(late)
  require leader.role is :leader, 0 < size <= leader.log.size, most_hold(leader, size)
  require leader.term < late.log_term
  decreases late.log_term

  claim leader.log[..size].is_prefix_of(late.log)

  heir = past.first_where(state => is_source(state, late)) else return
  prove was_elected(past, heir) and logs_were_held(past, leader)
  candidate = past.first_where(state => stood_as(past, heir, state)) else return
  winner_ranks_high(past, leader, size, heir, candidate.rank())
  if candidate.log_term == leader.term {
    logs_of_a_term_match(past, leader, candidate)
  } else {
    what_most_hold_survives(past, leader, size, candidate)
  }
}

proof fn winner_ranks_high(past: [Replica], leader: Replica, size: Int, heir: Replica, rank: Rank) {
  require is_sound(past, leader.stations), heir.stations == leader.stations, leader.term < heir.term
  require size > 0, most_hold(leader, size), logs_were_held(past, leader)
  require most_voted(heir), votes_were_cast(past, heir, rank)

  claim leader.term < rank.term or (leader.term == rank.term and size <= rank.size)

  // Someone both held the tickets and voted, and it held them first, since the vote's term is
  // later.
  majorities_meet(leader.held, held => held >= size, heir.votes, vote => vote)
}

proof fn majorities_meet<A: Exact, B: Exact>(xs: [A], f: fn(A) -> Bool, ys: [B], g: fn(B) -> Bool) {
  require xs.size == ys.size, xs.count(f) + ys.count(g) > xs.size

  claim any at in 0..xs.size { f(xs[at]) and g(ys[at]) }

  last = xs.size - 1
  if not (f(xs[last]) and g(ys[last])) { majorities_meet(xs[..last], f, ys[..last], g) }
}
