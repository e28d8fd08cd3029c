// The kinds of step that a replica takes, and why each leaves it with evidence. Nothing here runs.
import /src/majority_log { Excerpt, Message, Replica }
import ./history {
  has_evidence, has_held, has_voted, is_holding, is_sound, is_source, is_vote, logs_were_held,
  most_hold, most_voted, precedes, stood_as, votes_were_cast, vouches_for, was_elected,
}

// The first station leads at opening, and every log is empty.
pub spec fn is_opening(state: Replica) -> Bool {
  state.term == 0
    and state.log == []
    and (if state.id == 0 { state.role is :leader } else { state.role is :follower(_) })
    and every held in state.held { held == 0 }
}

pub spec fn is_step(before: Replica, cause: Message?, after: Replica) -> Bool {
  precedes(before, after)
    and after.stations == before.stations
    and (after == before or stands_aside(before, after) or match cause {
      none => stands(before, after) or leads(before, after.id, after.log.size, after)
      some(message) => message.term == after.term and match message.body {
        :vote(candidate) => candidate == before.id and counts_vote(before, message.sender, after)
        :holding(size) => leads(before, message.sender, size, after)
        :append(excerpt) => copies(before, excerpt, after)
        :ask_for_vote(_) | :outdated | :missing(_) => false
      }
    })
}

spec fn keeps_log(before: Replica, after: Replica) -> Bool {
  after.log == before.log
    and after.log_term == before.log_term
    and after.agreed_size == before.agreed_size
}

spec fn stands_aside(before: Replica, after: Replica) -> Bool {
  after.role is :follower(_) and keeps_log(before, after)
}

spec fn stands(before: Replica, after: Replica) -> Bool {
  after.role is :candidate
    and keeps_log(before, after)
    and after.voted_for == after.id
    and every id, vote in after.votes { not vote or id == after.id }
}

spec fn counts_vote(before: Replica, voter: Int, after: Replica) -> Bool {
  before.role is :candidate
    and after.term == before.term
    and after.agreed_size == before.agreed_size
    and (every id, vote in after.votes { id == voter or before.votes.get(id) == vote })
    and ((after.role is :candidate and keeps_log(before, after)) or takes_office(before, after))
}

// A new leader may propose tickets in the same step.
spec fn takes_office(before: Replica, after: Replica) -> Bool {
  after.role is :leader
    and most_voted(after)
    and before.log.is_prefix_of(after.log)
    and every id, held in after.held { held == 0 or (id == after.id and held == after.log.size) }
}

spec fn leads(before: Replica, holder: Int, size: Int, after: Replica) -> Bool {
  before.role is :leader
    and after.role is :leader
    and after.term == before.term
    and after.votes == before.votes
    and (every id, held in after.held {
      before.held.get(id) == held or (id == holder and held == size)
    })
    and (after.agreed_size == before.agreed_size or most_hold(after, after.agreed_size))
}

spec fn copies(before: Replica, excerpt: Excerpt, after: Replica) -> Bool {
  matching = if before.log_term == after.term { before.log.size } else { before.agreed_size }
  after.role is :follower(_)
    and after.log_term == after.term
    and excerpt.from <= matching
    and after.log
      == before.log[..matching]
        + excerpt.tickets[min(matching - excerpt.from, excerpt.tickets.size)..]
    and after.agreed_size == max(before.agreed_size, excerpt.agreed_size)
}

// A message is genuine if it tells the truth about some state in the history. A vote tells of two,
// the voter's and the candidate's.
pub spec fn is_genuine(past: [Replica], message: Message) -> Bool {
  opaque
  any state in past { tells_of(past, message, state) }
}

spec fn tells_of(past: [Replica], message: Message, state: Replica) -> Bool {
  match message.body {
    :vote(candidate) => state.id == candidate
      and has_voted(past, message.sender, message.term, candidate, state.rank())
    else => describes(message, state)
  }
}

spec fn describes(message: Message, sender: Replica) -> Bool {
  sender.id == message.sender and sender.term == message.term and match message.body {
    :ask_for_vote(rank) => rank == sender.rank()
    :vote(candidate) => sender.voted_for == candidate
    :append(excerpt) => sender.role is :leader
      and excerpt.from <= sender.log.size
      and excerpt.tickets == sender.log[excerpt.from..]
      and excerpt.agreed_size == sender.agreed_size
    :holding(size) => is_holding(sender, sender.id, sender.term, size)
    :outdated | :missing(_) => true
  }
}

// The sender, having just taken a step for `cause`, has every right to send this.
pub spec fn may_send(sender: Replica, cause: Message?, message: Message) -> Bool {
  describes(message, sender) and match message.body {
    :vote(candidate) => cause is some(request)
      and request.sender == candidate
      and request.term == message.term
      and request.body is :ask_for_vote(rank)
      and sender.rank().is_at_most(rank)
    else => true
  }
}

pub spec fn includes(later: [Replica], past: [Replica]) -> Bool {
  every state in past { later.has(state) }
}

pub proof fn evidence_lasts(past: [Replica], later: [Replica], state: Replica) {
  require includes(later, past), has_evidence(past, state)

  claim has_evidence(later, state)

  if past.first_where(candidate => stood_as(past, state, candidate)) is some(candidate) {
    prove stood_as(later, state, candidate)
  }
}

pub proof fn step_has_evidence(past: [Replica], before: Replica, cause: Message?, after: Replica) {
  require is_sound(past, before.stations), past.has(before), is_step(before, cause, after)
  require every state in past { state.id != before.id or precedes(state, before) }
  require if cause is some(message) { is_genuine(past, message) }

  claim has_evidence(past + [after], after)

  later = past + [after]
  evidence_lasts(past, later, before)
  prove is_next(later, before, after)
  if after == before { return }
  if stands_aside(before, after) or stands(before, after) { return }

  message = cause else {
    prove is_holding(after, after.id, after.term, after.log.size)
    leading_has_evidence(later, before, after.id, after.log.size, after)
    return
  }

  witness = past.first_where(state => tells_of(past, message, state)) else return
  match message.body {
    :vote(_) => counting_has_evidence(later, before, message.sender, after)
    :holding(size) => leading_has_evidence(later, before, message.sender, size, after)
    :append(excerpt) => {
      a_copy_is_exact(past, before, witness, message, excerpt, after)
      evidence_lasts(past, later, witness)
    }
    :ask_for_vote(_) | :outdated | :missing(_) => {}
  }
}

spec fn is_next(past: [Replica], before: Replica, after: Replica) -> Bool {
  has_evidence(past, before)
    and past.has(after)
    and precedes(before, after)
    and after.stations == before.stations
}

proof fn counting_has_evidence(past: [Replica], before: Replica, voter: Int, after: Replica) {
  require is_next(past, before, after), past.has(before), counts_vote(before, voter, after)
  require has_voted(past, voter, before.term, before.id, before.rank())

  claim has_evidence(past, after)
}

proof fn leading_has_evidence(
  past: [Replica],
  before: Replica,
  holder: Int,
  size: Int,
  after: Replica,
) {
  require is_next(past, before, after), leads(before, holder, size, after)
  require has_held(past, holder, after.term, size)

  claim has_evidence(past, after)
}

// A follower ends up with its leader's log, unless it already had a longer one from that leader.
proof fn a_copy_is_exact(
  past: [Replica],
  before: Replica,
  leader: Replica,
  message: Message,
  excerpt: Excerpt,
  after: Replica,
) {
  require is_sound(past, before.stations), past.has(before), past.has(leader)
  require message.body == :append(excerpt), describes(message, leader), message.term == after.term
  require precedes(before, after), after.stations == before.stations, copies(before, excerpt, after)

  claim is_copy(before, leader, after)

  if before.log_term == leader.log_term {
    history.logs_of_a_term_match(past, before, leader)
  } else {
    history.later_logs_keep_the_agreed(past, before, leader)
  }
}

spec fn is_copy(before: Replica, leader: Replica, after: Replica) -> Bool {
  after.role is :follower(_)
    and after.log_term == leader.log_term
    and after.stations == leader.stations
    and (after.log == leader.log or (after.log == before.log and after.log_term == before.log_term))
    and (after.agreed() == before.agreed() or after.agreed() == leader.agreed())
}
