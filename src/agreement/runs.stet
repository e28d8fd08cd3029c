// The second half of the proof that stations agree: a run of the allowed steps keeps its history
// sound, whatever carries its messages. Nothing here runs.
import /src/majority_log { Message, Replica }
import ./history { has_evidence, is_sound, precedes }
import ./steps { is_genuine, is_opening, is_step, may_send }

// The history is sound, and the replicas are the latest states in it.
pub spec fn is_history_of(past: [Replica], replicas: [Replica]) -> Bool {
  is_sound(past, replicas.size)
    and (every id, replica in replicas { replica.id == id and past.has(replica) })
    and every state in past {
      state.id < replicas.size and precedes(state, replicas[state.id])
    }
}

pub proof fn opening_starts_history(replicas: [Replica]) {
  require every id, replica in replicas {
    replica.id == id and replica.stations == replicas.size and is_opening(replica)
  }

  claim is_history_of(replicas, replicas)
}

pub proof fn step_extends_history(
  past: [Replica],
  replicas: [Replica],
  cause: Message?,
  after: Replica,
) {
  require is_history_of(past, replicas)
  require after.id < replicas.size and is_step(replicas[after.id], cause, after)
  require if cause is some(message) { is_genuine(past, message) }

  claim is_history_of(past + [after], replicas.with_item_at(after.id, after))

  // What was sent before is still genuine, and so is what may be sent now.
  claim every message: Message {
    if is_genuine(past, message) or may_send(after, cause, message) {
      is_genuine(past + [after], message)
    }
  }

  later = past + [after]
  before = replicas[after.id]
  steps.step_has_evidence(past, before, cause, after)
  prove every state in past { has_evidence(later, state) } by {
    steps.evidence_lasts(past, later, state)
  }
}

pub proof fn most_hold_what_is_agreed(past: [Replica], replicas: [Replica], replica: Replica) {
  require is_history_of(past, replicas), replicas.has(replica)

  claim 2 * replicas.count(other => replica.agreed().is_prefix_of(other.log)) > replicas.size

  if replica.agreed_size == 0 { return }
  voucher = past.first_where(leader => history.vouches_for(leader, replica)) else return
  prove every id in 0..replicas.size {
    if voucher.held[id] >= replica.agreed_size { replica.agreed().is_prefix_of(replicas[id].log) }
  } by {
    history.a_holder_never_lets_go(past, voucher, replica, replicas[id])
  }

  count_at_most(
    voucher.held,
    held => held >= replica.agreed_size,
    replicas,
    other => replica.agreed().is_prefix_of(other.log),
  )
}

proof fn count_at_most<A: Exact, B: Exact>(xs: [A], f: fn(A) -> Bool, ys: [B], g: fn(B) -> Bool) {
  require xs.size == ys.size, every at in 0..xs.size { not f(xs[at]) or g(ys[at]) }

  claim xs.count(f) <= ys.count(g)

  if xs.size > 0 { count_at_most(xs[..xs.size - 1], f, ys[..ys.size - 1], g) }
}
