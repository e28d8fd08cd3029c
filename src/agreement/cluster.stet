// The second half of the proof that stations agree: the real replicas, on the worst network there
// could be. Any message that was ever sent may be delivered to anyone, at any time, any number of
// times. Only tests run this.
import /src/majority_log { Message, Replica }
import /src/menu { StationId, Ticket }
import ./history { has_evidence, is_sound, precedes }
import ./steps { is_genuine, is_step }

pub type Cluster {
  pub readonly replicas: List<Replica>,
  pub readonly sent: List<Message>,
  past: ProofOnly<List<Replica>>,
}
  claim is_history_of(@past, @replicas, @sent)

// Whatever has happened, of any two stations' agreed orders, one begins with the other.
pub proof fn stations_agree(cluster: Cluster, a: Replica, b: Replica) {
  require cluster.replicas.has(a), cluster.replicas.has(b)

  claim a.agreed().is_prefix_of(b.agreed()) or b.agreed().is_prefix_of(a.agreed())

  history.states_agree(cluster.past, a, b)
}

// Whatever any station calls agreed, more than half of the stations have in their logs.
pub proof fn most_hold_what_is_agreed(cluster: Cluster, replica: Replica) {
  require cluster.replicas.has(replica)

  claim 2 * cluster.replicas.count(other => replica.agreed().is_prefix_of(other.log))
    > cluster.replicas.size

  if replica.agreed_size == 0 { return }
  voucher = cluster.past.first_where(leader => history.vouches_for(leader, replica)) else return
  prove every id in 0..cluster.replicas.size {
    if voucher.held[id] >= replica.agreed_size {
      replica.agreed().is_prefix_of(cluster.replicas[id].log)
    }
  } by {
    history.a_holder_never_lets_go(cluster.past, voucher, replica, cluster.replicas[id])
  }

  count_at_most(
    voucher.held,
    held => held >= replica.agreed_size,
    cluster.replicas,
    other => replica.agreed().is_prefix_of(other.log),
  )
}

spec fn is_history_of(past: [Replica], replicas: [Replica], sent: [Message]) -> Bool {
  is_sound(past, replicas.size)
    and (every id, replica in replicas { replica.id == id and past.has(replica) })
    and (every state in past {
      state.id < replicas.size and precedes(state, replicas[state.id])
    })
    and every message in sent { is_genuine(past, message) }
}

pub fn Cluster.new(stations: Size) -> Cluster {
  replicas = List.filled_by(stations, id => Replica(id, stations))

  Cluster { replicas, sent: [], past: proof_only(replicas) }
}

pub fn Cluster.propose(edit self, id: StationId, ticket: Ticket) {
  require id < @replicas.size and @replicas[id].role is :leader

  var replica = @replicas[id]
  replica.propose([ticket])
  @advance(replica, none)
}

pub fn Cluster.stand_for_election(edit self, id: StationId) {
  require id < @replicas.size

  var replica = @replicas[id]
  replica.stand_for_election()
  @advance(replica, none)
}

pub fn Cluster.announce(edit self, id: StationId) {
  require id < @replicas.size

  message = @replicas[id].announcement() else return
  @sent.push(message)
}

pub fn Cluster.deliver(edit self, index: Size, to: StationId) {
  require index < @sent.size and to < @replicas.size

  message = @sent[index]
  var replica = @replicas[to]
  answer = replica.receive(message)
  @advance(replica, message)
  reply = answer else return
  @sent.push(reply)
}

fn Cluster.advance(edit self, take replica: Replica, cause: Message?) {
  proved require replica.id < @replicas.size and is_step(@replicas[replica.id], cause, replica)
  proved require if cause is some(message) { @sent.has(message) }
  claim @sent == old @sent
    and @replicas == (old @replicas).with_item_at((old replica).id, old replica)

  proof step_extends_history(@past, @replicas, @sent, cause, replica)
  @past = proof_only(@past + [replica])
  @replicas[replica.id] = replica
}

proof fn step_extends_history(
  past: [Replica],
  replicas: [Replica],
  sent: [Message],
  cause: Message?,
  after: Replica,
) {
  require is_history_of(past, replicas, sent)
  require after.id < replicas.size and is_step(replicas[after.id], cause, after)
  require if cause is some(message) { sent.has(message) }

  claim is_history_of(past + [after], replicas.with_item_at(after.id, after), sent)

  later = past + [after]
  before = replicas[after.id]
  steps.step_has_evidence(past, before, cause, after)
  prove every state in past { has_evidence(later, state) } by {
    steps.evidence_lasts(past, later, state)
  }
}

proof fn count_at_most<A: Exact, B: Exact>(xs: [A], f: fn(A) -> Bool, ys: [B], g: fn(B) -> Bool) {
  require xs.size == ys.size, every at in 0..xs.size { not f(xs[at]) or g(ys[at]) }

  claim xs.count(f) <= ys.count(g)

  if xs.size > 0 { count_at_most(xs[..xs.size - 1], f, ys[..ys.size - 1], g) }
}
