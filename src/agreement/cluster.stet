// The real replicas, on the worst network there could be. Any message that was ever sent may be
// delivered to anyone, at any time, any number of times. Only tests run this. What the command runs
// is proved in shop.stet.
import /src/majority_log { Message, Replica }
import /src/menu { StationId, Ticket }
import ./history
import ./runs { is_history_of }
import ./steps { is_genuine, is_step }

pub type Cluster {
  pub readonly replicas: List<Replica>,
  pub readonly sent: List<Message>,
  past: ProofOnly<List<Replica>>,
}
  claim is_history_of(@past, @replicas)
  claim every message in @sent { is_genuine(@past, message) }

// Whatever has happened, of any two stations' agreed orders, one begins with the other.
pub proof fn stations_agree(cluster: Cluster, a: Replica, b: Replica) {
  require cluster.replicas.has(a), cluster.replicas.has(b)

  claim a.agreed().is_prefix_of(b.agreed()) or b.agreed().is_prefix_of(a.agreed())

  history.states_agree(cluster.past, a, b)
}

// Whatever any station calls agreed, more than half of the stations have in their logs.
pub proof fn most_hold_what_is_agreed(cluster: Cluster, replica: Replica) {
  require cluster.replicas.has(replica)

  claim 2 * cluster.replicas.count(other => replica.agreed().is_prefix_of(other.log))
    > cluster.replicas.size

  runs.most_hold_what_is_agreed(cluster.past, cluster.replicas, replica)
}

pub fn Cluster.new(stations: Size) -> Cluster {
  replicas = List.filled_by(stations, id => Replica(id, stations))

  Cluster { replicas, sent: [], past: proof_only(replicas) }
}

pub fn Cluster.propose(edit self, id: StationId, ticket: Ticket) {
  require id < @replicas.size and @replicas[id].role is :leader

  var replica = @replicas[id]
  replica.propose([ticket])
  @advance(replica, none)
}

pub fn Cluster.stand_for_election(edit self, id: StationId) {
  require id < @replicas.size

  var replica = @replicas[id]
  replica.stand_for_election()
  @advance(replica, none)
}

pub fn Cluster.announce(edit self, id: StationId) {
  require id < @replicas.size

  message = @replicas[id].announcement() else return
  @sent.push(message)
}

pub fn Cluster.deliver(edit self, index: Size, to: StationId) {
  require index < @sent.size and to < @replicas.size

  message = @sent[index]
  var replica = @replicas[to]
  answer = replica.receive(message)
  @advance(replica, message)
  reply = answer else return
  @sent.push(reply)
}

fn Cluster.advance(edit self, take replica: Replica, cause: Message?) {
  proved require replica.id < @replicas.size and is_step(@replicas[replica.id], cause, replica)
  proved require if cause is some(message) { @sent.has(message) }
  claim @sent == old @sent
    and @replicas == (old @replicas).with_item_at((old replica).id, old replica)

  proof runs.step_extends_history(@past, @replicas, cause, replica)
  @past = proof_only(@past + [replica])
  @replicas[replica.id] = replica
}
