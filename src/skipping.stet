// Tells when a rush may skip ticks, since they would get the stations no further.
import ./network { Conditions }
import ./station { Station }

// In a lull, no ticket is `waiting` to be confirmed at any station. Until the next order, ticks
// would only repeat the leader's heartbeat.
pub fn is_lull(stations: [Station], waiting: Int) -> Bool {
  waiting == 0 and stations.all(one => one.is_idle())
}

// In a standoff, ticks would also call elections that nobody can win, perhaps for a year. It lasts
// until a packet arrives that's already on its way, there's another order, or a cut starts or ends.
// This is asked at every tick, so the quickest test comes first.
pub fn is_standoff(stations: [Station], conditions: Conditions, now: Duration) -> Bool {
  if stations.any(one => one.has_leader() and not one.is_idle()) { return false }

  // Those that are still waiting need an election, which only a majority can hold.
  if conditions.majority(stations.size, now).any(id => not stations[id].is_idle()) { return false }

  not stations.any(
    leader => leader.replica.role is :leader and stations.any(one => {
      has_news_for(leader, one) and conditions.connects(leader.replica.id, one.replica.id, now)
    })
  )
}

fn has_news_for(leader: Station, one: Station) -> Bool {
  leader.replica.term >= one.replica.term
    and (not one.has_leader() or leader.replica.agreed_size > one.replica.agreed_size)
}
