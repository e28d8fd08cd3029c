// Tells when the stations can get no further, however many ticks they're given, until a packet
// arrives that's already on its way, there's another order, or a cut starts or ends.
import ./network { Conditions }
import ./station { Station }

// It's asked at every tick, so the quickest test comes first.
pub fn is_standoff(stations: [Station], conditions: Conditions, now: Duration) -> Bool {
  if stations.any(one => one.has_leader() and not one.is_idle()) { return false }

  // Those that are still waiting need an election, which only a majority can hold.
  if conditions.majority(stations.size, now).any(id => not stations[id].is_idle()) { return false }

  not stations.any(
    leader => leader.replica.role is :leader and stations.any(one => {
      has_news_for(leader, one) and conditions.connects(leader.replica.id, one.replica.id, now)
    })
  )
}

fn has_news_for(leader: Station, one: Station) -> Bool {
  leader.replica.term >= one.replica.term
    and (not one.has_leader() or leader.replica.agreed_size > one.replica.agreed_size)
}
