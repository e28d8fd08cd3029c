// Tells when the stations can get no further, however long they try, until there's another order or
// a cut starts or ends.
import ./network { Conditions }
import ./station { Station }

// This doesn't look at the packets that are on their way, so give those time to arrive first.
pub fn is_standoff(stations: [Station], conditions: Conditions, now: Duration) -> Bool {
  stations.all(one => {
    id = one.replica.id
    if one.is_idle() {
      return not stations.any(
        other => can_catch_up(one, other) and conditions.connects(id, other.replica.id, now)
      )
    }

    in_reach = stations.count(other => conditions.connects(id, other.replica.id, now))
    one.replica.role is :candidate | :follower(none) and 2 * in_reach <= stations.size
  })
}

fn can_catch_up(one: Station, other: Station) -> Bool {
  other.replica.role is :leader
    and other.replica.term >= one.replica.term
    and other.replica.agreed_size > one.replica.agreed_size
}
