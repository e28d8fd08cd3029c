import random
import /src/samples { ticket }

test "stations agree, however messages are lost, repeated, delayed or misdirected" (seed: u32) {
  var rng = random.new(seed)
  stations = rng.between(2, 5)
  var cluster = Cluster(stations), longest = List<Ticket>()
  for step in 0..1500 {
    id = rng.below(stations)
    match rng.below(60) {
      0 => cluster.stand_for_election(id)
      1..=8 => if cluster.replicas[id].role is :leader { cluster.propose(id, ticket(step, :tea)) }
      9..=24 => cluster.announce(id)
      else => {
        // Mostly recent messages are picked, so that the stations get somewhere.
        choices = min(cluster.sent.size, if rng.chance(0.8) { 4 } else { 100 })
        if choices > 0 {
          cluster.deliver(cluster.sent.size - 1 - rng.below(choices), id)
        }
      }
    }

    agreed = cluster.replicas[id].agreed()
    if agreed.size > longest.size { longest.extend(agreed[longest.size..]) }
    expect agreed == longest[..agreed.size]
  }
}
