// Sends 1,000 packets at one time, and returns the times of the arrivals.
fn arrivals(
  conditions: Conditions,
  now: Duration = 0s,
  from: StationId = 0,
  to: StationId = 1,
) -> List<Duration> {
  var network = Network(conditions, random.new(1)), times = List<Duration>()
  for _ in 0..1000 { network.send(now, from, Letter { to, packet: :tickets([]) }) }
  while network.next_arrival() is some(at) {
    expect network.deliver()?.to == to
    times.push(at)
  }

  times
}

test "packets arrive in order of time, within the delay" {
  times = arrivals(Conditions { max_delay: 100ms }, now: 1s)
  expect times.size == 1000 and times.is_sorted()
  expect 1010ms <= times[0] < 1015ms and 1095ms < times[999] <= 1100ms
}

test "packets are lost and repeated as often as asked" {
  expect arrivals(Conditions { max_delay: 0s, loss: 100 }).size == 0
  expect 650 < arrivals(Conditions { max_delay: 0s, loss: 30 }).size < 750
  expect arrivals(Conditions { max_delay: 0s, repeats: 100 }).size == 2000
}

test "a cut stops just the packets that are crossing it while it lasts" {
  split = Conditions { max_delay: 100ms, cuts: [Cut { stations: [1, 2], from: 1s, until: 2s }] }
  expect arrivals(split, each(999ms, 1s, 1999ms)).size == 0
  expect arrivals(split, 1s, from: 2, to: 3).size == 0
  expect arrivals(split, each(899ms, 2s)).size == 1000
  expect arrivals(split, 1s, from: 1, to: 2).size == 1000
  expect arrivals(split, 1s, from: 0, to: 3).size == 1000
}

type Few = Int where 0 <= it <= 6

test "the majority is the stations that can each reach more than half" (
  count: Few,
  sides: List<List<Few>>,
  is_dead: Bool,
) {
  cuts = sides.map(side => Cut { stations: side.map(id => Size(id)), from: 1s, until: 2s })
  conditions = Conditions { max_delay: 0s, loss: if is_dead { 100 } else { 99 }, cuts }
  now = each(1s, 2s)
  ids: List<StationId> = List.filled_by(count, id => id)
  expect conditions.majority(count, now)
    == ids.filter(id => 2 * ids.count(other => conditions.connects(id, other, now)) > count)
}
