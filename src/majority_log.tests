import ./samples { ticket }

fn replicas_for(stations: Size) -> List<Replica> {
  List.filled_by(stations, id => Replica(id, stations))
}

// Delivers one station's announcement to another, and then each reply until they run out.
fn talk(edit replicas: List<Replica>, speaker: StationId, listener: StationId) {
  var next = replicas[speaker].announcement()
  while next is some(message) {
    next = replicas[if message.sender == speaker { listener } else { speaker }].receive(message)
  }
}

test "a ticket is agreed only when more than half hold it" {
  var replicas = replicas_for(4)
  replicas[0].propose([ticket(1, :tea)])
  talk(edit replicas, 0, 1)
  talk(edit replicas, 0, 1)
  expect replicas[0].agreed() == []
  talk(edit replicas, 0, 2)
  expect replicas[0].agreed() == [ticket(1, :tea)]

  // The last station has missed everything, and catches up.
  talk(edit replicas, 0, 3)
  expect replicas[3].agreed() == [ticket(1, :tea)]
}

test "a lone station is its own majority" {
  var replica = Replica(0, 1)
  replica.stand_for_election()
  replica.propose([ticket(1, :tea)])
  expect replica.agreed() == [ticket(1, :tea)]
}

test "a station that lacks an agreed ticket can't be elected" {
  var replicas = replicas_for(3)
  replicas[0].propose([ticket(1, :tea)])
  talk(edit replicas, 0, 1)
  replicas[2].stand_for_election()
  for voter in 0..2 { talk(edit replicas, 2, voter) }
  expect replicas[2].role is :candidate
}

test "a deposed leader gives up what only it held" {
  var replicas = replicas_for(3)
  replicas[0].propose([ticket(1, :tea)])
  replicas[1].stand_for_election()
  talk(edit replicas, 1, 2)
  talk(edit replicas, 0, 2)
  expect replicas[0].agreed() == []

  replicas[1].propose([ticket(2, :latte)])
  for follower in [2, 0] { talk(edit replicas, 1, follower) }
  expect replicas[0].agreed() == [ticket(2, :latte)] and replicas[0].unagreed() == []
}
